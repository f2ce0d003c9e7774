// Finds what the staff should look at in a survey before they trust the results, and words it.
import ./floodplain { Embankment }
import ./frame { Frame, Point }
import ./gaps { Gap }
import ./grid { Cell }
import ./survey { Survey }
import ./units { Height }

// A sluice that's more millimeters than this below the ground may be sealed by its bank's slopes.
const buried_depth = 500

pub fn about(survey: Survey) -> List<Text> {
  (frame, banks) = (survey.frame, survey.terrain.embankments)
  about_banks(survey)
    + survey.bank_gaps.map(gap => about_gap(gap, frame, row => banks[row].name))
    + survey.path_gaps.map(gap => about_gap(gap, frame, path => survey.paths[path].name))
}

fn about_banks(survey: Survey) -> List<Text> {
  var river = Set<Cell>()
  for stretch in survey.terrain.stretches { river.extend(stretch.cells) }

  crests = highest_crests(survey.terrain.embankments)
  var warnings = List<Text>()
  for bank in survey.terrain.embankments {
    // This isn't refused, since one file may hold a whole district's embankments.
    if bank.cells.is_empty() {
      warnings.push("\"{bank.name}\" is off the grid, so it's left out")
    }

    if bank.cells.first_where(cell => river.has(cell)) is some(cell) {
      warnings.push(
        "\"{bank.name}\" shares a cell with a river near {survey.frame.describe(cell)}, so it's taken to be open there"
      )
    }

    if buried_end(bank, crests, survey) is some(end) {
      warnings.push(
        "\"{bank.name}\" ends inside a higher bank at {survey.frame.describe_point(end)}, so it may let no water in. Draw it through the bank, from low ground to low ground"
      )
    }
  }

  warnings
}

fn about_gap(gap: Gap, frame: Frame, name_of: fn(Size) -> Text) -> Text {
  "\"{name_of(gap.line.owner)}\" ends at {frame.describe_point(gap.end)}, short of \"{name_of(gap.other.owner)}\", but the grid closes that gap. Join them, or give what's between them its own row"
}

// Returns the highest known crest in each cell that has one.
fn highest_crests(banks: [Embankment]) -> Map<Cell, Height> {
  var crests = Map<Cell, Height>()
  for bank in banks {
    crest = bank.crest else continue
    for cell in bank.cells { crests[cell] = max(crest, crests.get(cell) else crest) }
  }

  crests
}

// Returns the first end that's under a higher crest, and deep in the ground. An unknown crest
// counts as lower than any height.
fn buried_end(bank: Embankment, highest: Map<Cell, Height>, survey: Survey) -> Point? {
  bank.lines.flat_map(line => [line[0], line[line.size - 1]]).first_where(end => {
    cell = survey.frame.cell_at(end)
    top = highest.get(cell) else return false
    surface = survey.terrain.heights.at(cell) else return false
    crest = bank.crest else return true
    crest < top and surface - crest > buried_depth
  })
}
