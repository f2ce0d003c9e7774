// Everything that the forecasting center supplies.
import ./floodplain { Embankment, Roadbed, Terrain }
import ./frame { Frame, Point }
import ./gaps { Gap }
import ./grid { Cell }
import ./ground
import ./joins
import ./junctions
import ./overlays
import ./places { Footpath, Section, Village }
import ./routes { Stop }
import ./sluices
import ./stops
import ./tracing { Line, Tracing, lines_of }
import ./units { Height, Reading }
import ./waters

pub data Survey {
  frame: Frame,
  terrain: Terrain,
  villages: List<Village>,
  paths: List<Footpath>,
  stops: List<Stop>,
}

// `read` returns the text of the file with a given name.
pub fn load<E>(read: fn(Str) -> Text fails E) -> Survey {
  claim if succeeds {
    every village in result.villages {
      joins.is_joined_only_if_apart(village, result.frame, result.paths)
    }
  }

  claim if succeeds { stops.are_laid_along(result.stops, result.paths) }

  ground.Ground { frame, heights } = ground.parse(read(ground.file_name))
  stretches = waters.parse_stretches(read(waters.rivers_file), read(waters.gauge_file), frame)
  embankments = waters.parse_embankments(read(waters.embankments_file), frame)
  var villages =
    places.parse_villages(read(places.villages_file), read(places.landmarks_file), frame)
  paths = places.parse_paths(read(places.paths_file), frame)
  tracing = Tracing(frame, path_lines(paths))
  joins.add_approaches(edit villages, tracing)
  joins.add_joins(edit villages, frame, paths)
  changes = junctions.find(tracing, gaps_in_paths(frame, paths))
  openings = sluices.openings(frame, embankments)
  terrain = Terrain { heights, stretches, embankments, openings, roadbeds: roadbeds_of(paths) }
  Survey {
    frame,
    terrain,
    villages,
    paths,
    stops: stops.lay_out(paths, tracing, changes, overlays.find(tracing), joins.ends_of(villages)),
  }
}

fn roadbeds_of(paths: [Footpath]) -> List<Roadbed> {
  claim every bed in result {
    any path in paths {
      any section in path.sections { is_bed_of(bed, section) }
    }
  }

  claim every path in paths {
    every section in path.sections {
      if section.elevation is :surveyed(_) {
        any bed in result { is_bed_of(bed, section) }
      }
    }
  }

  paths.flat_map(path => path.sections).filter_map(section => {
    :surveyed(height) = section.elevation else return none
    Roadbed { height, cells: section.cells }
  })
}

spec fn is_bed_of(bed: Roadbed, section: Section) -> Bool {
  section.elevation == :surveyed(bed.height) and section.cells == bed.cells
}

// The ends of the gauge table, which every stretch shares.
pub fn Survey.lowest_reading(self) -> Reading { @terrain.stretches[0].relation.lowest() }
pub fn Survey.highest_reading(self) -> Reading { @terrain.stretches[0].relation.highest() }

// Returns what the staff should look at before they trust the results.
pub fn Survey.warnings(self) -> List<Text> {
  var river = Set<Cell>()
  for stretch in @terrain.stretches { river.extend(stretch.cells) }

  crests = highest_crests(@terrain.embankments)
  var warnings = List<Text>()
  for embankment in @terrain.embankments {
    // This isn't refused, since one file may hold a whole district's embankments.
    if embankment.cells.is_empty() {
      warnings.push("\"{embankment.name}\" is off the grid, so it's left out")
    }

    if embankment.cells.first_where(cell => river.has(cell)) is some(cell) {
      warnings.push(
        "\"{embankment.name}\" shares a cell with a river near {@frame.describe(cell)}, so it's taken to be open there"
      )
    }

    if @buried_end(embankment, crests) is some(end) {
      warnings.push(
        "\"{embankment.name}\" ends inside a higher bank at {@frame.describe_point(end)}, so it may let no water in. Draw it through the bank, from low ground to low ground"
      )
    }
  }

  banks = @terrain.embankments
  warnings
    + gaps_in_banks(@frame, banks).map(gap => @describe(gap, row => banks[row].name))
    + gaps_in_paths(@frame, @paths).map(gap => @describe(gap, path => @paths[path].name))
}

fn Survey.describe(self, gap: Gap, name_of: fn(Size) -> Text) -> Text {
  "\"{name_of(gap.line.owner)}\" ends at {@frame.describe_point(gap.end)}, short of \"{name_of(gap.other.owner)}\", but the grid closes that gap. Join them, or give what's between them its own row"
}

// Returns the highest known crest in each cell that has one.
fn highest_crests(embankments: [Embankment]) -> Map<Cell, Height> {
  var crests = Map<Cell, Height>()
  for embankment in embankments {
    crest = embankment.crest else continue
    for cell in embankment.cells { crests[cell] = max(crest, crests.get(cell) else crest) }
  }

  crests
}

// A sluice that's more millimeters than this below the ground may be sealed by its bank's slopes.
const buried_depth = 500

// Returns the first end that's under a higher crest, and deep in the ground. An unknown crest
// counts as lower than any height.
fn Survey.buried_end(self, embankment: Embankment, highest: Map<Cell, Height>) -> Point? {
  embankment.lines.flat_map(line => [line[0], line[line.size - 1]]).first_where(end => {
    cell = @frame.cell_at(end)
    top = highest.get(cell) else return false
    surface = @terrain.heights.at(cell) else return false
    crest = embankment.crest else return true
    crest < top and surface - crest > buried_depth
  })
}

fn gaps_in_banks(frame: Frame, banks: [Embankment]) -> List<Gap> {
  gaps.find(frame, lines_of(banks.map(bank => bank.lines)), :touching_cells)
}

fn path_lines(paths: [Footpath]) -> List<Line> {
  lines_of(paths.map(path => path.sections.map(section => section.points)))
}

fn gaps_in_paths(frame: Frame, paths: [Footpath]) -> List<Gap> {
  lines = path_lines(paths).sorted_by(line => paths[line.id.owner].sections[line.id.part].row)
  gaps.find(frame, lines, :same_cell)
}
