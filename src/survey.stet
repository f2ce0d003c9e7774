// Everything that the forecasting center supplies.
import ./forecast { Roadbed, Terrain }
import ./frame { Frame }
import ./gaps { Gap, Line }
import ./grid { Cell }
import ./ground
import ./places { Footpath, Section, Village }
import ./units { Reading }
import ./waters

pub data Survey { frame: Frame, terrain: Terrain, villages: List<Village>, paths: List<Footpath> }

// `read` returns the text of the file with a given name.
pub fn load<E>(read: fn(Str) -> Text fails E) -> Survey {
  ground.Ground { frame, heights } = ground.parse(read(ground.file_name))
  stretches = waters.parse_stretches(read(waters.rivers_file), read(waters.gauge_file), frame)
  embankments = waters.parse_embankments(read(waters.embankments_file), frame)
  villages = places.parse_villages(read(places.villages_file), read(places.landmarks_file), frame)
  paths = places.parse_paths(read(places.paths_file), frame)
  terrain = Terrain { heights, stretches, embankments, roadbeds: roadbeds_of(paths) }
  Survey { frame, terrain, villages, paths }
}

fn roadbeds_of(paths: [Footpath]) -> List<Roadbed> {
  claim every bed in result {
    any path in paths {
      any section in path.sections { is_bed_of(bed, section) }
    }
  }

  claim every path in paths {
    every section in path.sections {
      if section.elevation is :surveyed(_) {
        any bed in result { is_bed_of(bed, section) }
      }
    }
  }

  paths.flat_map(path => path.sections).filter_map(section => {
    :surveyed(height) = section.elevation else return none
    Roadbed { height, cells: section.cells }
  })
}

spec fn is_bed_of(bed: Roadbed, section: Section) -> Bool {
  section.elevation == :surveyed(bed.height) and section.cells == bed.cells
}

// The ends of the gauge table, which every stretch shares.
pub fn Survey.lowest_reading(self) -> Reading { @terrain.stretches[0].relation.lowest() }
pub fn Survey.highest_reading(self) -> Reading { @terrain.stretches[0].relation.highest() }

// Returns what the staff should look at before they trust the results.
pub fn Survey.warnings(self) -> List<Text> {
  var river = Set<Cell>()
  for stretch in @terrain.stretches { river.extend(stretch.cells) }

  var warnings = List<Text>()
  for embankment in @terrain.embankments {
    // This isn't refused, since one file may hold a whole district's embankments.
    if embankment.cells.is_empty() {
      warnings.push("\"{embankment.name}\" is off the grid, so it's left out")
    }

    if embankment.cells.first_where(cell => river.has(cell)) is some(cell) {
      warnings.push(
        "\"{embankment.name}\" shares a cell with a river near {@frame.describe(cell)}, so it's taken to be open there"
      )
    }
  }

  for gap in @hidden_gaps() {
    warnings.push(
      "\"{gap.name}\" ends at {@frame.describe_point(gap.end)}, short of \"{gap.other}\", but the grid closes that gap. Join them, or give what's between them its own row"
    )
  }

  warnings
}

fn Survey.hidden_gaps(self) -> List<Gap> {
  banks = @terrain.embankments.flat_map(bank => bank.lines.map(points => Line {
    name: bank.name,
    points,
  }))

  sections = @paths.flat_map(
    path => path.sections.map(
      section => (section.row, Line { name: path.name, points: section.points })
    )
  )
  paths = sections.sorted_by(((row, _)) => row).map(((_, line)) => line)
  gaps.find(@frame, banks, :touching_cells) + gaps.find(@frame, paths, :same_cell)
}
