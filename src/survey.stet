// Everything that the forecasting center supplies.
import ./ends
import ./floodplain { Roadbed, Terrain }
import ./frame { Frame }
import ./gaps { Gap }
import ./ground
import ./junctions
import ./overlays
import ./places { Footpath, Section, Village }
import ./routes { Stop }
import ./sluices
import ./spots
import ./stops
import ./tracing { Tracing, lines_of }
import ./units { Reading }
import ./waters

pub type Survey {
  pub readonly frame: Frame,
  pub readonly terrain: Terrain,
  pub readonly villages: List<Village>,
  pub readonly paths: List<Footpath>,
  pub readonly stops: List<Stop>,
  pub readonly bank_gaps: List<Gap>,
  pub readonly path_gaps: List<Gap>,  // Routes cross just these, and the run warns of each.
}
  claim stops.are_laid_along(@stops, @paths)
  claim every village in @villages { ends.has_true_ends(village, @frame, @paths) }
  claim every village in @villages { ends.has_ends_among(village, stops.spots_of(@stops)) }

// `read` returns the text of the file with a given name.
pub fn load<E>(read: fn(Str) -> Text fails E) -> Survey {
  ground.Ground { frame, heights } = ground.parse(read(ground.file_name))
  stretches = waters.parse_stretches(read(waters.rivers_file), read(waters.gauge_file), frame)
  embankments = waters.parse_embankments(read(waters.embankments_file), frame)
  listed = places.parse_villages(read(places.villages_file), read(places.landmarks_file), frame)
  paths = places.parse_paths(read(places.paths_file), frame)

  traced_banks = Tracing(frame, lines_of(frame, embankments.map(bank => bank.lines)))
  bank_gaps = gaps.find(traced_banks, :touching_cells)
  openings = sluices.openings(embankments, traced_banks)
  terrain = Terrain { heights, stretches, embankments, openings, roadbeds: roadbeds_of(paths) }

  traced_paths = spots.trace_paths(frame, paths)
  path_gaps = gaps.find(traced_paths, :same_cell)
  villages = ends.villages_of(listed, paths, traced_paths)
  laid_out = stops.lay_out(
    paths,
    traced_paths,
    junctions.find(traced_paths, path_gaps),
    overlays.find(traced_paths),
    ends.approach_spots(villages),
  )

  Survey { frame, terrain, villages, paths, stops: laid_out, bank_gaps, path_gaps }
}

fn roadbeds_of(paths: [Footpath]) -> List<Roadbed> {
  claim every bed in result {
    any path in paths {
      any section in path.sections { is_bed_of(bed, section) }
    }
  }

  claim every path in paths {
    every section in path.sections {
      if section.elevation is :surveyed(_) {
        any bed in result { is_bed_of(bed, section) }
      }
    }
  }

  paths.flat_map(path => path.sections).filter_map(section => {
    :surveyed(height) = section.elevation else return none
    Roadbed { height, cells: section.cells }
  })
}

spec fn is_bed_of(bed: Roadbed, section: Section) -> Bool {
  section.elevation == :surveyed(bed.height) and section.cells == bed.cells
}

// The ends of the gauge table, which every stretch shares.
pub fn Survey.lowest_reading(self) -> Reading { @terrain.stretches[0].relation.lowest() }
pub fn Survey.highest_reading(self) -> Reading { @terrain.stretches[0].relation.highest() }
