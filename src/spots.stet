// Traces the survey's paths, and says which cell each spot on them is in.
import ./frame { Frame }
import ./grid { Cell }
import ./places { Footpath }
import ./routes { Spot }
import ./tracing { Line, LineId, Tracing, Visit, has_visit }

pub spec fn has_spot(paths: [Footpath], spot: Spot) -> Bool {
  spot.path < paths.size
    and spot.section < paths[spot.path].sections.size
    and spot.position < paths[spot.path].sections[spot.section].cells.size
}

pub spec fn cell_of(paths: [Footpath], spot: Spot) -> Cell? {
  if not has_spot(paths, spot) { return none }
  paths[spot.path].sections[spot.section].cells[spot.position]
}

// Whether two spots are on one section, and in the same one of its cells.
pub spec fn is_same_visit(a: Spot, b: Spot) -> Bool {
  a.path == b.path and a.section == b.section and a.position == b.position
}

// Whether it has a visit to each cell of each section.
pub spec fn is_tracing_of(tracing: Tracing, paths: [Footpath]) -> Bool {
  every spot: Spot {
    if cell_of(paths, spot) is some(cell) {
      has_visit(
        tracing.visits,
        LineId { owner: spot.path, part: spot.section },
        spot.position,
        cell,
      )
    }
  }
}

pub fn trace_paths(frame: Frame, paths: [Footpath]) -> Tracing {
  claim identical(result.frame, frame) and is_tracing_of(result, paths)

  lines = List.filled_by(paths.size, owner => lines_of_path(paths[owner], owner))
  Tracing(frame, lines.flat_map(each => each))
}

fn lines_of_path(path: Footpath, owner: Size) -> List<Line> {
  List.filled_by(path.sections.size, part => {
    section = path.sections[part]
    Line {
      id: LineId { owner, part },
      row: section.row,
      points: section.points,
      cells: section.cells,
    }
  })
}

pub fn spot_in(visit: Visit, along: Int) -> Spot {
  Spot { path: visit.line.owner, section: visit.line.part, position: visit.position, along }
}
