// Finds where each village's routes start, and where those to each shelter end. All points are
// located by the frame.
import ./frame { Frame, Point }
import ./joins { Join }
import ./places { Footpath, Landmark, LandmarkRow, Village, VillageRow }
import ./routes { Approach, End, Spot }
import ./segment { distance }
import ./spots { cell_of, is_same_visit, is_tracing_of, spot_in }
import ./tracing { Tracing, Visit }

pub fn villages_of(rows: [VillageRow], paths: [Footpath], tracing: Tracing) -> List<Village> {
  proved require is_tracing_of(tracing, paths)
  claim every village in result { has_true_ends(village, tracing.frame, paths) }
  claim result.size == rows.size and every i, row in rows { is_as_listed(result[i], row) }

  rows.map(village => Village {
    name: village.name,
    point: village.point,
    start: end_at(village.point, paths, tracing),
    landmarks: village.landmarks.map(landmark => Landmark {
      row: landmark.row,
      name: landmark.name,
      point: landmark.point,
      elevation: landmark.elevation,
      door: if landmark.is_shelter { end_at(landmark.point, paths, tracing) } else { none },
    }),
  })
}

// A point with a join is at that one spot. Any other is at the nearest spot of each visit that a
// path makes to its cell.
fn end_at(point: Point, paths: [Footpath], tracing: Tracing) -> End {
  proved require is_tracing_of(tracing, paths)
  claim is_end_for(result, point, tracing.frame, paths)

  if joins.find(point, tracing) is some(Join { spot, ground }) {
    cell = paths[spot.path].sections[spot.section].cells[spot.position]
    return End { cell, approaches: [Approach { spot, length: 0 }], join_cells: ground }
  }

  cell = tracing.frame.cell_at(point)
  End { cell, approaches: tracing.visits_to(cell).map(visit => approach_to(visit, point, tracing)) }
}

fn approach_to(visit: Visit, point: Point, tracing: Tracing) -> Approach {
  mark = tracing.nearest(tracing.pieces_at(visit.pieces), point)
  Approach {
    spot: spot_in(visit, tracing.spot_of(mark).along),
    length: tracing.frame.millimeters(distance(point, mark.point)),
  }
}

// Returns every spot at which a route may start or end.
pub fn approach_spots(villages: [Village]) -> List<Spot> {
  claim every village in villages { has_ends_among(village, result) }

  ends = villages.map(village => village.start)
    + villages.flat_map(village => village.landmarks.filter_map(landmark => landmark.door))
  ends.flat_map(end => end.approaches.map(approach => approach.spot))
}

spec fn is_as_listed(village: Village, row: VillageRow) -> Bool {
  village.name == row.name
    and identical(village.point, row.point)
    and village.landmarks.size == row.landmarks.size
    and every i, landmark in village.landmarks {
      Landmark { name, point, elevation, door, .. } = landmark
      identical(row.landmarks[i], LandmarkRow {
        row: landmark.row,
        name,
        point,
        elevation,
        is_shelter: door is not none,
      })
    }
}

pub spec fn has_ends_among(village: Village, spots: [Spot]) -> Bool {
  is_among(village.start, spots) and every landmark in village.landmarks {
    if landmark.door is some(door) { is_among(door, spots) }
  }
}

spec fn is_among(end: End, spots: [Spot]) -> Bool {
  every approach in end.approaches { spots.has(approach.spot) }
}

pub spec fn has_true_ends(village: Village, frame: Frame, paths: [Footpath]) -> Bool {
  is_end_for(village.start, village.point, frame, paths) and every landmark in village.landmarks {
    if landmark.door is some(door) { is_end_for(door, landmark.point, frame, paths) }
  }
}

// Only a point that's apart may have a join, and that goes to one spot of a path. Any other is on
// every path in its cell.
spec fn is_end_for(end: End, point: Point, frame: Frame, paths: [Footpath]) -> Bool {
  if is_apart(point, frame, paths)
      and end.approaches.size == 1
      and cell_of(paths, end.approaches[0].spot) == end.cell {
    return true
  }

  end.cell == frame.cell_at(point) and end.join_cells.is_empty() and every spot: Spot {
    if cell_of(paths, spot) == end.cell {
      any approach in end.approaches { is_same_visit(approach.spot, spot) }
    }
  }
}

// Whether a point is on the grid, with no path in its cell.
spec fn is_apart(point: Point, frame: Frame, paths: [Footpath]) -> Bool {
  home = frame.cell_at(point)
  frame.has(home) and every spot: Spot { cell_of(paths, spot) != home }
}
