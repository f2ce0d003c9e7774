// Joins a village or a shelter to a path that's a few steps away. All points are located by the
// frame.
import ./frame { Frame, Point, center_of }
import ./grid { Cell }
import ./places { Footpath, Village }
import ./routes { Approach, Spot }
import ./segment { Segment, distance }
import ./spots { cell_of, is_tracing_of }
import ./tracing { Leg, Tracing }

const max_join_meters = 8.0

// A join isn't a path, so nobody else can use it. `ground` has the cells that it crosses, including
// the point's and the spot's.
pub data Join { spot: Spot, ground: List<Cell> }

// Gives a join to each village and each shelter that should have one.
pub fn add_joins(edit villages: List<Village>, paths: [Footpath], tracing: Tracing) {
  proved require is_tracing_of(tracing, paths)
  claim every village in villages { is_joined_only_if_apart(village, tracing.frame, paths) }

  for edit village in villages {
    village.join = find(village.start, tracing)
    for edit landmark in village.landmarks {
      landmark.join = if landmark.is_shelter { find(landmark.point, tracing) } else { none }
    }
  }
}

pub fn add_approaches(edit villages: List<Village>, paths: Tracing) {
  for edit village in villages {
    village.approaches = approaches_to(village.start, paths)
    for edit landmark in village.landmarks {
      if landmark.is_shelter { landmark.approaches = approaches_to(landmark.point, paths) }
    }
  }
}

fn approaches_to(point: Point, paths: Tracing) -> List<Approach> {
  paths.beside(point).map(mark => Approach {
    spot: paths.spot_of(mark),
    length: paths.frame.millimeters(distance(point, mark.point)),
  })
}

// Returns every spot at which a route may start or end.
pub fn ends_of(villages: [Village]) -> List<Spot> {
  villages.flat_map(village => {
    spots_of(village.join, village.approaches)
      + village.landmarks.flat_map(landmark => spots_of(landmark.join, landmark.approaches))
  })
}

fn spots_of(join: Join?, approaches: [Approach]) -> List<Spot> {
  if join is some(joined) { [joined.spot] } else { approaches.map(approach => approach.spot) }
}

// Whether a point is on the grid, with no path in its cell.
spec fn is_apart(point: Point, frame: Frame, paths: [Footpath]) -> Bool {
  frame.has(frame.cell_at(point))
    and every spot: Spot { cell_of(paths, spot) != frame.cell_at(point) }
}

pub spec fn is_joined_only_if_apart(village: Village, frame: Frame, paths: [Footpath]) -> Bool {
  (village.join is none or is_apart(village.start, frame, paths))
    and every landmark in village.landmarks {
      landmark.join is none or is_apart(landmark.point, frame, paths)
    }
}

// Returns none if the point is off the grid, has a path in its cell, or has none within reach.
fn find(point: Point, paths: Tracing) -> Join? {
  claim result is none or paths.frame.has(paths.frame.cell_at(point))
  claim every visit in paths.visits { result is none or visit.cell != paths.frame.cell_at(point) }

  frame = paths.frame
  home = frame.cell_at(point)
  if not frame.has(home) or not paths.visits_to(home).is_empty() { return none }
  leg = try nearest_leg(point, paths)
  foot = leg.segment.nearest_to(point)
  pieces = paths.pieces_at(leg.pieces)
  piece = pieces[frame.find_cell(pieces.map(each => each.cell), foot)]
  along = frame.millimeters(leg.start + distance(leg.segment.from, foot))
  Join {
    spot: Spot { path: leg.line.owner, section: leg.line.part, position: piece.position, along },
    ground: cells_on_way(Segment { from: point, to: foot }, home, piece.cell, frame),
  }
}

// Among legs that are as near, returns the first row's, and then the first along it.
fn nearest_leg(point: Point, paths: Tracing) -> Leg? {
  rounding = paths.frame.rounding()
  reach = max_join_meters / paths.frame.cell_size + rounding
  near = paths.legs_around(point, reach)
  least = try near.map(leg => leg.segment.distance_to(point)).min_by(away => away)
  if least > reach { return none }
  near.filter(leg => leg.segment.distance_to(point) <= least + rounding).min_by(leg => leg.row)
}

// Returns the cells that a line touches, from `first` to `last`. Unlike a traced line's, they
// include both sides of a corner, so that rounding doesn't pick one.
fn cells_on_way(line: Segment, first: Cell, last: Cell, frame: Frame) -> List<Cell> {
  var cells = List<Cell>()
  for row in min(first.row, last.row)..=max(first.row, last.row) {
    for column in min(first.column, last.column)..=max(first.column, last.column) {
      cell = Cell { column, row }
      if line.aims_at(center_of(cell), 0.5 + frame.rounding()) { cells.push(cell) }
    }
  }

  cells
}
