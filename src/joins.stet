// Joins a village or a shelter to a path that's a few steps away. All points are located by the
// frame.
import ./frame { Frame, Point, center_of }
import ./grid { Cell }
import ./routes { Spot }
import ./segment { Segment, distance }
import ./tracing { Leg, Tracing }

const max_join_meters = 8.0

// A join isn't a path, so nobody else can use it. `ground` has the cells that it crosses, including
// the point's and the spot's.
pub data Join { spot: Spot, ground: List<Cell> }

// Returns none if the point is off the grid, has a path in its cell, or has none within reach.
pub fn find(point: Point, paths: Tracing) -> Join? {
  claim result is none or paths.frame.has(paths.frame.cell_at(point))
  claim every visit in paths.visits { result is none or visit.cell != paths.frame.cell_at(point) }

  frame = paths.frame
  home = frame.cell_at(point)
  if not frame.has(home) or not paths.visits_to(home).is_empty() { return none }
  leg = try nearest_leg(point, paths)
  foot = leg.segment.nearest_to(point)
  pieces = paths.pieces_at(leg.pieces)
  piece = pieces[frame.find_cell(pieces.map(each => each.cell), foot)]
  along = frame.millimeters(leg.start + distance(leg.segment.from, foot))
  Join {
    spot: Spot { path: leg.line.owner, section: leg.line.part, position: piece.position, along },
    ground: cells_on_way(Segment { from: point, to: foot }, home, piece.cell, frame),
  }
}

// Among legs that are as near, returns the first row's, and then the first along it.
fn nearest_leg(point: Point, paths: Tracing) -> Leg? {
  rounding = paths.frame.rounding()
  reach = max_join_meters / paths.frame.cell_size + rounding
  near = paths.legs_around(point, reach)
  least = try near.map(leg => leg.segment.distance_to(point)).min_by(away => away)
  if least > reach { return none }
  near.filter(leg => leg.segment.distance_to(point) <= least + rounding).min_by(leg => leg.row)
}

// Returns the cells that a line touches, from `first` to `last`. Unlike a traced line's, they
// include both sides of a corner, so that rounding doesn't pick one.
fn cells_on_way(line: Segment, first: Cell, last: Cell, frame: Frame) -> List<Cell> {
  var cells = List<Cell>()
  for row in min(first.row, last.row)..=max(first.row, last.row) {
    for column in min(first.column, last.column)..=max(first.column, last.column) {
      cell = Cell { column, row }
      if line.aims_at(center_of(cell), 0.5 + frame.rounding()) { cells.push(cell) }
    }
  }

  cells
}
