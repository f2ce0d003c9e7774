// Finds the cells that a shape covers. Its points have been located by the frame.
import ./frame { Frame, Point }
import ./grid { Cell }
import ./wkt { Shape }

// Returns every cell that a line passes through, in order. Each shares a side with the one before,
// so water can't slip between the corners of an embankment that runs diagonally.
pub fn trace_line(frame: Frame, points: [Point]) -> List<Cell> {
  var cells: List<Cell> = [frame.cell_at(points[0])]
  for i in 1..points.size { cells.extend(trace_segment(frame, points[i - 1], points[i])) }
  cells.dedup()
  cells
}

fn trace_segment(frame: Frame, from: Point, to: Point) -> List<Cell> {
  // Always working from the west gives a line the same cells whichever way it was drawn.
  (west, east) = if from.x <= to.x { (from, to) } else { (to, from) }
  last_column = frame.column_at(east.x)
  var cells = List<Cell>(), row = frame.row_at(west.y)
  for column in frame.column_at(west.x)..=last_column {
    exit_row =
      frame.row_at(if column == last_column { east.y } else { y_at(west, east, F64(column + 1)) })
    cells.push(Cell { column, row })
    while row != exit_row {
      row += (exit_row - row).sign()
      cells.push(Cell { column, row })
    }
  }

  if from.x > to.x { cells.reverse() }
  cells
}

fn y_at(a: Point, b: Point, x: F64) -> F64 { a.y + (b.y - a.y) * (x - a.x) / (b.x - a.x) }
fn x_at(a: Point, b: Point, y: F64) -> F64 { a.x + (b.x - a.x) * (y - a.y) / (b.y - a.y) }

// Returns each cell of the grid that the shape touches, once.
pub fn cover(frame: Frame, shape: Shape) -> List<Cell> {
  var cells = Set<Cell>()
  for part in shape.parts { cells.extend(trace_line(frame, part)) }
  if shape.kind is :area {
    for row in 0..frame.height { cells.extend(inside(frame, shape.parts, row)) }
  }

  cells.keys().filter(cell => frame.has(cell))
}

// Returns the cells of one row that are between the rings, which leaves out islands.
fn inside(frame: Frame, rings: [List<Point>], row: Int) -> List<Cell> {
  middle = F64(row) + 0.5
  var crossings = List<Int>()
  for ring in rings {
    for i in 1..ring.size {
      if (ring[i - 1].y < middle) != (ring[i].y < middle) {
        crossings.push(frame.column_at(x_at(ring[i - 1], ring[i], middle)))
      }
    }
  }

  crossings.sort()
  var cells = List<Cell>()
  for pair in crossings.chunks(2) {
    for column in pair[0]..=pair[1] { cells.push(Cell { column, row }) }
  }

  cells
}
