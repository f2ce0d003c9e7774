const square = Frame { west: 0.0, south: 0.0, cell_size: 1.0, width: 7, height: 7 }

// Draws the cells that a shape covers. Its y is measured down from the top.
fn picture(text: Str) -> Text {
  cells = cover(square, wkt.parse(text) else panic("it's well formed"))
  List
    .filled_by(7, row => {
      List.filled_by(7, column => if cells.has(Cell { column, row }) { "#" } else { "." }).join("")
    })
    .join(" ")
}

test "a diagonal line has no gaps at its corners" {
  expect picture("LINESTRING (0.5 0.5, 3.5 3.5)")
    == "#...... ##..... .##.... ..##... ....... ....... ......."
}

test "a line from far away covers just what it crosses" {
  expect picture("LINESTRING (-1e9 1.5, 1e9 1.5, 1e9 1e9)")
    == "....... ####### ....... ....... ....... ....... ......."
}

test "an area is filled, apart from its island" {
  river = "POLYGON ((-5 0.5, 6.5 0.5, 6.5 5.5, -5 5.5, -5 0.5), (2.5 1.5, 5.5 1.5, 5.5 4.5, 2.5 4.5, 2.5 1.5))"
  expect picture(river) == "####### ####### ###..## ###..## ####### ####### ......."
}

// Quarters of a cell, so that many points lie on edges and corners, and some are off the grid.
type Quarters = Int where -8 <= it <= 36

fn point_at(quarters: (Quarters, Quarters)) -> Point {
  Point { x: F64(quarters.0) / 4.0, y: F64(quarters.1) / 4.0 }
}

test "a line joins its ends side by side, whichever way it's drawn" (
  a: (Quarters, Quarters),
  b: (Quarters, Quarters),
) {
  (from, to) = (point_at(a), point_at(b))
  cells = trace_line(square, [from, to])
  expect cells.first() == square.cell_at(from) and cells.last() == square.cell_at(to)
  for i in 1..cells.size {
    expect (cells[i].column - cells[i - 1].column).abs() + (cells[i].row - cells[i - 1].row).abs()
      == 1
  }

  expect trace_line(square, [to, from]) == cells.reversed()
}

test "a line misses no cell that it passes through" (
  a: (Quarters, Quarters),
  b: (Quarters, Quarters),
) {
  (from, to) = (point_at(a), point_at(b))
  cells = trace_line(square, [from, to])
  for step in 0..=256 {
    share = F64(step) / 256.0
    point = Point { x: from.x + (to.x - from.x) * share, y: from.y + (to.y - from.y) * share }
    expect cells.has(square.cell_at(point))
  }
}

type Corner = (Quarters, Quarters)

// This is positive on one side of the line from `a` to `b`, and negative on the other.
fn side_of(a: Corner, b: Corner, x: Int, y: Int) -> Int {
  (b.0 - a.0) * (y - a.1) - (b.1 - a.1) * (x - a.0)
}

// Whether the line from `a` to `b` meets the cell or its edge, worked out in whole numbers.
fn meets(a: Corner, b: Corner, cell: Cell) -> Bool {
  (x, y) = (4 * cell.column, 4 * cell.row)
  sides =
    [(0, 0), (4, 0), (0, 4), (4, 4)].map(((east, south)) => side_of(a, b, x + east, y + south))
  min(a.0, b.0) <= x + 4
    and max(a.0, b.0) >= x
    and min(a.1, b.1) <= y + 4
    and max(a.1, b.1) >= y
    and sides.any(side => side <= 0)
    and sides.any(side => side >= 0)
}

// An embankment that strayed from its line would hold back water that isn't held.
test "a line covers no cell that it doesn't meet" (a: Corner, b: Corner) {
  line = Shape { kind: :lines, parts: [[point_at(a), point_at(b)]] }
  expect cover(square, line).all(cell => meets(a, b, cell))
}

test "an area covers the cells whose centers are inside it, and otherwise only its edges' cells" (
  corners: [Corner; 5],
) {
  ring = List.filled_by(6, i => corners[i % 5])
  edges = List.filled_by(5, i => (ring[i], ring[i + 1]))
  cells = cover(square, Shape { kind: :area, parts: [ring.map(corner => point_at(corner))] })
  for row in 0..7 {
    for column in 0..7 {
      // Count the edges that are due north of the center.
      (cell, x, y) = (Cell { column, row }, 4 * column + 2, 4 * row + 2)
      crossed = edges.count(
        ((a, b)) => (a.0 <= x) != (b.0 <= x) and (side_of(a, b, x, y) > 0) == (a.0 < b.0)
      )
      if crossed % 2 == 1 { expect cells.has(cell) }
      if cells.has(cell) {
        expect crossed % 2 == 1 or edges.any(((a, b)) => meets(a, b, cell))
      }
    }
  }
}
