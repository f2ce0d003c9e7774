// Where the grid lies on the map.
import ./grid { Cell }

// Meters east or north in a projected system. No projection comes near this limit.
const max_coordinate = 1e9

pub data Point { x: F64, y: F64 }

pub data Frame { west: F64, south: F64, cell_size: F64, width: Size, height: Size }

pub fn parse_coordinate(text: Str) -> F64? {
  number = try text.to_float()
  if number.abs() <= max_coordinate { number } else { none }
}

// Measures a point in cells, east and south from the grid's northwest corner.
pub fn Frame.locate(self, point: Point) -> Point {
  Point { x: (point.x - @west) / @cell_size, y: F64(@height) - (point.y - @south) / @cell_size }
}

// These take a located point. All that's off the grid is unknown alike, so it's gathered into the
// ring of cells just outside, which keeps a long line from costing more than the grid does.
pub fn Frame.column_at(self, x: F64) -> Int { x.floor().to_int_clamped(-1, @width) }
pub fn Frame.row_at(self, y: F64) -> Int { y.floor().to_int_clamped(-1, @height) }

pub fn Frame.cell_at(self, located: Point) -> Cell {
  Cell { column: @column_at(located.x), row: @row_at(located.y) }
}

// Returns the map coordinates of a cell's center.
pub fn Frame.describe(self, cell: Cell) -> Text {
  x = @west + (F64(cell.column) + 0.5) * @cell_size
  y = @south + (F64(@height - cell.row) - 0.5) * @cell_size
  "({x.to_fixed(0)} {y.to_fixed(0)})"
}

test "a point falls in its cell, or in the ring outside" {
  frame = Frame { west: 1000.0, south: 2000.0, cell_size: 10.0, width: 3, height: 2 }
  expect frame.cell_at(frame.locate(Point { x: 1025.0, y: 2001.0 })) == Cell { column: 2, row: 1 }
  expect frame.cell_at(frame.locate(Point { x: 999.9, y: 2019.0 })) == Cell { column: -1, row: 0 }
  expect frame.cell_at(frame.locate(Point { x: 9e8, y: -9e8 })) == Cell { column: 3, row: 2 }
}
