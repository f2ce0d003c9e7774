// Where the grid lies on the map.
import ./grid { Cell }
import ./segment { distance }

// Meters east or north in a projected system. No projection comes near this limit.
const max_coordinate = 1e9

// Locating a point rounds it, which mustn't decide a tie or a distance that's exactly at a limit.
const rounding_meters = 1e-6

pub data Point { x: F64, y: F64 }

pub data Frame { west: F64, south: F64, cell_size: F64, width: Size, height: Size }

pub fn parse_coordinate(text: Str) -> F64? {
  number = try text.to_float()
  if number.abs() <= max_coordinate { number } else { none }
}

// Measures a point in cells, east and south from the grid's northwest corner.
pub fn Frame.locate(self, point: Point) -> Point {
  Point { x: (point.x - @west) / @cell_size, y: F64(@height) - (point.y - @south) / @cell_size }
}

// In cell widths.
pub fn Frame.rounding(self) -> F64 { rounding_meters / @cell_size }

// This takes a length in cell widths.
pub fn Frame.millimeters(self, length: F64) -> Int {
  (1000.0 * length * @cell_size).round().to_int() else panic("coordinates have a limit")
}

// These take a located point. All that's off the grid is unknown alike, so it's gathered into the
// ring of cells just outside, which keeps a long line from costing more than the grid does.
pub fn Frame.column_at(self, x: F64) -> Int { x.floor().to_int_clamped(-1, @width) }
pub fn Frame.row_at(self, y: F64) -> Int { y.floor().to_int_clamped(-1, @height) }

pub fn Frame.cell_at(self, located: Point) -> Cell {
  Cell { column: @column_at(located.x), row: @row_at(located.y) }
}

// Returns the position of the one of these cells that has a point, or is nearest to having it. A
// point on an edge belongs to the cell east or south of it, however it was rounded.
pub fn Frame.find_cell(self, cells: [Cell], located: Point) -> Size {
  inside = Point { x: located.x + @rounding(), y: located.y + @rounding() }
  Size(cells.find_min_by(cell => distance(center_of(cell), inside)) else panic("there's a cell"))
}

pub fn Frame.has(self, cell: Cell) -> Bool { 0 <= cell.column < @width and 0 <= cell.row < @height }

pub fn center_of(cell: Cell) -> Point {
  Point { x: F64(cell.column) + 0.5, y: F64(cell.row) + 0.5 }
}

// Returns the map coordinates of a cell's center.
pub fn Frame.describe(self, cell: Cell) -> Text { @describe_point(center_of(cell)) }

pub fn Frame.describe_point(self, located: Point) -> Text {
  x = @west + located.x * @cell_size
  y = @south + (F64(@height) - located.y) * @cell_size
  "({whole_meters(x)} {whole_meters(y)})"
}

// A point that was drawn at 0 may come back a hair below it.
fn whole_meters(meters: F64) -> Text {
  if meters.abs() < 0.5 { "0" } else { meters.to_fixed(0) }
}

expect [-1e-14, -0.7, 468_000.2].map(meters => whole_meters(meters)) == ["0", "-1", "468000"]

test "a point falls in its cell, or in the ring outside" {
  frame = Frame { west: 1000.0, south: 2000.0, cell_size: 10.0, width: 3, height: 2 }
  expect frame.cell_at(frame.locate(Point { x: 1025.0, y: 2001.0 })) == Cell { column: 2, row: 1 }
  expect frame.cell_at(frame.locate(Point { x: 999.9, y: 2019.0 })) == Cell { column: -1, row: 0 }
  expect frame.cell_at(frame.locate(Point { x: 9e8, y: -9e8 })) == Cell { column: 3, row: 2 }
}
