// A rectangle of values, with row 0 in the north and column 0 in the west.

// A cell may lie outside the grid.
pub data Cell { column: Int, row: Int }

pub type Grid<T> { pub readonly width: Size, pub readonly rows: List<List<T>> }
  claim every row in @rows { row.size == @width }

pub fn Grid.filled<T: Copy + Owned>(width: Size, height: Size, value: T) -> Grid<T> {
  claim result.width == width and result.rows.size == height
  claim every cell: Cell {
    if result.has(cell) { identical(result.at(cell), value) }
  }

  Grid { width, rows: List.filled(height, List.filled(width, value)) }
}

pub fn Grid.height(self) -> Size { @rows.size }

pub fn Grid.has(self, cell: Cell) -> Bool {
  0 <= cell.column < @width and 0 <= cell.row < @rows.size
}

pub fn Grid.at(self, cell: Cell) -> read T {
  require @has(cell)

  @rows[cell.row][cell.column]
}

pub fn Grid.set(edit self, cell: Cell, take value: T) {
  require @has(cell)

  @rows[cell.row][cell.column] = value
}
