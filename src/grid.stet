// A rectangle of values, with row 0 in the north and column 0 in the west.

// A cell may lie outside the grid.
pub data Cell { column: Int, row: Int }

pub fn cells_around(center: Cell, radius: Int) -> List<Cell> {
  side = 2 * radius + 1
  List.filled_by(side * side, i => Cell {
    column: center.column - radius + i % side,
    row: center.row - radius + i / side,
  })
}

pub type Grid<T> { pub readonly width: Size, pub readonly rows: List<List<T>> }
  claim every row in @rows { row.size == @width }

pub fn Grid.filled<T: Copy + Owned>(width: Size, height: Size, value: T) -> Grid<T> {
  claim result.width == width and result.rows.size == height
  claim every cell: Cell {
    if result.has(cell) { identical(result.at(cell), value) }
  }

  Grid { width, rows: List.filled(height, List.filled(width, value)) }
}

pub fn Grid.height(self) -> Size { @rows.size }

pub fn Grid.has(self, cell: Cell) -> Bool {
  0 <= cell.column < @width and 0 <= cell.row < @rows.size
}

pub fn Grid.at(self, cell: Cell) -> read T {
  require @has(cell)

  @rows[cell.row][cell.column]
}

pub fn Grid.set(edit self, cell: Cell, take value: T) {
  require @has(cell)

  @rows[cell.row][cell.column] = value
}

pub fn Grid.set_all<T: Copy + Owned>(edit self, cells: [Cell], value: T) {
  claim @width == old @width and @rows.size == old @rows.size
  claim every cell in cells { @has(cell) }
  claim every cell: Cell {
    if @has(cell) {
      identical(@at(cell), if cells.has(cell) { value } else { (old self).at(cell) })
    }
  }

  for cell in cells { @set(cell, value) }
}

pub fn Grid.map<T, U: Owned>(self, convert: fn(T) -> U) -> Grid<U> {
  claim result.width == @width and result.rows.size == @rows.size
  claim every cell: Cell {
    if @has(cell) { identical(result.at(cell), convert(@at(cell))) }
  }

  Grid { width: @width, rows: @rows.map(row => row.map(value => convert(value))) }
}
