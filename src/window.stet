// The part of the grid that a village's maps show.
import ./frame { Frame }
import ./grid { Cell }

// This much of the surroundings is shown, so that one can see where the water comes from.
const margin_meters = 300.0

// It's never empty, and never leaves the grid.
pub data Window { west: Int, north: Int, width: Int, height: Int }

// Returns a square around the cells, or as much of one as the grid has room for.
pub fn Window.around(cells: [Cell], frame: Frame) -> Window {
  require cells.size > 0

  (west, east) = span(cells.map(cell => cell.column))
  (north, south) = span(cells.map(cell => cell.row))
  margin = (margin_meters / frame.cell_size).ceil().to_int() else panic("a cell has a size")
  side = max(east - west, south - north) + 1 + 2 * margin
  (width, height) = (min(side, frame.width), min(side, frame.height))
  Window {
    west: ((west + east + 1 - width) / 2).clamp(0, frame.width - width),
    north: ((north + south + 1 - height) / 2).clamp(0, frame.height - height),
    width,
    height,
  }
}

fn span(numbers: [Int]) -> (Int, Int) {
  (numbers.min() else panic("there's a cell"), numbers.max() else panic("there's a cell"))
}

pub fn Window.has(self, cell: Cell) -> Bool {
  0 <= cell.column - @west < @width and 0 <= cell.row - @north < @height
}

type Index = Int where -1 <= it <= 20

test "a window stays on the grid, and shows every cell that's on it" (
  first: (Index, Index),
  rest: List<(Index, Index)>,
) {
  frame = Frame { west: 0.0, south: 0.0, cell_size: 200.0, width: 20, height: 12 }
  whole = Window { west: 0, north: 0, width: 20, height: 12 }
  cells = (rest + [first]).map(((column, row)) => Cell { column, row })
  window = Window.around(cells, frame)
  expect whole.has(Cell { column: window.west, row: window.north })
  expect whole.has(Cell {
    column: window.west + window.width - 1,
    row: window.north + window.height - 1,
  })

  expect cells.all(cell => window.has(cell) or not whole.has(cell))
}
