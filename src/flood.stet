// Finds how high a river must rise for its water to get to each cell.
import ./grid { Cell, Grid }

// A height in millimeters, or one of the two ends below.
pub type Level = i32

pub const bottomless: Level = Level.min_value()
pub const unreachable: Level = Level.max_value()

data Front { level: Level, cell: Cell }

fn is_lower(a: Front, b: Front) -> Bool { a.level < b.level }

// Returns the lowest river level at which water comes to the edge of each cell. A cell's sill is
// the level at which water runs across it. Whether something in the cell gets wet depends on that
// thing's own height too.
pub fn arrivals(sills: Grid<Level>, river: [Cell]) -> Grid<Level> {
  require every cell in river { sills.has(cell) }

  var arrival = Grid.filled(sills.width, sills.height(), unreachable)
  var fronts = Heap<Front>()
  for cell in river {
    arrival.set(cell, bottomless)
    fronts.push(Front { level: sills.at(cell), cell }, is_lower)
  }

  // Taking the lowest front first means that each cell is visited once.
  while fronts.pop(is_lower) is some(front) {
    for row in front.cell.row - 1..front.cell.row + 2 {
      for column in front.cell.column - 1..front.cell.column + 2 {
        cell = Cell { column, row }
        if sills.has(cell) and front.level < arrival.at(cell) {
          arrival.set(cell, front.level)
          fronts.push(Front { level: max(front.level, sills.at(cell)), cell }, is_lower)
        }
      }
    }
  }

  arrival
}
