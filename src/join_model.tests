// A slow model of where a point is joined to a line, in exact fractions. It must share no code with
// the program.
import ./grid { Cell }

// Whole units east and south of the grid's northwest corner.
pub data Dot { x: Int, y: Int }

// A cell is `units` wide, which is `meters` on the ground.
pub data Scale { units: Int, meters: Int }

// `ground` has the cells that the join touches, and `cell` is the spot's. `is_on_corner` means that
// the spot is where a leg runs exactly through a cell's corner.
pub data Landing { line: Int, leg: Int, cell: Cell, ground: List<Cell>, is_on_corner: Bool }

// The nearest spot on one leg. The other three numbers are all to be divided by `over`.
data Foot { line: Int, x: Int, y: Int, squared_distance: Int, over: Int }

fn foot_on(line: Int, a: Dot, b: Dot, from: Dot) -> Foot {
  (east, south) = (b.x - a.x, b.y - a.y)
  over = east * east + south * south
  along = (from.x - a.x) * east + (from.y - a.y) * south
  if along <= 0 or along >= over {
    end = if along <= 0 { a } else { b }
    squared_distance = (from.x - end.x).pow(2) + (from.y - end.y).pow(2)
    return Foot { line, x: end.x, y: end.y, squared_distance, over: 1 }
  }

  squared_distance = ((from.x - a.x) * south - (from.y - a.y) * east).pow(2)
  Foot { line, x: a.x * over + along * east, y: a.y * over + along * south, squared_distance, over }
}

// `lines` are in the file's order. Returns none unless one comes within 8 m.
pub fn landing(from: Dot, lines: [List<Dot>], scale: Scale) -> Landing? {
  var best: Foot? = none, leg = 0
  for line, dots in lines {
    for i in 1..dots.size {
      foot = foot_on(line, dots[i - 1], dots[i], from)
      if foot.squared_distance * scale.meters.pow(2) > 64 * scale.units.pow(2) * foot.over {
        continue
      }

      if best is some(held)
          and held.squared_distance * foot.over <= foot.squared_distance * held.over {
        continue
      }

      best = foot
      leg = i - 1
    }
  }

  foot = try best
  home = Cell { column: from.x.floor_div(scale.units), row: from.y.floor_div(scale.units) }
  width = scale.units * foot.over
  cell = Cell { column: foot.x.floor_div(width), row: foot.y.floor_div(width) }

  // The join touches a cell unless all four of its corners are on one side.
  var ground = List<Cell>()
  for row in min(home.row, cell.row)..=max(home.row, cell.row) {
    for column in min(home.column, cell.column)..=max(home.column, cell.column) {
      sides = List.filled_by(4, i => {
        ((column + i % 2) * scale.units - from.x) * (foot.y - from.y * foot.over)
          - ((row + i / 2) * scale.units - from.y) * (foot.x - from.x * foot.over)
      })

      if sides.any(side => side <= 0) and sides.any(side => side >= 0) {
        ground.push(Cell { column, row })
      }
    }
  }

  is_on_corner = foot.over > 1 and foot.x % width == 0 and foot.y % width == 0
  Landing { line: foot.line, leg, cell, ground, is_on_corner }
}
