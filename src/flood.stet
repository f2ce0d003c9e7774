// Finds how high a river must rise for its water to get to each cell.
part proofs/flood

import ./grid { Cell, Grid }

// A height in millimeters, or one of the two ends below.
pub type Level = i32

pub const bottomless: Level = Level.min_value()
pub const unreachable: Level = Level.max_value()

// Water passes corners as well as sides, since a channel may run diagonally.
pub spec fn touches(a: Cell, b: Cell) -> Bool {
  -1 <= a.column - b.column <= 1 and -1 <= a.row - b.row <= 1
}

pub spec data Way { cells: List<Cell> }

// Whether water at `level` can run along `way`, from the river to the edge of `to`.
pub spec fn is_way_in(
  sills: Grid<Level>,
  river: [Cell],
  way: [Cell],
  to: Cell,
  level: Int,
) -> Bool {
  way.size > 0
    and river.has(way[0])
    and way[way.size - 1] == to
    and every i in 0..way.size { sills.has(way[i]) }
    and every i in 1..way.size {
      touches(way[i - 1], way[i]) and sills.at(way[i - 1]) <= level
    }
}

pub spec fn has_way_in(sills: Grid<Level>, river: [Cell], to: Cell, level: Int) -> Bool {
  any way: Way { is_way_in(sills, river, way.cells, to, level) }
}

// Whether water comes to each cell at the level that `arrival` gives, and at no lower one.
pub spec fn is_exact(arrival: Grid<Level>, sills: Grid<Level>, river: [Cell]) -> Bool {
  arrival.width == sills.width
    and arrival.height() == sills.height()
    and every cell: Cell, level: Level {
      if sills.has(cell) and level < unreachable {
        (arrival.at(cell) <= level) == has_way_in(sills, river, cell, level)
      }
    }
}

// Water at this level runs out of this cell, and hasn't been followed yet.
data Front { level: Level, cell: Cell }

fn is_lower(a: Front, b: Front) -> Bool { a.level < b.level }

// Returns the lowest river level at which water comes to the edge of each cell. A cell's sill is
// the level at which water runs across it. Whether something in the cell gets wet depends on that
// thing's own height too.
pub fn arrivals(sills: Grid<Level>, river: [Cell]) -> Grid<Level> {
  require every cell in river { sills.has(cell) }
  claim is_exact(result, sills, river)

  var arrival = Grid.filled(sills.width, sills.height(), unreachable)
  var fronts = Heap<Front>()
  for i, cell in river {
    invariant is_justified(arrival, fronts.items(), sills, river)
    invariant is_followed(arrival, fronts.items(), sills)
    invariant every done in river[..i] { arrival.at(done) == bottomless }

    proof river_is_way_in(sills, river, cell, sills.at(cell))
    proof river_is_way_in(sills, river, cell, bottomless)
    arrival.set(cell, bottomless)
    fronts.push(Front { level: sills.at(cell), cell }, is_lower)
  }

  // Taking the lowest front first means that each cell is visited once.
  loop {
    invariant is_justified(arrival, fronts.items(), sills, river)
    invariant is_followed(arrival, fronts.items(), sills)
    invariant every source in river { arrival.at(source) == bottomless }

    front = fronts.pop(is_lower) else break
    around = neighbors(front.cell)
    for i, cell in around {
      invariant is_justified(arrival, fronts.items(), sills, river)
      invariant is_followed(arrival, fronts.items() + [front], sills)
      invariant every source in river { arrival.at(source) == bottomless }
      invariant every done in around[..i] {
        if sills.has(done) { arrival.at(done) <= front.level }
      }

      if not sills.has(cell) or arrival.at(cell) <= front.level { continue }
      level = max(front.level, sills.at(cell))
      proof way_goes_on(sills, river, front.cell, cell, front.level)
      proof higher_water_follows(sills, river, cell, front.level, level)
      arrival.set(cell, front.level)
      fronts.push(Front { level, cell }, is_lower)
    }
  }

  proof settled_is_exact(arrival, sills, river)
  arrival
}

pub fn neighbors(cell: Cell) -> [Cell; 8] {
  claim every other: Cell {
    result.has(other) == (touches(cell, other) and other != cell)
  }

  Cell { column, row } = cell
  [
    Cell { column: column - 1, row: row - 1 },
    Cell { column, row: row - 1 },
    Cell { column: column + 1, row: row - 1 },
    Cell { column: column - 1, row },
    Cell { column: column + 1, row },
    Cell { column: column - 1, row: row + 1 },
    Cell { column, row: row + 1 },
    Cell { column: column + 1, row: row + 1 },
  ]
}
