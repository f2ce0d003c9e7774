// Why `arrivals` is exact: all the water that it records has a way in, and at the end no cell's
// water has anywhere left to go.
part of flood

// Every arrival and every front has a way in.
spec fn is_justified(
  arrival: Grid<Level>,
  fronts: [Front],
  sills: Grid<Level>,
  river: [Cell],
) -> Bool {
  arrival.width == sills.width
    and arrival.height() == sills.height()
    and every cell: Cell {
      if sills.has(cell) and arrival.at(cell) < unreachable {
        has_way_in(sills, river, cell, arrival.at(cell))
      }
    }
    and every front in fronts {
      sills.has(front.cell)
        and sills.at(front.cell) <= front.level
        and has_way_in(sills, river, front.cell, front.level)
    }
}

// The water that runs out of each cell has come to its neighbors, or is waiting in `fronts`.
spec fn is_followed(arrival: Grid<Level>, fronts: [Front], sills: Grid<Level>) -> Bool {
  every cell: Cell, next: Cell {
    if sills.has(cell) and arrival.has(cell) and arrival.has(next) and touches(cell, next) {
      level = max(arrival.at(cell), sills.at(cell))
      arrival.at(next) <= level or fronts.has(Front { level, cell })
    }
  }
}

proof fn river_is_way_in(sills: Grid<Level>, river: [Cell], cell: Cell, level: Int) {
  require river.has(cell) and sills.has(cell)
  claim has_way_in(sills, river, cell, level)
  prove is_way_in(sills, river, Way { cells: [cell] }.cells, cell, level)

  found(sills, river, Way { cells: [cell] }, cell, level)
}

proof fn found(sills: Grid<Level>, river: [Cell], way: Way, to: Cell, level: Int) {
  require is_way_in(sills, river, way.cells, to, level)
  claim has_way_in(sills, river, to, level)
}

proof fn way_goes_on(sills: Grid<Level>, river: [Cell], from: Cell, to: Cell, level: Int) {
  require sills.has(from) and sills.has(to) and touches(from, to)
  require has_way_in(sills, river, from, level) and sills.at(from) <= level
  claim has_way_in(sills, river, to, level)
  prove every way: Way {
    if is_way_in(sills, river, way.cells, from, level) { has_way_in(sills, river, to, level) }
  } by {
    found(sills, river, Way { cells: way.cells + [to] }, to, level)
  }
}

proof fn higher_water_follows(sills: Grid<Level>, river: [Cell], to: Cell, low: Int, high: Int) {
  require low <= high and has_way_in(sills, river, to, low)
  claim has_way_in(sills, river, to, high)
}

proof fn settled_covers_way(
  arrival: Grid<Level>,
  sills: Grid<Level>,
  river: [Cell],
  way: [Cell],
  to: Cell,
  level: Level,
  step: Int,
) {
  require arrival.width == sills.width and arrival.height() == sills.height()
  require is_followed(arrival, [], sills)
  require every cell in river { sills.has(cell) and arrival.at(cell) == bottomless }
  require is_way_in(sills, river, way, to, level) and 0 <= step < way.size
  claim arrival.at(way[step]) <= level

  if step > 0 {
    settled_covers_way(arrival, sills, river, way, to, level, step - 1)
  }
}

proof fn settled_is_exact(arrival: Grid<Level>, sills: Grid<Level>, river: [Cell]) {
  require is_justified(arrival, [], sills, river) and is_followed(arrival, [], sills)
  require every cell in river { sills.has(cell) and arrival.at(cell) == bottomless }
  claim is_exact(arrival, sills, river)

  // No way in was missed.
  prove every cell: Cell, level: Level, way: Way {
    if is_way_in(sills, river, way.cells, cell, level) { arrival.at(cell) <= level }
  } by {
    settled_covers_way(arrival, sills, river, way.cells, cell, level, way.cells.size - 1)
  }

  // And none was made up.
  prove every cell: Cell, level: Level {
    if sills.has(cell) and arrival.at(cell) <= level < unreachable {
      has_way_in(sills, river, cell, level)
    }
  }
}
