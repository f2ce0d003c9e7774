// Why a Floodplain follows the rules in water_rules.stet: its sills let across just what they do.
part of floodplain

spec fn is_same_size<A, B>(a: Grid<A>, b: Grid<B>) -> Bool {
  a.width == b.width and a.rows.size == b.rows.size
}

spec fn are_sills_of(sills: Grid<Level>, terrain: Terrain, assumption: Assumption) -> Bool {
  is_same_size(sills, terrain.heights) and every cell: Cell, level: Height {
    if sills.has(cell) {
      (sills.at(cell) <= level) == terrain.lets_across(cell, level, assumption)
    }
  }
}

spec fn is_lowered(after: Grid<Level>, before: Grid<Level>, cells: [Cell], level: Level) -> Bool {
  is_same_size(after, before) and every cell: Cell {
    if after.has(cell) {
      after.at(cell) == if cells.has(cell) { min(before.at(cell), level) } else { before.at(cell) }
    }
  }
}

spec fn are_ground_sills(
  sills: Grid<Level>,
  ground: Grid<Height?>,
  beds: [Roadbed],
  assumption: Assumption,
) -> Bool {
  is_same_size(sills, ground) and every cell: Cell, level: Height {
    if sills.has(cell) {
      (sills.at(cell) <= level)
        == (runs_over(ground.at(cell), level, assumption)
          or any bed in beds { bed.cells.has(cell) and bed.height <= level })
    }
  }
}

spec fn is_lowest_crest(
  sill: Level?,
  cell: Cell,
  banks: [Embankment],
  assumption: Assumption,
) -> Bool {
  lowest = sill else return every bank in banks { not bank.cells.has(cell) }
  any bank in banks {
    bank.cells.has(cell) and lowest == sill_of(bank.crest, assumption)
  }
    and every bank in banks {
      if bank.cells.has(cell) { lowest <= sill_of(bank.crest, assumption) }
    }
}

spec fn are_heights_of(heights: Grid<Height?>, ground: Grid<Height?>, banks: [Embankment]) -> Bool {
  is_same_size(heights, ground)
    and every cell: Cell {
      if heights.has(cell) {
        (heights.at(cell) is not none) == knows_ground(ground.at(cell), banks, cell)
      }
    }
    and every cell: Cell, level: Height {
      if heights.has(cell) and heights.at(cell) is some(height) {
        (height <= level) == ground_is_within(ground.at(cell), banks, cell, level)
      }
    }
}

spec fn marks_rivers(is_river: Grid<Bool>, terrain: Terrain) -> Bool {
  is_same_size(is_river, terrain.heights) and every cell: Cell {
    (is_river.has(cell) and is_river.at(cell)) == terrain.is_river(cell)
  }
}

spec fn are_neighbors_of(neighbors: [List<Int>], stretches: [Stretch]) -> Bool {
  neighbors.size == stretches.size and every a in 0..stretches.size {
    every b: Int {
      neighbors[a].has(b)
        == (0 <= b < stretches.size and adjoins(stretches[a].cells, stretches[b].cells))
    }
  }
}

// Whether each stretch in `found` adjoins `source` or an earlier one, and no other adjoins them.
spec fn is_search(found: [Int], stretches: [Stretch], source: [Cell]) -> Bool {
  every i in found { 0 <= i < stretches.size }
    and every at in 0..found.size {
      cells = stretches[found[at]].cells
      adjoins(source, cells)
        or any before in 0..at { adjoins(stretches[found[before]].cells, cells) }
    }
    and every next in 0..stretches.size {
      cells = stretches[next].cells
      if adjoins(source, cells) or any i in found { adjoins(stretches[i].cells, cells) } {
        found.has(next)
      }
    }
}

proof fn found_is_joined(found: [Int], stretches: [Stretch], source: [Cell], at: Int) {
  require is_search(found, stretches, source) and 0 <= at < found.size
  claim is_joined(stretches, source, found[at])
  decreases at

  cells = stretches[found[at]].cells
  if found[..at].find_where(i => adjoins(stretches[i].cells, cells)) is some(before) {
    found_is_joined(found, stretches, source, before)
    prove every chain: Chain {
      if is_chain(stretches, source, chain.links, found[before]) {
        is_joined(stretches, source, found[at])
      }
    } by {
      chain_joins(stretches, source, Chain { links: chain.links + [found[at]] }, found[at])
    }
  } else {
    chain_joins(stretches, source, Chain { links: [found[at]] }, found[at])
  }
}

proof fn chain_joins(stretches: [Stretch], source: [Cell], chain: Chain, to: Int) {
  require is_chain(stretches, source, chain.links, to)
  claim is_joined(stretches, source, to)
}

proof fn search_is_exact(found: [Int], stretches: [Stretch], source: [Cell]) {
  require is_search(found, stretches, source)
  claim every i: Int { found.has(i) == is_joined(stretches, source, i) }

  prove every at in 0..found.size { is_joined(stretches, source, found[at]) } by {
    found_is_joined(found, stretches, source, at)
  }
}

// Whether the water of `spill` comes to each cell just when the rules give `stretch` a way in.
spec fn Spill.follows(self, stretch: Stretch, terrain: Terrain, assumption: Assumption) -> Bool {
  identical(@relation, stretch.relation)
    and is_same_size(@arrival, terrain.heights)
    and every cell: Cell, level: Height {
      if @arrival.has(cell) {
        (@arrival.at(cell) <= level) == terrain.has_way_in(stretch.cells, cell, level, assumption)
      }
    }
}

spec fn are_spills_of(spills: [Spill], terrain: Terrain, assumption: Assumption) -> Bool {
  spills.size == terrain.stretches.size
    and every i in 0..spills.size { spills[i].follows(terrain.stretches[i], terrain, assumption) }
}

// Whether the sills of `spill` are `sills`, with its river closed but for the stretch's own cells.
spec fn Spill.is_from(self, sills: Grid<Level>, stretch: Stretch, own_river: [Cell]) -> Bool {
  identical(@relation, stretch.relation)
    and @river == stretch.cells
    and is_same_size(@sills, sills)
    and every cell: Cell {
      if sills.has(cell) {
        @sills.at(cell)
          == if stretch.cells.has(cell) {
            bottomless
          } else if own_river.has(cell) {
            unreachable
          } else {
            sills.at(cell)
          }
      }
    }
}

proof fn spill_follows(
  spill: Spill,
  sills: Grid<Level>,
  stretch: Stretch,
  own_river: [Cell],
  terrain: Terrain,
  assumption: Assumption,
) {
  require are_sills_of(sills, terrain, assumption) and spill.is_from(sills, stretch, own_river)
  require every cell: Cell {
    own_river.has(cell) == is_same_river(terrain.stretches, stretch.cells, cell)
  }

  claim spill.follows(stretch, terrain, assumption)

  prove every way: Way, cell: Cell, level: Height {
    flood.is_way_in(spill.sills, spill.river, way.cells, cell, level)
      == terrain.is_way_in(stretch.cells, way.cells, cell, level, assumption)
  }
}

// Of all the levels that cover something and have a way in, only the lowest has to be tried.
proof fn spills_tell(
  spills: [Spill],
  terrain: Terrain,
  cell: Cell,
  elevation: Elevation,
  height: Height,
  assumption: Assumption,
) {
  require are_spills_of(spills, terrain, assumption) and terrain.heights.has(cell)
  require every level: Height {
    (height <= level) == terrain.is_within(cell, elevation, level)
  }

  claim every reading: Reading {
    terrain.is_under(cell, elevation, reading, assumption)
      == any spill in spills { spill.tops(cell, height, reading) }
  }
}

// Whether `more` has this stretch too, and lets its water across every cell that `terrain` does.
spec fn carries_as_much(more: Terrain, terrain: Terrain, stretch: Stretch) -> Bool {
  any same in more.stretches { identical(same, stretch) } and every cell: Cell, level: Height {
    if terrain.carries(stretch.cells, cell, level, :worst) {
      more.carries(stretch.cells, cell, level, :worst)
    }
  }
}

proof fn more_ways_delay_nothing(terrain: Terrain, more: Terrain) {
  require identical(more.heights, terrain.heights)
    and identical(more.embankments, terrain.embankments)
  require every stretch in terrain.stretches { carries_as_much(more, terrain, stretch) }
  claim floods_no_later(more, terrain)
}

// No chain can take in the new stretch, so each was there before.
proof fn lone_stretch_joins_no_river(
  stretches: [Stretch],
  more: [Stretch],
  at: Size,
  source: [Cell],
) {
  require at < more.size and identical(stretches, more[..at] + more[at + 1..])
  require not adjoins(source, more[at].cells)
  require every other in stretches { not adjoins(other.cells, more[at].cells) }
  claim every cell: Cell {
    if is_same_river(more, source, cell) { is_same_river(stretches, source, cell) }
  }

  prove every chain: Chain, to: Int {
    if is_chain(more, source, chain.links, to) {
      to != at and is_joined(stretches, source, without(at, to))
    }
  } by {
    prove chain.links.find(at) is none
    before = Chain { links: chain.links.map(link => without(at, link)) }
    prove is_chain(stretches, source, before.links, without(at, to))
  }
}

// Returns an item's position once the one at `at` is taken out.
spec fn without(at: Int, position: Int) -> Int {
  if position < at { position } else { position - 1 }
}
