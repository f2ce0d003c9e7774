// Why a Forecast follows the rules in water_rules.stet: its sills let across just what they do.
part of forecast

spec fn is_same_size<A, B>(a: Grid<A>, b: Grid<B>) -> Bool {
  a.width == b.width and a.rows.size == b.rows.size
}

spec fn are_sills_of(sills: Grid<Level>, terrain: Terrain, assumption: Assumption) -> Bool {
  is_same_size(sills, terrain.heights) and every cell: Cell, level: Height {
    if sills.has(cell) {
      (sills.at(cell) <= level) == terrain.lets_across(cell, level, assumption)
    }
  }
}

spec fn is_lowest_crest(
  sill: Level?,
  cell: Cell,
  banks: [Embankment],
  assumption: Assumption,
) -> Bool {
  lowest = sill else return every bank in banks { not bank.cells.has(cell) }
  any bank in banks {
    bank.cells.has(cell) and lowest == sill_of(bank.crest, assumption)
  }
    and every bank in banks {
      if bank.cells.has(cell) { lowest <= sill_of(bank.crest, assumption) }
    }
}

spec fn are_heights_of(heights: Grid<Height?>, ground: Grid<Height?>, banks: [Embankment]) -> Bool {
  is_same_size(heights, ground)
    and every cell: Cell {
      if heights.has(cell) {
        (heights.at(cell) is not none) == knows_ground(ground.at(cell), banks, cell)
      }
    }
    and every cell: Cell, level: Height {
      if heights.has(cell) and heights.at(cell) is some(height) {
        (height <= level) == ground_is_within(ground.at(cell), banks, cell, level)
      }
    }
}

spec fn marks_rivers(is_river: Grid<Bool>, terrain: Terrain) -> Bool {
  is_same_size(is_river, terrain.heights) and every cell: Cell {
    (is_river.has(cell) and is_river.at(cell)) == terrain.is_river(cell)
  }
}

// Whether the water of `spill` comes to each cell just when the rules give `stretch` a way in.
spec fn Spill.follows(self, stretch: Stretch, terrain: Terrain, assumption: Assumption) -> Bool {
  identical(@relation, stretch.relation)
    and is_same_size(@arrival, terrain.heights)
    and every cell: Cell, level: Height {
      if @arrival.has(cell) {
        (@arrival.at(cell) <= level) == terrain.has_way_in(stretch.cells, cell, level, assumption)
      }
    }
}

spec fn are_spills_of(spills: [Spill], terrain: Terrain, assumption: Assumption) -> Bool {
  spills.size == terrain.stretches.size
    and every i in 0..spills.size { spills[i].follows(terrain.stretches[i], terrain, assumption) }
}

// Whether the sills of `spill` are `sills`, with the stretch's own cells opened.
spec fn Spill.is_from(self, sills: Grid<Level>, stretch: Stretch) -> Bool {
  identical(@relation, stretch.relation)
    and @river == stretch.cells
    and is_same_size(@sills, sills)
    and every cell: Cell {
      if sills.has(cell) {
        @sills.at(cell) == if stretch.cells.has(cell) { bottomless } else { sills.at(cell) }
      }
    }
}

proof fn spill_follows(
  spill: Spill,
  sills: Grid<Level>,
  stretch: Stretch,
  terrain: Terrain,
  assumption: Assumption,
) {
  require are_sills_of(sills, terrain, assumption) and spill.is_from(sills, stretch)
  claim spill.follows(stretch, terrain, assumption)

  prove every way: Way, cell: Cell, level: Height {
    flood.is_way_in(spill.sills, spill.river, way.cells, cell, level)
      == terrain.is_way_in(stretch.cells, way.cells, cell, level, assumption)
  }
}

// Of all the levels that cover something and have a way in, only the lowest has to be tried.
proof fn spills_tell(
  spills: [Spill],
  terrain: Terrain,
  cell: Cell,
  elevation: Elevation,
  height: Height,
  assumption: Assumption,
) {
  require are_spills_of(spills, terrain, assumption) and terrain.heights.has(cell)
  require every level: Height {
    (height <= level) == terrain.is_within(cell, elevation, level)
  }

  claim every reading: Reading {
    terrain.is_under(cell, elevation, reading, assumption)
      == any spill in spills { spill.tops(cell, height, reading) }
  }
}
