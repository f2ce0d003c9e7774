// The rules in NOTES.md for where water goes, as claims state them. None of this runs, and it must
// share no helper with the code that it judges.
part of floodplain

pub spec fn Terrain.is_river(self, cell: Cell) -> Bool {
  any stretch in @stretches { stretch.cells.has(cell) }
}

// Whether water at `level` runs over something of this height. At worst, what's unknown is open.
spec fn runs_over(height: Height?, level: Height, assumption: Assumption) -> Bool {
  if height is some(known) { known <= level } else { assumption is :worst }
}

// Whether two stretches' cells overlap or touch.
spec fn adjoins(a: [Cell], b: [Cell]) -> Bool {
  any here in a {
    any there in b { touches(here, there) }
  }
}

spec data Chain { links: List<Int> }

// Whether `links` lead from the cells of `source` to the stretch at `to`, each touching the last.
spec fn is_chain(stretches: [Stretch], source: [Cell], links: [Int], to: Int) -> Bool {
  links.size > 0
    and every i in 0..links.size { 0 <= links[i] < stretches.size }
    and adjoins(source, stretches[links[0]].cells)
    and links[links.size - 1] == to
    and every i in 1..links.size {
      adjoins(stretches[links[i - 1]].cells, stretches[links[i]].cells)
    }
}

spec fn is_joined(stretches: [Stretch], source: [Cell], to: Int) -> Bool {
  any chain: Chain { is_chain(stretches, source, chain.links, to) }
}

// Whether a cell is in the same river as the stretch whose cells are `source`.
spec fn is_same_river(stretches: [Stretch], source: [Cell], cell: Cell) -> Bool {
  opaque

  any i in 0..stretches.size {
    stretches[i].cells.has(cell) and is_joined(stretches, source, i)
  }
}

spec fn is_opened(openings: [Opening], cell: Cell, level: Height, assumption: Assumption) -> Bool {
  any opening in openings {
    opening.cells.has(cell) and runs_over(opening.crest, level, assumption)
  }
}

// Whether water at `level` runs across a cell that's outside its own river.
spec fn Terrain.lets_across(self, cell: Cell, level: Height, assumption: Assumption) -> Bool {
  if not @heights.has(cell) { return false }
  if @is_river(cell) or is_opened(@openings, cell, level, assumption) { return true }
  if every bank in @embankments { not bank.cells.has(cell) } {
    return runs_over(@heights.at(cell), level, assumption)
      or any bed in @roadbeds { bed.cells.has(cell) and bed.height <= level }
  }

  any bank in @embankments {
    bank.cells.has(cell) and runs_over(bank.crest, level, assumption)
  }
}

// Whether water from the cells of `source` runs across a cell. Its river's other stretches stop it.
spec fn Terrain.carries(
  self,
  source: [Cell],
  cell: Cell,
  level: Height,
  assumption: Assumption,
) -> Bool {
  source.has(cell)
    or (not is_same_river(@stretches, source, cell) and @lets_across(cell, level, assumption))
}

// Whether water at `level` can run along `way`, from the cells of `river` to the edge of `to`.
spec fn Terrain.is_way_in(
  self,
  river: [Cell],
  way: [Cell],
  to: Cell,
  level: Height,
  assumption: Assumption,
) -> Bool {
  way.size > 0
    and river.has(way[0])
    and way[way.size - 1] == to
    and every i in 0..way.size { @heights.has(way[i]) }
    and every i in 1..way.size {
      touches(way[i - 1], way[i]) and @carries(river, way[i - 1], level, assumption)
    }
}

spec fn Terrain.has_way_in(
  self,
  river: [Cell],
  to: Cell,
  level: Height,
  assumption: Assumption,
) -> Bool {
  any way: Way { @is_way_in(river, way.cells, to, level, assumption) }
}

// A crest may be below the ground, so the ground isn't known where a crest isn't.
spec fn knows_ground(ground: Height?, banks: [Embankment], cell: Cell) -> Bool {
  ground is not none and every bank in banks {
    if bank.cells.has(cell) { bank.crest is not none }
  }
}

// Whether the survey gives a height for something in this cell.
pub spec fn Terrain.knows(self, cell: Cell, elevation: Elevation) -> Bool {
  @heights.has(cell) and match elevation {
    :on_ground => knows_ground(@heights.at(cell), @embankments, cell) and not @is_river(cell)
    :surveyed(_) => true
    :unknown => false
  }
}

// Whether the ground, or a crest that cuts into it, is known to be at `level` or below.
spec fn ground_is_within(ground: Height?, banks: [Embankment], cell: Cell, level: Height) -> Bool {
  ground is some(height)
    and (height <= level or any bank in banks {
      bank.cells.has(cell) and bank.crest is some(crest) and crest <= level
    })
}

// Whether something in this cell is known to be at `level` or below.
spec fn Terrain.is_within(self, cell: Cell, elevation: Elevation, level: Height) -> Bool {
  if not @knows(cell, elevation) { return false }
  if elevation is :surveyed(height) { return height <= level }
  ground_is_within(@heights.at(cell), @embankments, cell, level)
}

// Whether a stretch, at this reading, is high enough to cover something and has a way in to it.
spec fn Terrain.covers(
  self,
  stretch: Stretch,
  cell: Cell,
  elevation: Elevation,
  reading: Reading,
  assumption: Assumption,
) -> Bool {
  any level: Height {
    stretch.relation.tops(level, reading)
      and @is_within(cell, elevation, level)
      and @has_way_in(stretch.cells, cell, level, assumption)
  }
}

spec fn Terrain.is_under(
  self,
  cell: Cell,
  elevation: Elevation,
  reading: Reading,
  assumption: Assumption,
) -> Bool {
  any stretch in @stretches { @covers(stretch, cell, elevation, reading, assumption) }
}

// Whether its height is known, and it's dry even if water runs freely over whatever isn't.
pub spec fn Terrain.is_dry(self, cell: Cell, elevation: Elevation, reading: Reading) -> Bool {
  opaque

  @knows(cell, elevation) and not @is_under(cell, elevation, reading, :worst)
}

// Whether it's under even if water is stopped wherever a height is unknown.
pub spec fn Terrain.is_wet(self, cell: Cell, elevation: Elevation, reading: Reading) -> Bool {
  opaque

  @is_under(cell, elevation, reading, :best)
}

// Whether `outlook` is the right one for something in this cell.
pub spec fn Terrain.foretells(self, cell: Cell, elevation: Elevation, outlook: Outlook) -> Bool {
  (outlook.earliest is :unknown) == (not @knows(cell, elevation)) and every reading: Reading {
    (reading < outlook.earliest.rank()) == @is_dry(cell, elevation, reading)
      and (outlook.latest.rank() <= reading) == @is_wet(cell, elevation, reading)
  }
}

// Whether `more` is `terrain` with one more stretch, at position `at`, which touches no other.
pub spec fn adds_lone_stretch(terrain: Terrain, more: Terrain, at: Size) -> Bool {
  identical(more, Terrain { ..terrain, stretches: more.stretches })
    and at < more.stretches.size
    and identical(terrain.stretches[..], more.stretches[..at] + more.stretches[at + 1..])
    and every other in terrain.stretches { not adjoins(other.cells, more.stretches[at].cells) }
}

// Whether nothing counts as dry in `more` at a reading at which it doesn't in `terrain`.
pub spec fn floods_no_later(more: Terrain, terrain: Terrain) -> Bool {
  every cell: Cell, elevation: Elevation, reading: Reading {
    if more.is_dry(cell, elevation, reading) { terrain.is_dry(cell, elevation, reading) }
  }
}

pub proof fn lone_stretch_delays_nothing(terrain: Terrain, more: Terrain, at: Size) {
  require adds_lone_stretch(terrain, more, at)
  claim floods_no_later(more, terrain)

  prove every i in 0..terrain.stretches.size {
    carries_as_much(more, terrain, terrain.stretches[i])
  } by {
    lone_stretch_joins_no_river(terrain.stretches, more.stretches, at, terrain.stretches[i].cells)
  }

  // So every way in that there was is still open.
  more_ways_delay_nothing(terrain, more)
}

// Whether `more` is `terrain` with any further sections of path.
pub spec fn adds_roadbeds(terrain: Terrain, more: Terrain) -> Bool {
  identical(more, Terrain { ..terrain, roadbeds: more.roadbeds })
    and every bed in terrain.roadbeds { more.roadbeds.has(bed) }
}

pub proof fn paths_delay_nothing(terrain: Terrain, more: Terrain) {
  require adds_roadbeds(terrain, more)
  claim floods_no_later(more, terrain)

  more_ways_delay_nothing(terrain, more)
}

pub proof fn openings_delay_nothing(terrain: Terrain, more: Terrain) {
  require terrain.openings.is_empty()
    and identical(more, Terrain { ..terrain, openings: more.openings })
  claim floods_no_later(more, terrain)

  more_ways_delay_nothing(terrain, more)
}
