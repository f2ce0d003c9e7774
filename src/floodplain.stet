// Works out the gauge reading at which anything on the grid goes under.
part water_rules, proofs/floodplain

import graph
import ./flood { Level, Way, bottomless, has_way_in, is_exact, touches, unreachable }
import ./frame { Point }
import ./gauge { Onset, Relation, earlier }
import ./grid { Cell, Grid }
import ./outlook { Outlook, always_wet, unknown_height }
import ./units { Height, Reading }

// A stretch of river that has one level at each reading.
pub data Stretch { name: Text, relation: Relation, cells: List<Cell> }

// The crest is none if it's unknown.
pub data Embankment { name: Text, crest: Height?, lines: List<List<Point>>, cells: List<Cell> }

// The cells of a bank around a sluice or a breach, which water crosses at that crest.
pub data Opening { crest: Height?, cells: List<Cell> }

// A section of path that has a height of its own. Some of its cells may be off the grid.
pub data Roadbed { height: Height, cells: List<Cell> }

pub data Terrain {
  heights: Grid<Height?>,
  stretches: List<Stretch>,
  embankments: List<Embankment>,
  openings: List<Opening>,
  roadbeds: List<Roadbed>,
}

// Where a place or a piece of path gets its height.
pub type Elevation = on_ground | surveyed(Height) | unknown

// Returns the positions of the stretches that overlap or touch these cells.
fn adjoining(stretches: [Stretch], cells: [Cell]) -> List<Int> {
  claim every i: Int {
    result.has(i) == (0 <= i < stretches.size and adjoins(cells, stretches[i].cells))
  }

  var near = Set.of(cells)
  for i, cell in cells {
    invariant every there: Cell {
      near.has(there) == (cells.has(there) or any here in cells[..i] { touches(here, there) })
    }

    near.extend(flood.neighbors(cell))
  }

  List.filled_by(stretches.size, i => i).filter(i => stretches[i].cells.any(cell => near.has(cell)))
}

// Returns the cells of every stretch that's joined to the one at `source`, directly or through
// others. `neighbors` lists those that adjoin each.
fn whole_river(stretches: [Stretch], neighbors: [List<Int>], source: Size) -> List<Cell> {
  require source < stretches.size
  proved require are_neighbors_of(neighbors, stretches)
  claim every cell: Cell {
    result.has(cell) == is_same_river(stretches, stretches[source].cells, cell)
  }

  joined = graph.reachable(neighbors[source], i => neighbors[i]).keys()
  prove every i in joined { 0 <= i < stretches.size }
  prove every i in joined {
    every next in neighbors[i] { joined.has(next) }
  }

  proof search_is_exact(joined, stretches, stretches[source].cells)
  joined.flat_map(i => stretches[i].cells)
}

// Where the water of one stretch can go.
type Spill {
  relation: Relation,
  arrival: Grid<Level>,
  sills: ProofOnly<Grid<Level>>,
  river: ProofOnly<List<Cell>>,
}
  claim is_exact(@arrival, @sills, @river)

fn Spill.new(take sills: Grid<Level>, stretch: Stretch, own_river: [Cell]) -> Spill {
  claim result.is_from(old sills, stretch, own_river)

  // Water that runs into another stretch of its river takes that stretch's level. Without this, the
  // level that's furthest upstream would run down the channel and flood every village.
  sills.set_all(own_river, unreachable)
  sills.set_all(stretch.cells, bottomless)
  Spill {
    relation: stretch.relation,
    arrival: flood.arrivals(sills, stretch.cells),
    sills: proof_only(sills),
    river: proof_only(stretch.cells),
  }
}

// Whether the river, at `level`, has a way in to `cell` and covers something there at `height`.
spec fn Spill.covers(self, cell: Cell, height: Height, level: Level) -> Bool {
  height <= level < unreachable and has_way_in(@sills, @river, cell, level)
}

// Returns the lowest level that covers something, or `unreachable`.
fn Spill.level_to_cover(self, cell: Cell, height: Height) -> Level {
  require @arrival.has(cell)
  claim every level: Level {
    @covers(cell, height, level) == (result <= level < unreachable)
  }

  max(@arrival.at(cell), Level(height))
}

spec fn Spill.is_dry_before(self, onset: Onset, cell: Cell, height: Height) -> Bool {
  every level: Level, mm: Int {
    if @covers(cell, height, level) and @relation.reaches(mm, level) { 10 * onset.rank() <= mm }
  }
}

spec fn Spill.tops(self, cell: Cell, height: Height, reading: Reading) -> Bool {
  @arrival.has(cell) and @relation.tops(max(@arrival.at(cell), height), reading)
}

// Each stretch is followed by itself, since the one that's first to reach a cell may not be the
// first to top the ridge behind it.
fn first_onset(spills: [Spill], cell: Cell, height: Height) -> Onset {
  require every spill in spills { spill.arrival.has(cell) }

  // Nothing is covered at a reading below the result.
  claim every spill in spills { spill.is_dry_before(result, cell, height) }

  // Nothing floods unless some stretch has a way in, and the result is when that stretch does.
  claim result is :beyond or any spill in spills {
    level = spill.level_to_cover(cell, height)
    spill.covers(cell, height, level) and result == spill.relation.onset(level)
  }

  claim result is not :unknown
  claim every reading: Reading {
    (result.rank() <= reading) == any spill in spills { spill.tops(cell, height, reading) }
  }

  var first = Onset.beyond
  for spill in spills {
    onset = spill.relation.onset(spill.level_to_cover(cell, height))
    prove spill.is_dry_before(onset, cell, height)  // This makes the proof much quicker.
    first = earlier(first, onset)
  }

  first
}

// What to take for a height that's unknown.
type Assumption = worst | best

fn sill_of(height: Height?, assumption: Assumption) -> Level {
  if height is some(known) { return Level(known) }
  match assumption {
    :worst => bottomless
    :best => unreachable
  }
}

// A path can only lower a cell's sill, as a cutting does. A raised one holds nothing back.
fn ground_sills(terrain: Terrain, assumption: Assumption) -> Grid<Level> {
  claim are_ground_sills(result, terrain.heights, terrain.roadbeds, assumption)

  var sills = terrain.heights.map(height => sill_of(height, assumption))
  for bed in terrain.roadbeds { lower_sills(edit sills, bed.cells, Level(bed.height)) }
  sills
}

fn lower_sills(edit sills: Grid<Level>, cells: [Cell], level: Level) {
  claim is_lowered(sills, old sills, cells, level)

  for cell in cells {
    if sills.has(cell) { sills.set(cell, min(sills.at(cell), level)) }
  }
}

// Where embankments share a cell the lowest counts, so that a short low section isn't sealed by its
// neighbors.
fn crest_sills(embankments: [Embankment], assumption: Assumption) -> Map<Cell, Level> {
  claim every cell: Cell {
    is_lowest_crest(result.get(cell), cell, embankments, assumption)
  }

  var crests = Map<Cell, Level>()
  for embankment in embankments {
    sill = sill_of(embankment.crest, assumption)
    spec before = crests
    for i, cell in embankment.cells {
      invariant every each: Cell {
        if embankment.cells[..i].has(each) {
          crests.get(each) == min(sill, before.get(each) else unreachable)
        } else {
          crests.get(each) == before.get(each)
        }
      }

      crests[cell] = min(sill, crests.get(cell) else sill)
    }
  }

  crests
}

fn Terrain.river_cells(self) -> List<Cell> {
  claim every cell: Cell { result.has(cell) == @is_river(cell) }

  @stretches.flat_map(stretch => stretch.cells)
}

// Returns the level at which water runs across each cell.
fn sills_of(terrain: Terrain, assumption: Assumption) -> Grid<Level> {
  claim are_sills_of(result, terrain, assumption)

  // A crest replaces the ground, even if it's lower, as at a breach. It replaces a path too, since
  // roads ramp over banks.
  var sills = ground_sills(terrain, assumption)
  crests = crest_sills(terrain.embankments, assumption)
  spec ground = sills
  for cell, sill in crests {
    invariant every each: Cell {
      if sills.has(each) {
        sills.at(each)
          == if _rest.has(each) { ground.at(each) } else { crests.get(each) else ground.at(each) }
      }
    }

    sills.set(cell, sill)
  }

  spec closed = sills
  for i, opening in terrain.openings {
    invariant is_same_size(sills, closed) and every cell: Cell, level: Height {
      if sills.has(cell) {
        (sills.at(cell) <= level)
          == (closed.at(cell) <= level or is_opened(terrain.openings[..i], cell, level, assumption))
      }
    }

    lower_sills(edit sills, opening.cells, sill_of(opening.crest, assumption))
  }

  // Water crosses any river but its own, whatever the ground or crest there.
  sills.set_all(terrain.river_cells(), bottomless)
  sills
}

fn spills_over(sills: Grid<Level>, terrain: Terrain) -> List<Spill> {
  claim every assumption: Assumption {
    if are_sills_of(sills, terrain, assumption) { are_spills_of(result, terrain, assumption) }
  }

  stretches = terrain.stretches
  neighbors = stretches.map(stretch => adjoining(stretches, stretch.cells))
  List.filled_by(stretches.size, i => {
    own_river = whole_river(stretches, neighbors, i)
    spill = Spill(sills, stretches[i], own_river)
    prove every assumption: Assumption {
      if are_sills_of(sills, terrain, assumption) {
        spill.follows(stretches[i], terrain, assumption)
      }
    } by {
      spill_follows(spill, sills, stretches[i], own_river, terrain, assumption)
    }

    spill
  })
}

// A breach may be newer than the grid. A path across it is no higher than its crest, and is of
// unknown height if the crest is.
fn heights_below_crests(terrain: Terrain) -> Grid<Height?> {
  claim are_heights_of(result, terrain.heights, terrain.embankments)

  var heights = terrain.heights
  for embankment in terrain.embankments {
    spec before = heights
    for i, cell in embankment.cells {
      invariant every each: Cell {
        if heights.has(each) {
          heights.at(each)
            == if embankment.cells[..i].has(each) {
              lower(before.at(each), embankment.crest)
            } else {
              before.at(each)
            }
        }
      }

      heights.set(cell, lower(heights.at(cell), embankment.crest))
    }
  }

  heights
}

fn lower(a: Height?, b: Height?) -> Height? { min(try a, try b) }

// The terrain, with the ways in that each stretch of river has. It knows of no times or forecasts.
pub type Floodplain {
  heights: Grid<Height?>,
  is_river: Grid<Bool>,
  worst_case: List<Spill>,
  best_case: List<Spill>?,  // This is none if nothing that's unknown could matter.
  pub readonly terrain: ProofOnly<Terrain>,
}
  claim are_heights_of(@heights, @terrain.heights, @terrain.embankments)
    and marks_rivers(@is_river, @terrain)
  claim are_spills_of(@worst_case, @terrain, :worst)
  claim are_spills_of(@best_case else @worst_case, @terrain, :best)

pub fn Floodplain.new(terrain: Terrain) -> Floodplain {
  claim identical(result.terrain, terrain)

  var is_river = Grid.filled(terrain.heights.width, terrain.heights.height(), false)
  is_river.set_all(terrain.river_cells(), true)

  lowest = sills_of(terrain, :worst)
  highest = sills_of(terrain, :best)
  worst_case = spills_over(lowest, terrain)
  best_case: List<Spill>? = if highest == lowest { none } else { spills_over(highest, terrain) }
  Floodplain {
    heights: heights_below_crests(terrain),
    is_river,
    worst_case,
    best_case,
    terrain: proof_only(terrain),
  }
}

pub fn Floodplain.is_river_at(self, cell: Cell) -> Bool {
  @is_river.has(cell) and @is_river.at(cell)
}

// In the river, the grid says nothing of how high a bridge or a landing is.
fn Floodplain.height_of(self, cell: Cell, elevation: Elevation) -> Height? {
  claim (result is not none) == @terrain.knows(cell, elevation)
  claim every level: Height {
    (result is some(height) and height <= level) == @terrain.is_within(cell, elevation, level)
  }

  if not @heights.has(cell) { return none }
  match elevation {
    :on_ground => if @is_river_at(cell) { none } else { @heights.at(cell) }
    :surveyed(height) => height
    :unknown => none
  }
}

// The outlook for a place, or for the piece of a path that's in one cell.
pub fn Floodplain.outlook(self, cell: Cell, elevation: Elevation) -> Outlook {
  claim @terrain.foretells(cell, elevation, result)

  height = @height_of(cell, elevation) else return unknown_height
  proof spills_tell(@worst_case, @terrain, cell, elevation, height, :worst)
  proof spills_tell(@best_case else @worst_case, @terrain, cell, elevation, height, :best)
  earliest = first_onset(@worst_case, cell, height)
  spills = @best_case else return Outlook { earliest, latest: earliest }
  Outlook { earliest, latest: first_onset(spills, cell, height) }
}

// The outlook for the cell itself.
pub fn Floodplain.ground_outlook(self, cell: Cell) -> Outlook {
  claim if @terrain.is_river(cell) {
    result == always_wet
  } else {
    @terrain.foretells(cell, :on_ground, result)
  }

  if @is_river_at(cell) { always_wet } else { @outlook(cell, :on_ground) }
}
