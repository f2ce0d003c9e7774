// Works out the gauge reading at which anything on the grid goes under.
import ./flood { Level, bottomless, has_way_in, is_exact, unreachable }
import ./frame { Point }
import ./gauge { Onset, Relation, earlier }
import ./grid { Cell, Grid }
import ./outlook { Outlook, always_wet, unknown_height }
import ./units { Height }

// A stretch of river that has one level at each reading.
pub data Stretch { name: Text, relation: Relation, cells: List<Cell> }

// The crest is none if it's unknown.
pub data Embankment { name: Text, crest: Height?, lines: List<List<Point>>, cells: List<Cell> }

pub data Terrain { heights: Grid<Height?>, stretches: List<Stretch>, embankments: List<Embankment> }

// Where a place or a piece of path gets its height.
pub type Elevation = on_ground | surveyed(Height) | unknown

// Where the water of one stretch can go.
type Spill {
  relation: Relation,
  arrival: Grid<Level>,
  sills: ProofOnly<Grid<Level>>,
  river: ProofOnly<List<Cell>>,
}
  claim is_exact(@arrival, @sills, @river)

fn Spill.new(take sills: Grid<Level>, stretch: Stretch) -> Spill {
  for cell in stretch.cells { sills.set(cell, bottomless) }
  Spill {
    relation: stretch.relation,
    arrival: flood.arrivals(sills, stretch.cells),
    sills: proof_only(sills),
    river: proof_only(stretch.cells),
  }
}

// Whether the river, at `level`, has a way in to `cell` and covers something there at `height`.
spec fn Spill.covers(self, cell: Cell, height: Height, level: Level) -> Bool {
  height <= level < unreachable and has_way_in(@sills, @river, cell, level)
}

// Returns the lowest level that covers something, or `unreachable`.
fn Spill.level_to_cover(self, cell: Cell, height: Height) -> Level {
  require @arrival.has(cell)
  claim every level: Level {
    @covers(cell, height, level) == (result <= level < unreachable)
  }

  max(@arrival.at(cell), Level(height))
}

// Each stretch is followed by itself, since the one that's first to reach a cell may not be the
// first to top the ridge behind it.
fn first_onset(spills: [Spill], cell: Cell, height: Height) -> Onset {
  require every spill in spills { spill.arrival.has(cell) }

  // Nothing is covered at a reading below the result.
  claim every spill in spills {
    every level: Level, mm: Int {
      if spill.covers(cell, height, level) and spill.relation.reaches(mm, level) {
        10 * result.rank() <= mm
      }
    }
  }

  // Nothing floods unless some stretch has a way in, and the result is when that stretch does.
  claim result is :beyond or any spill in spills {
    level = spill.level_to_cover(cell, height)
    spill.covers(cell, height, level) and result == spill.relation.onset(level)
  }

  var first = Onset.beyond
  for spill in spills {
    first = earlier(first, spill.relation.onset(spill.level_to_cover(cell, height)))
  }

  first
}

// What to take for a height that's unknown.
type Assumption = worst | best

fn ground_sill(height: Height?, assumption: Assumption) -> Level {
  if height is some(known) { return Level(known) }
  match assumption {
    :worst => bottomless
    :best => unreachable
  }
}

// At worst, an embankment of unknown height holds back no more than the ground under it.
fn crest_sill(crest: Height?, ground: Height?, assumption: Assumption) -> Level {
  if crest is some(known) { return Level(known) }
  match assumption {
    :worst => ground_sill(ground, :worst)
    :best => unreachable
  }
}

// Returns the level at which water runs across each cell.
fn sills_of(terrain: Terrain, assumption: Assumption) -> Grid<Level> {
  heights = terrain.heights
  var sills = Grid.filled(heights.width, heights.height(), unreachable)
  for row, values in heights.rows {
    for column, height in values {
      sills.set(Cell { column, row }, ground_sill(height, assumption))
    }
  }

  // A crest replaces the ground, even if it's lower, as at a breach. Where embankments share a cell
  // the lowest counts, so that a short low section isn't sealed by its neighbors.
  var crests = Map<Cell, Level>()
  for embankment in terrain.embankments {
    for cell in embankment.cells {
      sill = crest_sill(embankment.crest, heights.at(cell), assumption)
      crests[cell] = min(sill, crests.get(cell) else sill)
    }
  }

  for cell, sill in crests { sills.set(cell, sill) }

  // Water that runs into another stretch takes that stretch's level. Without this, the level that's
  // furthest upstream would run down the channel and flood every village.
  for stretch in terrain.stretches {
    for cell in stretch.cells { sills.set(cell, unreachable) }
  }

  sills
}

// A breach may be newer than the grid. A path across it is no higher than its crest.
fn heights_below_crests(terrain: Terrain) -> Grid<Height?> {
  var heights = terrain.heights
  for embankment in terrain.embankments {
    crest = embankment.crest else continue
    for cell in embankment.cells {
      if heights.at(cell) is some(ground) and crest < ground { heights.set(cell, crest) }
    }
  }

  heights
}

pub type Forecast {
  heights: Grid<Height?>,
  is_river: Grid<Bool>,
  worst_case: List<Spill>,
  best_case: List<Spill>?,  // This is none if nothing that's unknown could matter.
}

pub fn Forecast.new(terrain: Terrain) -> Forecast {
  var is_river = Grid.filled(terrain.heights.width, terrain.heights.height(), false)
  for stretch in terrain.stretches {
    for cell in stretch.cells { is_river.set(cell, true) }
  }

  lowest = sills_of(terrain, :worst)
  highest = sills_of(terrain, :best)
  worst_case = terrain.stretches.map(stretch => Spill(lowest, stretch))
  best_case: List<Spill>? = if highest == lowest {
    none
  } else {
    terrain.stretches.map(stretch => Spill(highest, stretch))
  }

  Forecast { heights: heights_below_crests(terrain), is_river, worst_case, best_case }
}

pub fn Forecast.is_river_at(self, cell: Cell) -> Bool { @is_river.has(cell) and @is_river.at(cell) }

// In the river, the grid says nothing of how high a bridge or a landing is.
fn Forecast.height_of(self, cell: Cell, elevation: Elevation) -> Height? {
  if not @heights.has(cell) { return none }
  match elevation {
    :on_ground => if @is_river_at(cell) { none } else { @heights.at(cell) }
    :surveyed(height) => height
    :unknown => none
  }
}

// The outlook for a place, or for the piece of a path that's in one cell.
pub fn Forecast.outlook(self, cell: Cell, elevation: Elevation) -> Outlook {
  claim if elevation is :unknown or not @heights.has(cell) { result == unknown_height }
  claim if elevation is :on_ground and @heights.has(cell) and @heights.at(cell) is none {
    result == unknown_height
  }

  height = @height_of(cell, elevation) else return unknown_height
  earliest = first_onset(@worst_case, cell, height)
  spills = @best_case else return Outlook { earliest, latest: earliest }
  Outlook { earliest, latest: first_onset(spills, cell, height) }
}

// The outlook for the cell itself.
pub fn Forecast.ground_outlook(self, cell: Cell) -> Outlook {
  if @is_river_at(cell) { always_wet } else { @outlook(cell, :on_ground) }
}
