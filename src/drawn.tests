// Draws a random survey and writes its files. Each shape is built from its cells, so the tests
// know what it covers without the program's help.
import random { Rng }
import ./frame { Point }
import ./grid { Cell }

// A height in tenths of a millimeter, which is finer than the program keeps.
pub type Fine = Int

// A line through a row of cells that share sides. Its corners are measured in cells.
pub data Trail { cells: List<Cell>, corners: List<Point> }

pub data Shape { wkt: Text, cells: List<Cell> }
pub data River { name: Text, levels: List<Fine>, shapes: List<Shape> }
pub data Bank { crest: Fine?, trail: Trail }

pub type Floor = ground | measured(Fine) | unknown
pub data Lane { path: Text, floor: Floor, trails: List<Trail> }
pub data Home { name: Text, cell: Cell, point: Point }

pub data Site {
  village: Text,
  name: Text,
  cell: Cell,
  point: Point,
  floor: Floor,
  is_shelter: Bool,
}

pub data Drawn {
  width: Int,
  height: Int,
  cell_size: Int,
  readings: List<Int>,  // in centimeters
  ground: Map<Cell, Fine> = Map(),
  rivers: List<River> = [],
  banks: List<Bank> = [],
  lanes: List<Lane> = [],
  homes: List<Home> = [],
  sites: List<Site> = [],
}

pub fn Drawn.has(self, cell: Cell) -> Bool { 0 <= cell.column < @width and 0 <= cell.row < @height }

pub fn Drawn.cells(self) -> List<Cell> {
  List.filled_by(@width * @height, i => Cell { column: i % @width, row: i / @width })
}

pub fn Drawn.trails(self) -> List<Trail> { @lanes.flat_map(lane => lane.trails) }

pub fn Drawn.lowest(self) -> Int { @readings[0] }
pub fn Drawn.highest(self) -> Int { @readings[@readings.size - 1] }

fn pick<T: Copy>(edit rng: Rng, choices: [T]) -> T { rng.choice(choices) else panic("it has some") }

pub fn small_survey(edit rng: Rng) -> Drawn {
  (width, height) = (1 + rng.below(12), 1 + rng.below(9))
  cell_size = pick(edit rng, [3, 10, 25, 100, 300])
  survey_of(edit rng, width, height, cell_size)
}

// Its villages and shelters are anywhere, and its cells are small, so many of them get a join.
pub fn scattered_survey(edit rng: Rng) -> Drawn {
  (width, height) = (4 + rng.below(9), 4 + rng.below(6))
  cell_size = pick(edit rng, [2, 4, 8, 10])
  var drawn = survey_of(edit rng, width, height, cell_size)
  for i in 0..drawn.homes.size {
    cell = drawn.some_cell(edit rng)
    drawn.homes[i] = Home { ..drawn.homes[i], cell, point: point_in(edit rng, cell) }
  }

  for i in 0..drawn.sites.size {
    cell = drawn.some_cell(edit rng)
    drawn.sites[i] = Site { ..drawn.sites[i], cell, point: point_in(edit rng, cell) }
  }

  drawn
}

pub fn survey_of(edit rng: Rng, width: Int, height: Int, cell_size: Int) -> Drawn {
  var readings: List<Int> = [pick(edit rng, [-15, 0, 1950])]
  for i in 0..=rng.below(4) { readings.push(readings[i] + 1 + rng.below(12)) }

  var drawn = Drawn { width, height, cell_size, readings }
  datum = pick(edit rng, [-1000, 0, 190_000])
  for i in 0..=rng.below(3) { drawn.add_river(edit rng, "River {i}", datum) }

  // Unknown ground only makes a difference where there's high ground around it.
  (share_unknown, share_high) =
    pick(edit rng, [(0.0, 0.0), (0.0, 0.3), (0.05, 0.1), (0.1, 0.5), (0.2, 0.6), (0.3, 0.3)])
  for cell in drawn.cells() {
    if not rng.chance(share_unknown) {
      drawn.ground[cell] = drawn.some_height(edit rng, share_high)
    }
  }

  for _ in 0..rng.below(5) { drawn.add_bank(edit rng) }
  for i in 0..=rng.below(2) {
    cell = drawn.some_cell(edit rng)
    drawn.homes.push(Home { name: "Village {i}", cell, point: point_in(edit rng, cell) })
  }

  for _ in 0..rng.below(10) { drawn.add_lane(edit rng) }
  for i in 0..rng.below(10) { drawn.add_site(edit rng, "Place {i}") }
  drawn
}

// The river may stand still, creep or leap between two readings.
fn Drawn.add_river(edit self, edit rng: Rng, name: Str, datum: Fine) {
  var levels: List<Fine> = [datum + rng.below(300)]
  for i in 1..@readings.size {
    most = pick(edit rng, [0, 10, 100, 100, 200]) * (@readings[i] - @readings[i - 1])
    levels.push(levels[i - 1] + rng.below(most + 1))
  }

  var shapes = List<Shape>()
  for _ in 0..=rng.below(2) { shapes.push(@some_shape(edit rng)) }
  @rivers.push(River { name, levels, shapes })
}

// Adds a stretch that touches no other, unless it finds no room for one.
pub fn Drawn.with_lone_river(take self, edit rng: Rng) -> Drawn {
  taken = @rivers.flat_map(river => river.shapes.flat_map(shape => shape.cells))
  for _ in 0..20 {
    @add_river(edit rng, "Canal", @rivers[0].levels[0] - 300)
    is_lone = @rivers[@rivers.size - 1].shapes.flat_map(shape => shape.cells).all(a => {
      taken.all(b => (a.column - b.column).abs() > 1 or (a.row - b.row).abs() > 1)
    })

    if is_lone { break }
    _ = @rivers.pop()
  }

  self
}

fn Drawn.some_shape(self, edit rng: Rng) -> Shape {
  first = @some_cell(edit rng)
  a = point_in(edit rng, first)
  match rng.below(3) {
    0 => Shape { wkt: "POINT {@coordinates([a])}", cells: [first] }
    1 => {
      trail = @trail_from(edit rng, first, 1)
      Shape { wkt: @lines([trail]), cells: trail.cells }
    }
    else => {
      last = Cell { column: first.column + rng.below(3), row: first.row + rng.below(3) }
      b = point_in(edit rng, last)
      ring = [a, Point { x: b.x, y: a.y }, b, Point { x: a.x, y: b.y }, a]
      Shape {
        wkt: "POLYGON ({@coordinates(ring)})",
        cells: @cells().filter(cell => {
          first.column <= cell.column <= last.column and first.row <= cell.row <= last.row
        }),
      }
    }
  }
}

// Half of the embankments start on another one, so that cells have several crests. A few start
// off the grid.
fn Drawn.add_bank(edit self, edit rng: Rng) {
  banked = @banks.flat_map(bank => bank.trail.cells)
  first = if banked.size > 0 and rng.chance(0.5) {
    pick(edit rng, banked)
  } else if rng.chance(0.1) {
    Cell { column: -1, row: rng.below(@height) }
  } else {
    @some_cell(edit rng)
  }

  crest: Fine? = if rng.chance(0.25) { none } else { @some_height(edit rng) }
  @banks.push(Bank { crest, trail: @trail_from(edit rng, first, 4) })
}

// A few names are shared among the rows, so that a path has sections of different heights.
fn Drawn.add_lane(edit self, edit rng: Rng) {
  var trails = List<Trail>()
  for _ in 0..pick(edit rng, [1, 1, 1, 2]) {
    first = @busy_cell(edit rng)
    trails.push(
      if rng.chance(0.15) {
        Trail { cells: [first], corners: [point_in(edit rng, first), point_in(edit rng, first)] }
      } else {
        @trail_from(edit rng, first, 3)
      }
    )
  }

  @lanes.push(Lane { path: "Path {rng.below(5)}", floor: @some_floor(edit rng), trails })
}

fn Drawn.add_site(edit self, edit rng: Rng, name: Str) {
  cell = @busy_cell(edit rng)
  @sites.push(Site {
    village: pick(edit rng, @homes).name,
    name,
    cell,
    point: point_in(edit rng, cell),
    floor: @some_floor(edit rng),
    is_shelter: rng.chance(0.6),
  })
}

fn Drawn.some_cell(self, edit rng: Rng) -> Cell {
  Cell { column: rng.below(@width), row: rng.below(@height) }
}

// This is usually a village's cell or a path's, so that many routes exist.
fn Drawn.busy_cell(self, edit rng: Rng) -> Cell {
  walked = @lanes.flat_map(lane => lane.trails.flat_map(trail => trail.cells))
  if rng.chance(0.15) { return @some_cell(edit rng) }
  if walked.is_empty() or rng.chance(0.2) { return pick(edit rng, @homes).cell }
  pick(edit rng, walked)
}

// Unless it's above every river, this is near one's range, and often ties with a row of the table.
fn Drawn.some_height(self, edit rng: Rng, share_high: F64 = 0.0) -> Fine {
  if rng.chance(share_high) {
    return 50 + (@rivers.flat_map(river => river.levels).max() else panic("there's a river"))
  }

  levels = pick(edit rng, @rivers).levels
  if rng.chance(0.15) {
    return pick(edit rng, levels) + pick(edit rng, [-10, 0, 0, 10])
  }

  range = levels[levels.size - 1] - levels[0] + 20
  levels[0] - range / 10 + rng.below(range * 13 / 10)
}

fn Drawn.some_floor(self, edit rng: Rng) -> Floor {
  if rng.chance(0.06) { return :unknown }
  if rng.chance(0.35) { :ground } else { :measured(@some_height(edit rng, 0.4)) }
}

// Returns the survey as it might turn out to be, once every unknown height has been measured.
pub fn Drawn.completed(take self, edit rng: Rng) -> Drawn {
  for cell in @cells() {
    if not @ground.has(cell) { @ground[cell] = @some_height(edit rng) }
  }

  for i in 0..@banks.size {
    if @banks[i].crest is none { @banks[i].crest = @some_height(edit rng) }
  }

  self
}

fn point_in(edit rng: Rng, cell: Cell) -> Point {
  Point {
    x: F64(cell.column) + F64(1 + rng.below(7)) / 8.0,
    y: F64(cell.row) + F64(1 + rng.below(7)) / 8.0,
  }
}

// Each leg keeps to one row or one column, and now and then ends a cell off the grid.
fn Drawn.trail_from(self, edit rng: Rng, first: Cell, max_legs: Int) -> Trail {
  var trail = Trail { cells: [first], corners: [point_in(edit rng, first)] }, cell = first
  for _ in 0..=rng.below(max_legs) {
    (across, down) = pick(edit rng, [(1, 0), (-1, 0), (0, 1), (0, -1)])
    may_leave = rng.chance(0.08)
    for _ in 0..=rng.below(max(@width, @height)) {
      next = Cell { column: cell.column + across, row: cell.row + down }
      if not @has(next) and not (may_leave and @has(cell)) { break }
      cell = next
      trail.cells.push(cell)
    }

    trail.corners.push(point_in(edit rng, cell))
  }

  trail
}

// The southwest corner of every grid.
pub const west = 468_000
pub const south = -700

fn Drawn.position(self, point: Point, separator: Str) -> Text {
  x = F64(west) + point.x * F64(@cell_size)
  y = F64(south) + (F64(@height) - point.y) * F64(@cell_size)
  "{x}{separator}{y}"
}

fn Drawn.coordinates(self, points: [Point]) -> Text {
  "({points.map(point => @position(point, " ")).join(", ")})"
}

fn Drawn.lines(self, trails: [Trail]) -> Text {
  if trails is [trail] { return "LINESTRING {@coordinates(trail.corners)}" }
  "MULTILINESTRING ({trails.map(trail => @coordinates(trail.corners)).join(", ")})"
}

// Writes a whole number of hundredths, say, as a decimal.
pub fn decimal(units: Int, places: Int) -> Text {
  one = Int(10).pow(places)
  "{if units < 0 { "-" } else { "" }}{units.abs() / one}.{(units.abs() % one).zero_pad(places)}"
}

fn fine_text(height: Fine?, if_unknown: Str) -> Text { decimal(height else return if_unknown, 4) }

fn Floor.text(self) -> Text {
  match self {
    :ground => ""
    :measured(height) => decimal(height, 4)
    :unknown => "unknown"
  }
}

pub fn Drawn.files(self) -> Map<Text, Text> {
  header =
    "ncols {@width}\nnrows {@height}\nxllcorner {west}\nyllcorner {south}\ncellsize {@cell_size}"
  heights = @cells().map(cell => fine_text(@ground.get(cell), "-9999"))
  rivers = @rivers.flat_map(river => river.shapes.map(shape => "{river.name},\"{shape.wkt}\""))
  levels = List.filled_by(@readings.size, i => {
    "{decimal(@readings[i], 2)},{@rivers.map(river => decimal(river.levels[i], 4)).join(",")}"
  })

  banks = @banks.map(bank => "Bund,{fine_text(bank.crest, "")},\"{@lines([bank.trail])}\"")
  homes = @homes.map(home => "{home.name},{@position(home.point, ",")}")
  sites = @sites.map(site => {
    shelter = if site.is_shelter { "yes" } else { "no" }
    "{site.village},{site.name},{@position(site.point, ",")},{site.floor.text()},{shelter}"
  })

  lanes = @lanes.map(lane => "{lane.path},{lane.floor.text()},\"{@lines(lane.trails)}\"")
  Map.of_pairs([
    file("ground.asc", header, heights.chunks(@width).map(row => row.join(" "))),
    file("rivers.csv", "name,wkt", rivers),
    file("gauge.csv", "reading,{@rivers.map(river => river.name).join(",")}", levels),
    file("embankments.csv", "name,crest,wkt", banks),
    file("villages.csv", "name,x,y", homes),
    file("landmarks.csv", "village,name,x,y,height,shelter", sites),
    file("paths.csv", "name,height,wkt", lanes),
  ])
}

fn file(name: Str, heading: Str, rows: [Text]) -> (Text, Text) {
  (name, "{heading}\n{rows.join("\n")}\n")
}
