// A slow model of the rules in NOTES.md, which lets water spread at each reading in turn. It must
// share no code with the program.
import ./drawn { Drawn, Fine, Floor, Home, River, Site }
import ./frame { Point }
import ./grid { Cell }
import ./line_model { bits_of }
import ./route_model { Post, ends_of, posts_of }

// A reading in centimeters, or one of the three below. They compare in flooding order.
pub type When = Int

pub const unknown: When = -2_000_000
pub const already: When = -1_000_000
pub const not_reached: When = 1_000_000

// When something may be under, and when it's sure to be.
pub data Fate { may: When, sure: When }

// The cells to whose edge one river's water comes.
data Water { when: When, river: Int, reached: Set<Cell> }

pub type Model {
  pub readonly drawn: Drawn,
  rivers_in: Map<Cell, List<Int>> = Map(),
  joined: Set<(Int, Int)> = Set(),  // each pair of stretches that are one river
  crests_in: Map<Cell, List<Fine?>> = Map(),
  opened_in: Map<Cell, List<Fine?>> = Map(),  // the crests of the sluices nearby
  floors_in: Map<Cell, List<Fine?>> = Map(),  // of the paths that were measured
  leaky: List<Water> = [],
  sealed: List<Water> = [],
  pub readonly pieces: List<Piece> = [],
}

// Takes the heights as they're written, with no rounding.
pub fn Model.exact(take drawn: Drawn) -> Model {
  var model = Model { drawn }
  for index, river in drawn.rivers {
    for cell in river.shapes.flat_map(shape => shape.cells).filter(each => drawn.has(each)) {
      model.rivers_in.get_or_insert(cell, []).push(index)
    }
  }

  for a, here in model.rivers_in {
    for b, there in model.rivers_in {
      if (a.column - b.column).abs() > 1 or (a.row - b.row).abs() > 1 { continue }
      for river in here { model.joined.extend(there.map(other => (river, other))) }
    }
  }

  for via in 0..drawn.rivers.size {
    around = model.joined.keys().filter(pair => pair.0 == via)
    for (_, river) in around { model.joined.extend(around.map(pair => (river, pair.1))) }
  }

  for bank in drawn.banks {
    for cell in bank.trail.cells { model.crests_in.get_or_insert(cell, []).push(bank.crest) }
  }

  for (cell, crest) in opened_cells(drawn) { model.opened_in.get_or_insert(cell, []).push(crest) }

  for lane in drawn.lanes {
    :measured(height) = lane.floor else continue
    for cell in lane.trails.flat_map(trail => trail.cells) {
      model.floors_in.get_or_insert(cell, []).push(height)
    }
  }

  var whens: List<When> = [already]
  for reading in drawn.lowest()..=drawn.highest() { whens.push(reading) }
  for when in whens {
    for river in 0..drawn.rivers.size {
      model.leaky.push(model.spread(river, when, true))
      model.sealed.push(model.spread(river, when, false))
    }
  }

  model.pieces = model.find_pieces()
  model
}

// Where a row joins one that may be higher, it opens all that's joined to it, for two cells around.
fn opened_cells(drawn: Drawn) -> List<(Cell, Fine?)> {
  bits = bits_of(drawn.banks.map(bank => bank.trail), drawn.cell_size)
  var joints = Set<(Cell, Int, Int)>(), opened = List<(Cell, Fine?)>()
  for a in bits.filter(bit => drawn.has(bit.cell)) {
    for b in bits {
      if a.trail != b.trail and (a.cell == b.cell or a.meets(b)) {
        joints.add((a.cell, a.trail, b.trail))
      }
    }
  }

  for (center, sluice, bank) in joints {
    crest = drawn.banks[sluice].crest
    if crest is some(low) and drawn.banks[bank].crest is some(high) and low >= high { continue }
    around = drawn.cells().filter(cell => {
      (cell.column - center.column).abs() <= 2 and (cell.row - center.row).abs() <= 2
    })

    var joined = Set.of([sluice])
    for _ in drawn.banks {
      for (cell, a, b) in joints {
        if joined.has(a) and around.has(cell) { joined.add(b) }
      }
    }

    for bit in bits {
      if joined.has(bit.trail) and around.has(bit.cell) { opened.push((bit.cell, crest)) }
    }
  }

  opened
}

// Heights round down to millimeters, and levels round up.
pub fn Model.new(take drawn: Drawn) -> Model {
  for cell in drawn.ground.keys() { drawn.ground[cell] = round_down(drawn.ground[cell]) }
  for edit bank in drawn.banks { bank.crest = bank.crest.map(crest => round_down(crest)) }
  for edit lane in drawn.lanes { lane.floor = lowered(lane.floor) }
  for edit site in drawn.sites { site.floor = lowered(site.floor) }
  for edit river in drawn.rivers {
    river.levels = river.levels.map(level => -round_down(-level))
  }

  Model.exact(drawn)
}

fn round_down(height: Fine) -> Fine { height - height.floor_mod(10) }

fn lowered(floor: Floor) -> Floor {
  if floor is :measured(height) { :measured(round_down(height)) } else { floor }
}

// Returns how far the river is above `height` at a whole reading, times some positive number.
fn Model.depth(self, river: River, reading: Int, height: Fine) -> Int {
  readings = @drawn.readings
  i = readings[1..].find_where(each => each >= reading) else panic("it's in the table")
  (river.levels[i] - height) * (readings[i + 1] - reading)
    + (river.levels[i + 1] - height) * (reading - readings[i])
}

// Thresholds round down, so a reading stands for everything short of the next centimeter.
fn Model.tops(self, index: Int, when: When, height: Fine) -> Bool {
  river = @drawn.rivers[index]
  if when == already { return river.levels[0] >= height }
  @depth(river, when, height) >= 0
    or (when < @drawn.highest() and @depth(river, when + 1, height) > 0)
}

fn Model.lets_through(self, cell: Cell, river: Int, when: When, is_leaky: Bool) -> Bool {
  if @rivers_in.get(cell) is some(rivers) {
    return rivers.has(river) or rivers.all(other => not @joined.has((river, other)))
  }

  own = @crests_in.get(cell) else ((@floors_in.get(cell) else []) + [@drawn.ground.get(cell)])
  barriers = own + (@opened_in.get(cell) else [])
  barriers.any(barrier => barrier.map(height => @tops(river, when, height)) else is_leaky)
}

fn Model.spread(self, river: Int, when: When, is_leaky: Bool) -> Water {
  var waiting = @rivers_in.keys().filter(cell => @rivers_in[cell].has(river))
  var reached = Set.of(waiting)
  while waiting.pop() is some(from) {
    if not @lets_through(from, river, when, is_leaky) { continue }
    for i in 0..9 {
      to = Cell { column: from.column + i % 3 - 1, row: from.row + i / 3 - 1 }
      if @drawn.has(to) and not reached.has(to) {
        reached.add(to)
        waiting.push(to)
      }
    }
  }

  Water { when, river, reached }
}

pub fn Model.is_river(self, cell: Cell) -> Bool { @rivers_in.has(cell) }

fn Model.height_of(self, cell: Cell, floor: Floor) -> Fine? {
  if not @drawn.has(cell) or floor is :unknown { return none }
  if floor is :measured(height) { return height }
  if @is_river(cell) { return none }
  heights = (@crests_in.get(cell) else []) + [@drawn.ground.get(cell)]
  if heights.has(none) { none } else { heights.filter_map(height => height).min() }
}

fn Model.first_under(self, waters: [Water], cell: Cell, height: Fine) -> When {
  waters.first_where(
    water => water.reached.has(cell) and @tops(water.river, water.when, height)
  )?.when else not_reached
}

pub fn Model.fate(self, cell: Cell, floor: Floor) -> Fate {
  height = @height_of(cell, floor) else return Fate { may: unknown, sure: not_reached }
  Fate { may: @first_under(@leaky, cell, height), sure: @first_under(@sealed, cell, height) }
}

pub fn Model.ground_fate(self, cell: Cell) -> Fate {
  if @is_river(cell) { Fate { may: already, sure: already } } else { @fate(cell, :ground) }
}

// One of the posts along a trail. It's short if the trail has only one cell.
pub data Piece { id: Int, path: Text, post: Post, fate: Fate, is_short: Bool }

fn Model.find_pieces(self) -> List<Piece> {
  (trails, posts) = (@drawn.trails(), posts_of(@drawn))
  lanes = @drawn.lanes.flat_map(lane => lane.trails.map(_ => lane))
  List.filled_by(posts.size, id => {
    Post { trail, cell, .. } = posts[id]
    fate = @fate(cell, lanes[trail].floor)
    Piece {
      id,
      path: lanes[trail].path,
      post: posts[id],
      fate,
      is_short: trails[trail].cells.size == 1,
    }
  })
}

// The fate of a whole that's under as soon as one of its parts is.
pub fn soonest(fates: [Fate]) -> Fate {
  Fate {
    may: fates.map(fate => fate.may).min() else not_reached,
    sure: fates.map(fate => fate.sure).min() else not_reached,
  }
}

pub fn Model.path_fate(self, path: Str) -> Fate {
  soonest(@pieces.filter(piece => piece.path == path).map(piece => piece.fate))
}

// Returns a village's landmarks in flooding order.
pub fn Model.sites_of(self, home: Home) -> List<Site> {
  @drawn.sites
    .filter(site => site.village == home.name)
    .sorted_by(site => @fate(site.cell, site.floor).may)
}

// The pieces at which a village or a shelter meets the paths. With a join, `ground` is when the
// ground on the way there may be under.
pub data Access { ids: List<Int>, ground: When }

pub fn Model.access(self, cell: Cell, point: Point) -> Access {
  (places, ground) = ends_of(@drawn, cell, point)
  Access {
    ids: @pieces.filter(piece => places.has(piece.post.place())).map(piece => piece.id),
    ground: soonest(ground.map(each => @fate(each, :ground))).may,
  }
}

// The paths just before one reading. A cell is blocked if it has a short piece that may be under.
pub type Ways { pieces: [Piece], when: When, blocked: Set<Cell> }

pub fn Ways.new(pieces: [Piece], when: When) -> Ways {
  lost = pieces.filter(piece => piece.is_short and piece.fate.may < when)
  Ways { pieces, when, blocked: Set.of(lost.map(piece => piece.post.cell)) }
}

fn Ways.is_blocked(self, id: Int) -> Bool { @blocked.has(@pieces[id].post.cell) }

pub fn Ways.ends(self, access: Access) -> List<Int> { access.ids.filter(id => not @is_blocked(id)) }

pub fn Ways.next_to(self, id: Int) -> List<Int> {
  post = @pieces[id].post
  [id - 1, id + 1].filter(next => @pieces.get(next)?.post.trail == post.trail)
    + post.changes
      .filter(change => not (change.counts_shorts and @is_blocked(id)))
      .map(change => change.to)
}

// Returns the pieces that one can walk to from `starts`, by one path or by any.
pub fn Ways.walk(self, starts: [Int], path: Str? = none) -> Set<Int> {
  var reached = Set<Int>(), waiting = copy starts
  while waiting.pop() is some(id) {
    if reached.has(id) or (path is some(name) and @pieces[id].path != name) { continue }
    if (@pieces[id].post.above + [id]).any(each => @pieces[each].fate.may < @when) { continue }
    reached.add(id)
    waiting.append(@next_to(id))
  }

  reached
}

// Returns when the last way from a village to a shelter goes under, or none if there's no way.
pub fn last_way(pieces: [Piece], start: Access, door: Access) -> When? {
  Set.of(pieces.map(piece => piece.fate.may)).keys().sorted().last_where(when => {
    ways = Ways(pieces, when)
    reached = ways.walk(ways.ends(start))
    ways.ends(door).any(id => reached.has(id))
  })
}

pub fn Model.cut_off(self, home: Home, shelter: Site) -> When? {
  (start, door) = (@access(home.cell, home.point), @access(shelter.cell, shelter.point))
  way = try last_way(@pieces, start, door)
  [way, @fate(shelter.cell, shelter.floor).may, start.ground, door.ground].min()
}
