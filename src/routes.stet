// Finds the way along the footpaths that stays dry for longest.
//
// Four types stand for a point on a line, and each is made from the one before:
// - A `Mark` is the geometry: an exact point on a piece of any line, as tracing.stet finds it.
// - A `Spot` is a mark on a path, in whole numbers. Spots can be compared, sorted and claimed of.
// - A `Stop` is a spot that matters to a route, with its links and what's drawn over it. The survey
//   lists them, and they know nothing of water.
// - A `Step` is a stop with the reading at which it goes under. A route is a list of these.
part proofs/routes

import ./grid { Cell }
import ./outlook { Outlook, always_dry }

// Picks out one of the survey's paths, one of its sections, and one of that section's cells.
// `along` is the millimeters from the start of the section.
pub data Spot { path: Size, section: Size, position: Size, along: Int }

pub Spot is Ordered

pub fn Spot.shares_section(self, other: Spot) -> Bool {
  @path == other.path and @section == other.section
}

// One can change here to the stop at `to`, which counts as `length` millimeters. If
// `counts_shorts`, that relies on every section that's wholly within the cell.
pub data Link { to: Size, length: Int, counts_shorts: Bool }

// A section's stops are listed one after another, in order along it. `overlays` are the stops of
// the lines that are drawn over this one here, such as a washed-out piece.
pub data Stop { spot: Spot, links: List<Link>, overlays: List<Size> }

pub fn Stop.stays_within(self, count: Int) -> Bool {
  @links.all(link => link.to < count) and @overlays.all(id => id < count)
}

// A stop, with the outlook for its section in that cell. It's short if that's the section's only
// cell.
pub data Step { stop: Stop, cell: Cell, outlook: Outlook, is_short: Bool }

// A spot that people can walk straight to, and the millimeters to it.
pub data Approach { spot: Spot, length: Int }

// Where a village's or a shelter's routes start or end. That's at any of these spots, which are all
// in the cell. `join_cells` are the ground that its join crosses, and are empty if it has none.
pub data End { cell: Cell, approaches: List<Approach>, join_cells: List<Cell> = [] }

pub fn End.has(self, step: Step) -> Bool {
  step.cell == @cell and @approaches.any(approach => approach.spot == step.stop.spot)
}

// Returns 0 for a step that's not at this end.
fn End.length_to(self, step: Step) -> Int {
  @approaches.first_where(approach => approach.spot == step.stop.spot)?.length else 0
}

pub type Network {
  pub readonly steps: List<Step>,
  steps_in: Map<Cell, List<Size>>,
  ranks: List<Int>,  // of the steps' earliest onsets, rising
}
  claim every cell, ids in @steps_in {
    every id in ids { id < @steps.size and @steps[id].cell == cell }
  }
  claim every id, step in @steps { @steps_in.get(step.cell) is some(ids) and ids.has(id) }
  claim every step in @steps { @ranks.has(step.outlook.earliest.rank()) }
  claim @ranks.is_sorted()
  claim every step in @steps { step.stop.stays_within(@steps.size) }

pub fn Network.new(take steps: List<Step>) -> Network {
  require every step in steps { step.stop.stays_within(steps.size) }
  claim result.steps == old steps

  var steps_in = Map<Cell, List<Size>>()
  for id, step in steps { steps_in.get_or_insert(step.cell, []).push(id) }
  var ranks = steps.map(step => step.outlook.earliest.rank()).sorted()
  ranks.dedup()
  Network { steps, steps_in, ranks }
}

// Returns the network as it would be if every step of unknown height turned out to be dry.
pub fn Network.hoped_for(self) -> Network {
  claim is_same_layout(result.steps, @steps)

  Network(@steps.map(step => {
    if step.outlook.earliest is :unknown { Step { ..step, outlook: always_dry } } else { step }
  }))
}

pub spec fn is_same_layout(a: [Step], b: [Step]) -> Bool {
  a.size == b.size
    and every id in 0..a.size { a[id].stop == b[id].stop and a[id].cell == b[id].cell }
}

// Whether one step is the next along its section from the other, and no cell is skipped.
spec fn is_along(steps: [Step], a: Int, b: Int) -> Bool {
  0 <= a < steps.size
    and 0 <= b < steps.size
    and (a == b + 1 or b == a + 1)
    and steps[a].stop.spot.shares_section(steps[b].stop.spot)
    and -1 <= steps[a].stop.spot.position - steps[b].stop.spot.position <= 1
}

// One can walk along a section, or change to another where they're linked.
spec fn can_move(steps: [Step], a: Int, b: Int) -> Bool {
  0 <= a < steps.size
    and 0 <= b < steps.size
    and (is_along(steps, a, b) or any link in steps[b].stop.links { link.to == a })
}

// Whether one can go from one step to the other without relying on the short steps there.
spec fn is_direct(steps: [Step], a: Int, b: Int) -> Bool {
  0 <= b < steps.size
    and (is_along(steps, a, b)
      or any link in steps[b].stop.links { link.to == a and not link.counts_shorts })
}

// Whether `route` leads from one end to the other with no gap.
pub spec fn is_walk(steps: [Step], route: [Size], from: End, to: End) -> Bool {
  route.size > 0
    and every id in route { id < steps.size }
    and from.has(steps[route[0]])
    and to.has(steps[route[route.size - 1]])
    and every i in 1..route.size { can_move(steps, route[i - 1], route[i]) }
}

// Whether none of the short steps in a cell goes under before `rank`.
spec fn is_clear(steps: [Step], cell: Cell, rank: Int) -> Bool {
  every step in steps {
    if step.is_short and step.cell == cell { step.outlook.earliest.rank() >= rank }
  }
}

// Whether nothing that `route` relies on goes under before `rank`.
pub spec fn lasts(steps: [Step], route: [Size], rank: Int) -> Bool {
  every id in route { id < steps.size }
    and every i in 0..route.size { lasts_at(steps, route, i, rank) }
}

// Whether the step at `i` lasts, along with any short ones that may have to be crossed there.
spec fn lasts_at(steps: [Step], route: [Size], i: Int, rank: Int) -> Bool {
  if not (0 <= i < route.size and every id in route { id < steps.size }) { return false }
  step = steps[route[i]]
  is_junction = i == 0 or i == route.size - 1 or not is_direct(steps, route[i - 1], route[i])
  is_open(steps, route[i], rank) and (not is_junction or is_clear(steps, step.cell, rank))
}

// Whether a step lasts, and so does all that's drawn over it.
spec fn is_open(steps: [Step], id: Int, rank: Int) -> Bool {
  0 <= id < steps.size
    and steps[id].outlook.earliest.rank() >= rank
    and all_last(steps, steps[id].stop.overlays, rank)
}

spec fn all_last(steps: [Step], ids: [Size], rank: Int) -> Bool {
  every id in ids {
    id < steps.size and steps[id].outlook.earliest.rank() >= rank
  }
}

// Whether one can go from one step to the other until `rank`.
spec fn leads(steps: [Step], a: Int, b: Int, rank: Int) -> Bool {
  can_move(steps, a, b) and (is_direct(steps, a, b) or is_clear(steps, steps[b].cell, rank))
}

pub spec data Walk { route: List<Size> }

pub spec fn has_walk(steps: [Step], from: End, to: End, rank: Int) -> Bool {
  any walk: Walk {
    is_walk(steps, walk.route, from, to) and lasts(steps, walk.route, rank)
  }
}

fn Network.ids_in(self, cell: Cell) -> List<Size> {
  claim every id in result { id < @steps.size and @steps[id].cell == cell }
  claim every id, step in @steps {
    if step.cell == cell { result.has(id) }
  }

  @steps_in.get(cell) else []
}

fn Network.short_ids_in(self, cell: Cell) -> List<Size> {
  claim every id in result { id < @steps.size }
  claim every rank: Int {
    is_clear(@steps, cell, rank) == all_last(@steps, result, rank)
  }

  @ids_in(cell).filter(id => @steps[id].is_short)
}

fn Network.can_change_in(self, cell: Cell, rank: Int) -> Bool {
  claim result == is_clear(@steps, cell, rank)

  @short_ids_in(cell).all(id => @steps[id].outlook.earliest.rank() >= rank)
}

fn Network.can_pass(self, id: Size, rank: Int) -> Bool {
  require id < @steps.size
  claim result == is_open(@steps, id, rank)

  @steps[id].outlook.earliest.rank() >= rank
    and @steps[id].stop.overlays.all(above => @steps[above].outlook.earliest.rank() >= rank)
}

fn Network.goes_along(self, a: Size, b: Size) -> Bool {
  claim result == is_along(@steps, a, b)

  if (a - b).abs() != 1 or max(a, b) >= @steps.size { return false }
  (here, there) = (@steps[a].stop.spot, @steps[b].stop.spot)
  here.shares_section(there) and (here.position - there.position).abs() <= 1
}

fn Network.goes_directly(self, a: Size, b: Size) -> Bool {
  require b < @steps.size
  claim result == is_direct(@steps, a, b)

  @goes_along(a, b) or @steps[b].stop.links.any(link => link.to == a and not link.counts_shorts)
}

// Returns the steps of `route`, those that are drawn over them, and the short ones in each cell
// where it starts, ends or takes a link that counts them. A short one, such as a footbridge, may be
// the only way across that cell.
pub fn Network.relied_on(self, route: [Size]) -> List<Size> {
  require every id in route { id < @steps.size }
  claim every id in result { id < @steps.size }
  claim every rank: Int { lasts(@steps, route, rank) == all_last(@steps, result, rank) }

  var ids = List<Size>()
  for i, id in route {
    invariant every rank: Int {
      all_last(@steps, ids, rank) == every done in 0..i { lasts_at(@steps, route, done, rank) }
    }

    ids.push(id)
    ids.extend(@steps[id].stop.overlays)
    cell = @steps[id].cell
    if i == 0 or i == route.size - 1 or not @goes_directly(route[i - 1], id) {
      ids.append(@short_ids_in(cell))
    }
  }

  ids
}

fn Network.next_to(self, id: Size, rank: Int) -> List<Size> {
  require id < @steps.size
  claim every next in result { leads(@steps, next, id, rank) }
  claim every next in 0..@steps.size {
    if leads(@steps, next, id, rank) { result.has(next) }
  }

  step = @steps[id]
  var ids = step.stop.links.map(link => link.to)
  if id > 0 and @goes_along(id - 1, id) { ids.push(id - 1) }
  if @goes_along(id + 1, id) { ids.push(id + 1) }
  ids.retain(next => @goes_directly(next, id) or @can_change_in(step.cell, rank))
  ids
}

// The two steps are next to each other, or linked.
fn Network.length_between(self, a: Size, b: Size) -> Int {
  if @goes_along(a, b) {
    return (@steps[a].stop.spot.along - @steps[b].stop.spot.along).abs()
  }

  @steps[b].stop.links.first_where(link => link.to == a)?.length else panic("they're linked")
}

// From the step at `id`, by way of `next`, the far end is `length` millimeters away.
data Candidate { id: Size, next: Size, length: Int }

fn is_shorter(a: Candidate, b: Candidate) -> Bool {
  (a.length, a.id, a.next) < (b.length, b.id, b.next)
}

// Returns the shortest route that relies on nothing that goes under before `rank`.
fn Network.shortest_route(self, from: End, to: End, rank: Int) -> List<Size>? {
  claim if result is some(route) {
    is_walk(@steps, route, from, to) and lasts(@steps, route, rank)
  }

  claim (result is not none) == has_walk(@steps, from, to, rank)

  if from.approaches.is_empty() { return none }  // This saves searching the whole network.
  if not @can_change_in(from.cell, rank) or not @can_change_in(to.cell, rank) { return none }

  // The search starts at the far end, so each step that it finds points the way onward.
  var onward = Map<Size, Size>(), queue = Heap<Candidate>()
  ends = @ids_in(to.cell).filter(id => to.has(@steps[id]))
  for i, id in ends {
    invariant every done in ends[..i] { is_met(done, onward, queue.items()) }

    queue.push(Candidate { id, next: id, length: to.length_to(@steps[id]) }, is_shorter)
  }

  while queue.pop(is_shorter) is some(Candidate { id, next, length }) {
    invariant every candidate in queue.items() {
      max(candidate.id, candidate.next) < @steps.size
        and (to.has(@steps[candidate.id])
          or (leads(@steps, candidate.id, candidate.next, rank) and onward.has(candidate.next)))
    }

    invariant every found, after in onward {
      max(found, after) < @steps.size
        and (to.has(@steps[found]) or (leads(@steps, found, after, rank) and onward.has(after)))
    }

    invariant every found, _ in onward {
      is_open(@steps, found, rank) and not from.has(@steps[found])
    }

    invariant @is_searched(onward, queue.items(), to, rank)

    if onward.has(id) or not @can_pass(id, rank) { continue }
    onward[id] = next
    if from.has(@steps[id]) {
      route = @follow(onward, id, to)

      // These two steps make the proof much quicker.
      prove every i in 1..route.size { leads(@steps, route[i - 1], route[i], rank) }
      prove every found in route { onward.has(found) }
      return route
    }

    spec waiting = queue.items()
    around = @next_to(id, rank)
    for i, before in around {
      invariant every candidate in waiting { queue.items().has(candidate) }
      invariant every done in around[..i] { is_met(done, onward, queue.items()) }

      if onward.has(before) { continue }
      further = @length_between(before, id) + from.length_to(@steps[before])
      queue.push(Candidate { id: before, next: id, length: length + further }, is_shorter)
    }
  }

  prove every walk: Walk {
    if is_walk(@steps, walk.route, from, to) and lasts(@steps, walk.route, rank) {
      onward.has(walk.route[0])
    }
  } by {
    search_covers_route(self, onward, walk.route, from, to, rank, 0)
  }

  none
}

fn Network.follow(self, onward: Map<Size, Size>, first: Size, to: End) -> List<Size> {
  proved require first < @steps.size and every _, next in onward { next < @steps.size }
  claim result.size > 0 and result[0] == first and every id in result { id < @steps.size }
  claim to.has(@steps[result[result.size - 1]])
  claim every i in 1..result.size {
    onward.get(result[i - 1]) == result[i] and not to.has(@steps[result[i - 1]])
  }

  var route: List<Size> = [first], id = first
  while not to.has(@steps[id]) {
    invariant route.last() == id

    id = onward.get(id) else panic("each step points to one that was found before it")
    route.push(id)
  }

  route
}

// Returns the shortest of the routes that stay dry for longest, or none if no paths link the ends.
// It relies on a step of unknown height only if every route does.
pub fn Network.best_route(self, from: End, to: End) -> List<Size>? {
  claim if result is some(route) { is_walk(@steps, route, from, to) }
  claim every rank: Int {
    if has_walk(@steps, from, to, rank) { result is some(route) and lasts(@steps, route, rank) }
  }

  open_ranks = @ranks.partition_point(rank => @shortest_route(from, to, rank) is not none)
  proof no_walk_outlasts(self, from, to, open_ranks)
  @shortest_route(from, to, try @ranks.get(open_ranks - 1))
}
