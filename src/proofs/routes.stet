// Why no route is missed: when the search runs out, it has every step that leads to the far end.
part of routes

spec fn is_met(id: Size, onward: Map<Size, Size>, queue: [Candidate]) -> Bool {
  onward.has(id) or any candidate in queue { candidate.id == id }
}

// Each step that lasts, and is at the far end or leads to one that's been found, is found or
// queued.
spec fn Network.is_searched(
  self,
  onward: Map<Size, Size>,
  queue: [Candidate],
  to: End,
  rank: Int,
) -> Bool {
  every id in 0..@steps.size {
    if is_open(@steps, id, rank)
        and (to.has(@steps[id]) or any found, _ in onward { leads(@steps, id, found, rank) }) {
      is_met(id, onward, queue)
    }
  }
}

proof fn search_covers_route(
  network: Network,
  onward: Map<Size, Size>,
  route: [Size],
  from: End,
  to: End,
  rank: Int,
  i: Int,
) {
  require network.is_searched(onward, [], to, rank)
  require is_walk(network.steps, route, from, to) and lasts(network.steps, route, rank)
  require 0 <= i < route.size
  decreases route.size - i
  claim onward.has(route[i])

  if i + 1 < route.size {
    search_covers_route(network, onward, route, from, to, rank, i + 1)
  }
}

// A route lasts as long as some step does, so only the steps' own ranks have to be tried.
proof fn no_walk_outlasts(network: Network, from: End, to: End, count: Int) {
  require 0 <= count <= network.ranks.size
  require count == network.ranks.size or not has_walk(network.steps, from, to, network.ranks[count])
  claim every rank: Int {
    if has_walk(network.steps, from, to, rank) { count > 0 and rank <= network.ranks[count - 1] }
  }

  prove every rank: Int, walk: Walk {
    if is_walk(network.steps, walk.route, from, to) and lasts(network.steps, walk.route, rank) {
      count > 0 and rank <= network.ranks[count - 1]
    }
  } by {
    if count < network.ranks.size and (count == 0 or rank > network.ranks[count - 1]) {
      prove every step in network.steps {
        if step.outlook.earliest.rank() >= rank {
          step.outlook.earliest.rank() >= network.ranks[count]
        }
      }
    }
  }
}
