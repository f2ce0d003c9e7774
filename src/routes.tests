import ./gauge { Onset }
import ./units { Reading }

// Each section is a list of steps, given by a column and an onset. All are in row 0, and those in
// one cell are linked. Every step and every link is as long as the others.
fn network_of(sections: [List<(Int, Onset)>], counts_shorts: Bool = true) -> Network {
  var steps = List<Step>(), ids_in = Map<Int, List<Size>>()
  for section, pieces in sections {
    for position, (column, earliest) in pieces {
      spot = Spot { path: section, section: 0, position, along: 10 * position }
      ids_in.get_or_insert(column, []).push(steps.size)
      steps.push(Step {
        stop: Stop { spot, links: [], overlays: [] },
        cell: cell_of(column),
        outlook: Outlook { earliest, latest: :beyond },
        is_short: pieces.size == 1,
      })
    }
  }

  for edit step in steps {
    step.stop.links = ids_in[step.cell.column].map(to => Link { to, length: 10, counts_shorts })
  }

  Network(steps)
}

fn cell_of(column: Int) -> Cell { Cell { column, row: 0 } }

fn Network.approach(self, id: Size) -> Approach {
  Approach { spot: @steps[id].stop.spot, length: 0 }
}

fn Network.at(self, column: Int) -> End {
  End { cell: cell_of(column), approaches: @ids_in(cell_of(column)).map(id => @approach(id)) }
}

fn Network.only(self, id: Size) -> End {
  End { cell: @steps[id].cell, approaches: [@approach(id)] }
}

test "a long high way beats a short low one" {
  network = network_of([
    [(0, :at(9)), (1, :at(3)), (2, :at(9))],
    [(0, :at(9)), (5, :at(7))],
    [(2, :beyond), (6, :at(8)), (5, :at(8))],
  ])
  expect network.best_route(network.at(0), network.at(2)) == [3, 4, 7, 6, 5]
}

test "of two ways that are cut together, the shorter is chosen" {
  network =
    network_of([[(0, :at(5)), (3, :at(9)), (4, :at(9)), (1, :at(9))], [(0, :at(5)), (1, :at(5))]])
  expect network.best_route(network.at(0), network.at(1)) == [4, 5]
}

test "a way of unknown height is the last resort" {
  network = network_of([
    [(0, :beyond), (1, :unknown), (2, :beyond)],
    [(0, :at(1)), (3, :at(1)), (2, :at(1))],
  ])
  expect network.best_route(network.at(0), network.at(2)) == [3, 4, 5]
  expect network.best_route(network.at(0), network.at(1)) == [0, 1]
}

test "a short section counts where a route starts, ends or changes, and not where it passes by" {
  (column, expected) = each((0, 3), (1, 9), (2, 3), (3, 9), (4, 3))
  network = network_of([
    [(0, :at(9)), (1, :at(9)), (2, :at(9))],
    [(2, :at(9)), (3, :at(9)), (4, :at(9))],
    [(column, :at(3))],
  ])
  route = network.best_route(network.at(0), network.at(4)) else panic("they're joined")
  expect route == [0, 1, 2, 3, 4, 5]
  expect network.relied_on(route).map(id => network.steps[id].outlook.earliest.rank()).min()
    == expected
}

test "a short section is passed by at a link that doesn't count it" {
  network =
    network_of([[(0, :at(9)), (1, :at(9))], [(1, :at(9)), (2, :at(9))], [(1, :at(3))]], false)
  expect network.best_route(network.at(0), network.at(2)).map(route => network.relied_on(route))
    == [0, 1, 2, 3]
}

test "a route from or to one spot takes that step, though another in its cell lasts longer" {
  network = network_of([[(0, :at(3)), (1, :at(2))], [(0, :at(9)), (1, :at(9))]])
  expect network.best_route(network.at(0), network.at(1)) == [2, 3]
  expect network.best_route(network.only(0), network.at(1)) == [0, 2, 3]
  expect network.best_route(network.at(1), network.only(0)) == [3, 2, 0]
  expect network.best_route(network.only(0), network.only(2)) == [0, 2]
  expect network.best_route(network.only(0), network.only(0)) == [0]
}

test "paths that don't meet give no route" {
  (apart, empty) = (network_of([[(0, :beyond)], [(1, :beyond)]]), network_of([]))
  expect apart.best_route(apart.at(0), apart.at(1)) is none
  expect empty.best_route(empty.at(0), empty.at(0)) is none
}

test "villages that aren't on a path don't each cost a search of all the paths" {
  network = network_of([List.filled_by(50_000, column => (column, Onset.at(column)))])
  for village in 1..50_000 {
    expect network.best_route(network.at(-village), network.at(25_000)) is none
  }
}

type Column = Int where 0 <= it <= 5
type Piece = (Column, Onset)

test "no way lasts longer than the route that's found" (
  sections: [[Piece; 3]; 5],
  from: Column,
  to: Column,
) {
  network =
    network_of(sections.map(pieces => pieces.map(((column, onset)) => (Int(column), onset))))
  steps = network.steps

  // How long each step can be reached for, improved until nothing more can change.
  var lasts: List<Int?> =
    steps.map(step => if step.cell == cell_of(from) { step.outlook.earliest.rank() } else { none })
  for _ in steps {
    for a, step in steps {
      for b, other in steps {
        if step.cell != other.cell and not (a / 3 == b / 3 and (a - b).abs() == 1) { continue }
        through = min(lasts[a] else continue, other.outlook.earliest.rank())
        lasts[b] = max(through, lasts[b] else through)
      }
    }
  }

  var endings = List<Int>()
  for id, step in steps {
    if step.cell == cell_of(to) and lasts[id] is some(rank) { endings.push(rank) }
  }

  route = network.best_route(network.at(from), network.at(to)) else []
  expect route.map(id => steps[id].outlook.earliest.rank()).min() == endings.max()
}

// With so few onsets, many routes tie.
type Tied = Reading where 0 <= it <= 2

test "no way that lasts as long is shorter than the route that's found" (
  sections: [[(Column, Tied); 3]; 5],
  from: Column,
  to: Column,
) {
  network = network_of(
    sections.map(pieces => pieces.map(((column, reading)) => (Int(column), Onset.at(reading))))
  )
  steps = network.steps
  route = network.best_route(network.at(from), network.at(to)) else return
  lasts = route.map(id => steps[id].outlook.earliest.rank()).min() else panic("it has a step")
  open =
    List.filled_by(steps.size, id => id).filter(id => steps[id].outlook.earliest.rank() >= lasts)

  var reached = open.filter(id => steps[id].cell == cell_of(from)), length = 1
  while not reached.any(id => steps[id].cell == cell_of(to)) {
    reached = open.filter(b => {
      reached.any(a => steps[a].cell == steps[b].cell or (a / 3 == b / 3 and (a - b).abs() == 1))
    })

    length += 1
  }

  expect route.size == length
}
