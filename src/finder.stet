// Finds the segments that may be near another, without looking at them all. It makes no use of
// cells, since those can be tiny, and all that's off the grid is gathered into a few of them.
import ./segment { Segment }

const branching = 8

data Bounds { west: F64, east: F64, north: F64, south: F64 }

fn Bounds.around(segment: Segment, margin: F64) -> Bounds {
  Segment { from, to } = segment
  Bounds {
    west: min(from.x, to.x) - margin,
    east: max(from.x, to.x) + margin,
    north: min(from.y, to.y) - margin,
    south: max(from.y, to.y) + margin,
  }
}

fn Bounds.overlaps(self, other: Bounds) -> Bool {
  @west <= other.east and other.west <= @east and @north <= other.south and other.north <= @south
}

fn enclosing(parts: [Bounds]) -> Bounds {
  var whole = parts[0]
  for part in parts {
    whole = Bounds {
      west: min(whole.west, part.west),
      east: max(whole.east, part.east),
      north: min(whole.north, part.north),
      south: max(whole.south, part.south),
    }
  }

  whole
}

// An R-tree. The first level has the bounds of the segments in `order`, and each entry of a later
// level encloses `branching` of the one before.
pub type Finder { order: List<Int>, levels: List<List<Bounds>> }

pub fn Finder.new(segments: [Segment]) -> Finder {
  // Sorting them into strips keeps neighbors together.
  by_x = List.filled_by(segments.size, id => id).sorted_by(id => segments[id].from.x)
  var order = List<Int>()
  for strip in by_x.chunks(1 + (branching * segments.size).isqrt()) {
    order.append(strip.sorted_by(id => segments[id].from.y))
  }

  var levels: List<List<Bounds>> = [order.map(id => Bounds.around(segments[id], 0.0))]
  while levels.last() is some(top) and top.size > branching {
    levels.push(top.chunks(branching).map(parts => enclosing(parts)))
  }

  Finder { order, levels }
}

// Returns the positions, rising, of every segment that comes within `reach`, and of some that
// don't.
pub fn Finder.around(self, segment: Segment, reach: F64) -> List<Int> {
  var found = List<Int>()
  @search(Bounds.around(segment, reach), @levels.size - 1, 0, edit found)
  found.sorted()
}

fn Finder.search(self, wanted: Bounds, level: Int, first: Int, edit found: List<Int>) {
  for i, bounds in @levels[level][first..].first_items(branching) {
    if not bounds.overlaps(wanted) { continue }
    if level == 0 {
      found.push(@order[first + i])
    } else {
      @search(wanted, level - 1, (first + i) * branching, edit found)
    }
  }
}
