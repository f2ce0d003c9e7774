// A slow model of how the drawn paths are linked, which tries every pair of bits. It shares no code
// with the program, except to ask which gaps get a warning. Those have their own model.
import ./drawn { Drawn }
import ./frame { Frame, Point }
import ./gaps
import ./grid { Cell }
import ./join_model { Dot, Scale, landing }
import ./line_model { Bit, Place, bits_of, in_meters, place_at, reach }
import ./overlay_model { covers_of }
import ./tracing { Tracing, lines_of }

pub data Change { to: Int, counts_shorts: Bool }

// A place where a trail enters a cell, or where a route may start, end or change trails. `above`
// has the posts of the trails that are drawn over it.
pub data Post {
  trail: Int,
  position: Int,
  along: Int,
  cell: Cell,
  changes: List<Change> = [],
  above: List<Int> = [],
}

pub fn Post.place(self) -> Place { (@trail, @position, @along) }

fn nearest(bits: [Bit], point: Point) -> Place {
  bit = bits.min_by(each => each.away_from(point)) else panic("there's one")
  place_at(bit, bit.foot_of(point))
}

// Returns the nearest place on each pass that a trail makes through a cell.
fn passes(bits: [Bit], cell: Cell, point: Point) -> List<Place> {
  here = bits.filter(bit => bit.cell == cell)
  here.group_by(bit => (bit.trail, bit.position)).values().map(pass => nearest(pass, point))
}

// Points are drawn at eighths of a cell.
fn dot_of(point: Point) -> Dot {
  Dot {
    x: (8.0 * point.x).to_int() else panic("it's finite"),
    y: (8.0 * point.y).to_int() else panic("it's finite"),
  }
}

// Returns where a village or a shelter meets the paths, and the ground that its join crosses.
pub fn ends_of(drawn: Drawn, cell: Cell, point: Point) -> (List<Place>, List<Cell>) {
  bits = bits_of(drawn.trails(), drawn.cell_size)
  from = in_meters(point, drawn.cell_size)
  beside = passes(bits, cell, from)
  if not drawn.has(cell) or not beside.is_empty() { return (beside, []) }
  lines = drawn.trails().map(trail => trail.corners.map(corner => dot_of(corner)))
  join =
    landing(dot_of(point), lines, Scale { units: 8, meters: drawn.cell_size }) else return ([], [])
  leg = bits.filter(bit => bit.trail == join.line and bit.leg == join.leg)
  (passes(leg, join.cell, from), join.ground)
}

data Meeting { a: Place, b: Place, is_gap: Bool = false }

fn meetings_of(bits: [Bit]) -> List<Meeting> {
  var meetings = List<Meeting>()
  for a in bits {
    for b in bits {
      if a.cell != b.cell or (a.trail, a.position) == (b.trail, b.position) or not a.meets(b) {
        continue
      }

      middle = a.closest_to(b)
      least = b.away_from(a.at(middle))

      // Unless they cross, they're closest at an end of one or the other.
      for meters in [0.0, a.length(), middle].first_items(if least < 1e-7 { 3 } else { 2 }) {
        if b.away_from(a.at(meters)) <= least + 1e-6 {
          meetings.push(Meeting { a: place_at(a, meters), b: nearest([b], a.at(meters)) })
        }
      }
    }
  }

  for leg in bits.chunks_by(bit => (bit.trail, bit.leg)) {
    last = leg[leg.size - 1]
    for (bit, meters) in [(leg[0], 0.0), (last, last.length())] {
      near =
        bits.filter(other => other.trail != bit.trail and other.away_from(bit.at(meters)) <= reach)
      for _, others in near.group_by(other => other.trail) {
        meetings.push(Meeting { a: place_at(bit, meters), b: nearest(others, bit.at(meters)) })
      }
    }
  }

  meetings
}

fn warned_gaps(drawn: Drawn, bits: [Bit]) -> List<Meeting> {
  (width, height) = (Size(drawn.width), Size(drawn.height))
  frame = Frame { west: 0.0, south: 0.0, cell_size: F64(drawn.cell_size), width, height }
  lines = lines_of(frame, [drawn.trails().map(trail => trail.corners)])
  gaps.find(Tracing(frame, lines), :same_cell).flat_map(gap => {
    end = in_meters(gap.end, drawn.cell_size)
    a = nearest(bits.filter(bit => bit.trail == gap.line.part), end)
    across = bits.filter(bit => bit.trail == gap.other.part)
    passes(across, frame.cell_at(gap.end), end).map(b => Meeting { a, b, is_gap: true })
  })
}

// Returns them in order along each trail.
pub fn posts_of(drawn: Drawn) -> List<Post> {
  trails = drawn.trails()
  bits = bits_of(trails, drawn.cell_size)
  meetings = meetings_of(bits) + warned_gaps(drawn, bits)
  var places = Set.of(bits.map(bit => place_at(bit, 0.0)))
  for meeting in meetings { places.extend([meeting.a, meeting.b]) }
  covers = covers_of(bits)
  for cover in covers { places.add((cover.trail, cover.position, cover.from + 1)) }
  for home in drawn.homes { places.extend(ends_of(drawn, home.cell, home.point).0) }
  for site in drawn.sites { places.extend(ends_of(drawn, site.cell, site.point).0) }

  var posts = List<Post>(), ids = Map<Place, Int>()
  for (trail, position, along) in places.keys().sorted() {
    ids[(trail, position, along)] = posts.size
    posts.push(Post { trail, position, along, cell: trails[trail].cells[position] })
  }

  for Meeting { a, b, is_gap } in meetings {
    cell = posts[ids[a]].cell
    shared_cells = trails[a.0].cells.filter(each => {
      trails[b.0].cells.has(each)
        and max((each.column - cell.column).abs(), (each.row - cell.row).abs()) == 1
    })

    counts_shorts = is_gap or (posts[ids[b]].cell == cell and shared_cells.is_empty())
    posts[ids[a]].changes.push_unique(Change { to: ids[b], counts_shorts })
    posts[ids[b]].changes.push_unique(Change { to: ids[a], counts_shorts })
  }

  for cover in covers {
    for edit post in posts {
      if (post.trail, post.position) == (cover.trail, cover.position)
          and cover.from < post.along < cover.to {
        post.above.push(ids[cover.by])
      }
    }
  }

  posts
}
