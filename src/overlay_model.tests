// A slow model of NOTES.md's rules for a line that's drawn over others. It must share no code with
// the program.
import ./line_model { Bit, Place, place_at, reach }

// The trail at `by` counts against another, between two numbers of millimeters along it.
pub data Cover { trail: Int, position: Int, from: Int, to: Int, heading: F64, by: Place }

// One trail is within 1 m of the other, from `start` to `end` meters along it.
data Stretch {
  trail: Int,
  other: Int,
  start: F64,
  end: F64,
  covers: List<Cover>,
  runs_parallel: Bool,
}

// Returns how far `a` stays within 1 m of `b`, on the way from where it's closest to `far`.
fn last_near(a: Bit, b: Bit, far: F64) -> F64 {
  var inside = a.closest_to(b), outside = far
  while (outside - inside).abs() > 1e-10 {
    middle = (inside + outside) / 2.0
    if b.away_from(a.at(middle)) <= reach { inside = middle } else { outside = middle }
  }

  outside
}

fn heading(bit: Bit) -> F64 { (bit.to.y - bit.from.y).atan2(bit.to.x - bit.from.x) }

fn are_parallel(a: F64, b: F64) -> Bool { (a - b).sin().abs() <= 0.1736 }

fn Stretch.long_covers(self) -> List<Cover> { @covers.filter(cover => cover.to - cover.from > 1) }

fn stretch_of(a: Bit, b: Bit) -> Stretch {
  (start, end) = (last_near(a, b, 0.0), last_near(a, b, a.length()))
  feet = [start, end].map(meters => place_at(b, b.foot_of(a.at(meters))).2).sorted()
  Stretch {
    trail: a.trail,
    other: b.trail,
    start: a.before + start,
    end: a.before + end,
    covers: [
      Cover {
        trail: b.trail,
        position: b.position,
        from: feet[0],
        to: feet[1],
        heading: heading(b),
        by: place_at(a, 0.0),
      },
    ],
    runs_parallel: feet[1] - feet[0] > 1 and are_parallel(heading(a), heading(b)),
  }
}

// Joins those that overlap.
fn merged(stretches: [Stretch]) -> List<Stretch> {
  var joined = List<Stretch>()
  for next in stretches.sorted_by(each => each.start) {
    if edit joined.last() is some(last) and next.start <= last.end + 1e-6 {
      last.end = max(last.end, next.end)
      last.covers.extend(next.covers)
      last.runs_parallel = last.runs_parallel or next.runs_parallel
    } else {
      joined.push(next)
    }
  }

  joined
}

fn spans(stretches: [Stretch], start: F64, end: F64) -> Bool {
  merged(stretches).any(each => each.start <= start + 1e-6 and end - 1e-6 <= each.end)
}

fn is_whole(stretches: [Stretch], bits: [Bit]) -> Bool {
  spans(
    stretches,
    0.0,
    bits.filter(bit => bit.trail == stretches[0].trail).sum(bit => bit.length()),
  )
}

// A trail is surely drawn over those of rank 0. It's over a bridge, of rank 1, or a crossing, of
// rank 2, only where it has nothing of a lower rank. It's never over one that it only touches.
fn rank_of(stretch: Stretch, all: [Stretch], bits: [Bit]) -> Int? {
  length = stretch.end - stretch.start
  if is_whole([stretch], bits) { return 0 }
  if length <= 2.000003 { return none }
  if all.any(
    back => (back.trail, back.other) == (stretch.other, stretch.trail) and is_whole([back], bits)
  ) {
    return 1
  }

  if stretch.runs_parallel or length > 2.000003 / 0.1736 { 0 } else { 2 }
}

fn counts(stretch: Stretch, all: [Stretch], bits: [Bit]) -> Bool {
  own = all.filter(each => each.trail == stretch.trail)
  if not is_whole(own, bits) { return false }
  rank = rank_of(stretch, all, bits) else return false
  surer = own.filter(
    each => rank_of(each, all, bits) is some(lower) and lower < rank and counts(each, all, bits)
  )
  follows = rank == 2 and surer.flat_map(each => each.long_covers()).any(sure => {
    stretch.long_covers()
      .any(cover => cover.by == sure.by and are_parallel(cover.heading, sure.heading))
  })

  follows or not spans(surer, stretch.start, stretch.end)
}

pub fn covers_of(bits: [Bit]) -> List<Cover> {
  all = bits
    .flat_map(a => bits.filter(b => a.trail != b.trail and a.meets(b)).map(b => stretch_of(a, b)))
    .group_by(each => (each.trail, each.other))
    .values()
    .flat_map(pair => merged(pair))

  var covers = List<Cover>()
  for stretch in all {
    if not counts(stretch, all, bits) { continue }
    long = stretch.long_covers()
    if long.is_empty() {
      covers.append(stretch.covers.map(cover => Cover {
        ..cover,
        from: cover.from - 1,
        to: cover.to + 1,
      }))
    }

    covers.append(long)
  }

  covers
}
