// These tests compare with points that are spaced along each segment, less than `spacing` apart.
const spacing = 0.05

type Tenths = Int where -20 <= it <= 20

fn point_of(tenths: [Tenths; 2]) -> Point {
  Point { x: F64(tenths[0]) / 10.0, y: F64(tenths[1]) / 10.0 }
}

fn segment_of(ends: [[Tenths; 2]; 2]) -> Segment {
  Segment { from: point_of(ends[0]), to: point_of(ends[1]) }
}

fn Segment.samples(self) -> List<Point> {
  List.filled_by(121, i => Point {
    x: (@from.x * F64(120 - i) + @to.x * F64(i)) / 120.0,
    y: (@from.y * F64(120 - i) + @to.y * F64(i)) / 120.0,
  })
}

test "two segments are as far apart as their nearest points" (
  first: [[Tenths; 2]; 2],
  second: [[Tenths; 2]; 2],
) {
  (a, b) = (segment_of(first), segment_of(second))
  others = b.samples()
  var nearest = F64.infinity()
  for here in a.samples() {
    for there in others { nearest = min(nearest, distance(here, there)) }
  }

  expect nearest - spacing <= separation(a, b) <= nearest + 1e-9
}

test "a circle keeps just the points that are inside it" (
  ends: [[Tenths; 2]; 2],
  middle: [Tenths; 2],
) {
  (whole, center) = (segment_of(ends), point_of(middle))
  kept = whole.inside(center, 1.5, 0.0)
  for point in whole.samples() {
    if distance(point, center) < 1.5 - 1e-9 {
      expect kept is some(piece) and piece.distance_to(point) < 1e-9
    }
  }

  if kept is some(piece) {
    for end in [piece.from, piece.to] {
      expect distance(end, center) < 1.5 + 1e-9 and whole.distance_to(end) < 1e-9
    }
  }
}

test "a segment keeps just the points that are within reach of another" (
  first: [[Tenths; 2]; 2],
  second: [[Tenths; 2]; 2],
) {
  (whole, other) = (segment_of(first), segment_of(second))
  kept = whole.within(0.7, other)
  for point in whole.samples() {
    if (other.distance_to(point) - 0.7).abs() < 1e-9 { continue }
    expect (kept is some(piece) and piece.distance_to(point) < 1e-12)
      == (other.distance_to(point) < 0.7)
  }
}

test "slanting segments that are in line don't cross" (start: [Tenths; 2], stride: [Tenths; 2]) {
  (origin, step) = (point_of(start), point_of(stride))
  points =
    List.filled_by(4, i => Point { x: origin.x + F64(i) * step.x, y: origin.y + F64(i) * step.y })
  apart = separation(
    Segment { from: points[0], to: points[1] },
    Segment { from: points[2], to: points[3] },
  )
  expect (apart - distance(points[1], points[2])).abs() < 1e-9
}

expect distance(Point { x: 1.0, y: 2.0 }, Point { x: 4.0, y: -2.0 }) == 5.0
