// Distances between points and straight pieces of line.
import ./frame { Point }

// Its ends may be the same point.
pub data Segment { from: Point, to: Point }

pub fn distance(a: Point, b: Point) -> F64 { ((a.x - b.x).powi(2) + (a.y - b.y).powi(2)).sqrt() }

pub fn Segment.length(self) -> F64 { distance(@from, @to) }

// Returns the point that's this share of the way along.
pub fn Segment.at(self, share: F64) -> Point {
  Point { x: @from.x + share * (@to.x - @from.x), y: @from.y + share * (@to.y - @from.y) }
}

// Returns the share of the way at which it passes a point. That may be beyond either end.
fn Segment.share_beside(self, point: Point) -> F64 {
  (x, y) = (@to.x - @from.x, @to.y - @from.y)
  squared_length = x * x + y * y
  if squared_length == 0.0 { return 0.0 }
  ((point.x - @from.x) * x + (point.y - @from.y) * y) / squared_length
}

// This is positive on one side and negative on the other, and grows with the distance.
fn Segment.side_of(self, point: Point) -> F64 {
  (@to.x - @from.x) * (point.y - @from.y) - (@to.y - @from.y) * (point.x - @from.x)
}

pub fn Segment.nearest_to(self, point: Point) -> Point { @at(@share_beside(point).clamp(0.0, 1.0)) }

pub fn Segment.distance_to(self, point: Point) -> F64 { distance(point, @nearest_to(point)) }

// Whether it would touch an upright square, if it went on past both ends.
pub fn Segment.aims_at(self, center: Point, half_width: F64) -> Bool {
  @side_of(center).abs() <= half_width * ((@to.x - @from.x).abs() + (@to.y - @from.y).abs())
}

// Returns pairs of a point on each segment, one of which is as close as they come.
fn near_pairs(a: Segment, b: Segment) -> [(Point, Point); 5] {
  // The crossing is measured too, since rounding can make segments that are in line seem to cross.
  (before, after) = (a.side_of(b.from), a.side_of(b.to))
  crossing = if (before < 0.0) == (after < 0.0) { b.from } else { b.at(before / (before - after)) }
  [
    (a.from, b.nearest_to(a.from)),
    (a.to, b.nearest_to(a.to)),
    (a.nearest_to(b.from), b.from),
    (a.nearest_to(b.to), b.to),
    (a.nearest_to(crossing), crossing),
  ]
}

// Returns how close two segments come.
pub fn separation(a: Segment, b: Segment) -> F64 {
  var least = F64.infinity()
  for (here, there) in near_pairs(a, b) { least = min(least, distance(here, there)) }
  least
}

// Returns where two segments come closest, to within `margin`. If they run side by side, that's at
// both ends of that stretch.
pub fn closest_points(a: Segment, b: Segment, margin: F64) -> List<(Point, Point)> {
  least = separation(a, b)
  near_pairs(a, b).filter(((here, there)) => distance(here, there) <= least + margin)
}

// Returns the part that's inside a circle, or the nearest point if that's no more than `margin`
// outside. A larger radius wouldn't do, since it adds far more than that to a tangent.
pub fn Segment.inside(self, center: Point, radius: F64, margin: F64) -> Segment? {
  if @distance_to(center) > radius + margin { return none }
  if @length() == 0.0 { return self }
  middle = @share_beside(center)
  half = max(radius.powi(2) - distance(center, @at(middle)).powi(2), 0.0).sqrt() / @length()
  Segment { from: @at((middle - half).clamp(0.0, 1.0)), to: @at((middle + half).clamp(0.0, 1.0)) }
}

// Returns the part that's within `reach` of the other segment.
pub fn Segment.within(self, reach: F64, other: Segment) -> Segment? {
  ends = [other.from, other.to].map(end => @inside(end, reach, 0.0))
  shares = (ends + [@alongside(reach, other)])
    .filter_map(part => part)
    .flat_map(part => [@share_beside(part.from), @share_beside(part.to)])
    .sorted_by(share => share)
  Segment { from: @at(try shares.first()), to: @at(try shares.last()) }
}

// Returns the part that's within `reach` of the other segment, and not beyond either of its ends.
fn Segment.alongside(self, reach: F64, other: Segment) -> Segment? {
  if other.length() == 0.0 { return none }
  abreast = try @part_between(0.0, 1.0, point => other.share_beside(point))
  abreast.part_between(-reach, reach, point => other.side_of(point) / other.length())
}

// Returns the part where a measure that changes evenly along it is from `low` to `high`.
fn Segment.part_between(self, low: F64, high: F64, measure: fn(Point) -> F64) -> Segment? {
  (start, end) = (measure(@from), measure(@to))
  if max(start, end) < low or min(start, end) > high { return none }
  if start == end { return self }
  Segment {
    from: @at((start.clamp(low, high) - start) / (end - start)),
    to: @at((end.clamp(low, high) - start) / (end - start)),
  }
}

// Whether the sine of the angle between them is `sine` or less, whichever way each runs.
pub fn Segment.is_parallel(self, other: Segment, sine: F64) -> Bool {
  (@side_of(other.to) - @side_of(other.from)).abs() <= sine * @length() * other.length()
}
