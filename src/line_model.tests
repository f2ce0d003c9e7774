// The geometry of drawn lines, for the slow model. Points are in meters east and south of the
// grid's northwest corner. It must share no code with the program.
import ./drawn { Trail }
import ./frame { Point }
import ./grid { Cell }

// Lines meet where they come within 1 m, to a micrometer.
pub const reach = 1.000001

// A straight part of a trail that's in one cell. `before` is the length of the trail up to it.
pub data Bit {
  trail: Int,
  leg: Int,
  position: Int,
  cell: Cell,
  from: Point,
  to: Point,
  before: F64,
}

pub fn apart(a: Point, b: Point) -> F64 { (a.x - b.x).hypot(a.y - b.y) }

fn mix(a: Point, b: Point, share: F64) -> Point {
  Point { x: a.x + (b.x - a.x) * share, y: a.y + (b.y - a.y) * share }
}

pub fn in_meters(point: Point, cell_size: Int) -> Point {
  Point { x: point.x * F64(cell_size), y: point.y * F64(cell_size) }
}

fn whole(number: F64) -> Int { number.floor().to_int() else panic("it's finite") }

// No corner of a trail is on a cell's edge.
pub fn bits_of(trails: [Trail], cell_size: Int) -> List<Bit> {
  var bits = List<Bit>()
  for trail, Trail { cells, corners } in trails {
    var position = 0, before = 0.0
    for i in 1..corners.size {
      (a, b) = (corners[i - 1], corners[i])
      var shares: List<F64> = [0.0, 1.0]
      for (start, end) in [(a.x, b.x), (a.y, b.y)] {
        for edge in whole(min(start, end)) + 1..=whole(max(start, end)) {
          shares.push((F64(edge) - start) / (end - start))
        }
      }

      ends = shares.sorted_by(share => share).map(share => in_meters(mix(a, b, share), cell_size))
      for k in 1..ends.size {
        if k > 1 { position += 1 }
        (from, to) = (ends[k - 1], ends[k])
        bits.push(Bit { trail, leg: i - 1, position, cell: cells[position], from, to, before })
        before += apart(from, to)
      }
    }
  }

  bits
}

pub fn Bit.length(self) -> F64 { apart(@from, @to) }

// These two measure meters from the start of the bit.
pub fn Bit.at(self, meters: F64) -> Point {
  if @length() == 0.0 { @from } else { mix(@from, @to, meters / @length()) }
}

pub fn Bit.foot_of(self, point: Point) -> F64 {
  if @length() == 0.0 { return 0.0 }
  ahead = (point.x - @from.x) * (@to.x - @from.x) + (point.y - @from.y) * (@to.y - @from.y)
  (ahead / @length()).clamp(0.0, @length())
}

pub fn Bit.away_from(self, point: Point) -> F64 { apart(point, @at(@foot_of(point))) }

// Returns how far along it comes closest to `other`, by narrowing that down.
pub fn Bit.closest_to(self, other: Bit) -> F64 {
  var low = 0.0, high = @length()
  while high - low > 1e-9 {
    (a, b) = (low + (high - low) / 3.0, high - (high - low) / 3.0)
    if other.away_from(@at(a)) <= other.away_from(@at(b)) { high = b } else { low = a }
  }

  low
}

pub fn Bit.meets(self, other: Bit) -> Bool {
  apart(@from, other.from) <= @length() + reach + other.length()
    and other.away_from(@at(@closest_to(other))) <= reach
}

// A trail, a position among its cells, and the millimeters along it.
pub type Place = (Int, Int, Int)

pub fn place_at(bit: Bit, meters: F64) -> Place {
  (bit.trail, bit.position, whole(1000.0 * (bit.before + meters) + 0.5))
}
