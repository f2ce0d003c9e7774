// Fits a window of the grid onto a map. Its methods take points that are measured in cells.
import ./frame { Point }
import ./window { Window }

// The longer side of a map, in the units of its SVG.
const map_size = 320.0

pub const marker_radius = 7.0

pub data Canvas { window: Window, cell_size: F64 }

pub fn number(value: F64) -> Text { value.to_fixed(1) }

pub fn Canvas.scale(self) -> F64 { map_size / F64(max(@window.width, @window.height)) }
pub fn Canvas.width(self) -> F64 { F64(@window.width) * @scale() }
pub fn Canvas.height(self) -> F64 { F64(@window.height) * @scale() }

pub fn Canvas.project(self, point: Point) -> Point {
  Point {
    x: (point.x - F64(@window.west)) * @scale(),
    y: (point.y - F64(@window.north)) * @scale(),
  }
}

pub fn Canvas.shows(self, point: Point) -> Bool { @may_show_segment(point, point) }

fn Canvas.may_show_segment(self, a: Point, b: Point) -> Bool {
  (from, to) = (@project(a), @project(b))
  max(from.x, to.x) >= 0.0
    and min(from.x, to.x) <= @width()
    and max(from.y, to.y) >= 0.0
    and min(from.y, to.y) <= @height()
}

// Returns SVG path data for a line, without the parts that are far from the map.
pub fn Canvas.line(self, points: [Point]) -> Text {
  var drawn = "", is_pen_down = false
  for i in 1..points.size {
    is_shown = @may_show_segment(points[i - 1], points[i])
    if is_shown and not is_pen_down { drawn.add("M{@coordinates(points[i - 1])}") }
    if is_shown { drawn.add("L{@coordinates(points[i])}") }
    is_pen_down = is_shown
  }

  drawn
}

fn Canvas.coordinates(self, point: Point) -> Text {
  projected = @project(point)
  "{number(projected.x)} {number(projected.y)}"
}

// Returns SVG path data for a rectangle of cells.
pub fn Canvas.rectangle(self, west: Int, north: Int, width: Int, height: Int) -> Text {
  from = @project(Point { x: F64(west), y: F64(north) })
  to = @project(Point { x: F64(west + width), y: F64(north + height) })
  "M{number(from.x)} {number(from.y)}H{number(to.x)}V{number(to.y)}H{number(from.x)}z"
}

// Returns a round distance in meters that's up to a third of the map's width, and its length there.
pub fn Canvas.scale_bar(self) -> (Int, F64) {
  room = F64(@window.width) * @cell_size / 3.0
  var meters = 1
  for power in 0..9 {
    for digit in [1, 2, 5] {
      if F64(digit * Int(10).pow(power)) <= room { meters = digit * Int(10).pow(power) }
    }
  }

  (meters, F64(meters) / @cell_size * @scale())
}

// Returns where on the map to put a marker for `point`: as near as it can be without covering one
// that's there already. If the map is too crowded for that, markers overlap.
pub fn Canvas.free_spot(self, point: Point, taken: [Point]) -> Point {
  wanted = @project(point)
  gap = 2.0 * marker_radius + 2.0
  for attempt in 0..80 {
    // Turning by the golden angle spreads the attempts evenly.
    (distance, angle) = (marker_radius * F64(attempt).sqrt(), 2.4 * F64(attempt))
    spot = Point { x: wanted.x + distance * angle.cos(), y: wanted.y + distance * angle.sin() }
    is_on_map = marker_radius <= spot.x <= @width() - marker_radius
      and marker_radius <= spot.y <= @height() - marker_radius
    if is_on_map and taken.all(other => (other.x - spot.x).hypot(other.y - spot.y) >= gap) {
      return spot
    }
  }

  wanted
}
