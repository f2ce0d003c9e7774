// Lays a grid under a drawing at random. A test's answer follows from the drawing itself, so it has
// to be the same however the grid lies.
import math { pi }
import random { Rng }
import ./frame { Point }
import ./sample { Plot }

// The drawing is turned about its origin, which is in the middle of the grid.
pub data Scene { cell_size: Int, side: Size, origin: Point, degrees: F64 }

pub fn some_number(edit rng: Rng, low: F64, high: F64) -> F64 { low + rng.float() * (high - low) }

pub fn at(x: F64, y: F64) -> Point { Point { x, y } }

// Angles run anticlockwise from the east.
pub fn toward(from: Point, degrees: F64, meters: F64) -> Point {
  angle = degrees * pi / 180.0
  at(from.x + meters * angle.cos(), from.y + meters * angle.sin())
}

// The grid has room for all that's within `meters` of the origin. A third of the scenes are lined
// up with it, so that lines run along the cells' edges and through their corners.
pub fn Scene.new(edit rng: Rng, cell_size: Int, meters: Int) -> Scene {
  half = meters / cell_size + 2
  (x, y, degrees) = if rng.chance(0.33) {
    (F64(rng.below(2)) / 2.0, F64(rng.below(2)) / 2.0, F64(45 * rng.below(8)))
  } else {
    (rng.float(), rng.float(), 360.0 * rng.float())
  }

  origin = at((F64(half) + x) * F64(cell_size), (F64(half) + y) * F64(cell_size))
  Scene { cell_size, side: Size(2 * half + 1), origin, degrees }
}

// It's rounded, so that a point on a line along a cell's edge is in the same cell as that line.
pub fn Scene.position(self, point: Point, separator: Str = ",") -> Text {
  placed = toward(toward(@origin, @degrees, point.x), @degrees + 90.0, point.y)
  "{placed.x.to_fixed(9)}{separator}{placed.y.to_fixed(9)}"
}

// A row of embankments.csv or paths.csv.
pub data Row { name: Text, height: Text, points: List<Point> }

pub fn Row.new(name: Str, height: Str, points: [Point]) -> Row { Row { name, height, points } }

// The rows are written in any order, and each line either way round.
pub fn Scene.rows(self, edit rng: Rng, take rows: List<Row>) -> Text {
  rng.shuffle(edit rows)
  var text = ""
  for row in rows {
    var corners = row.points.map(point => @position(point, " "))
    if rng.chance(0.5) { corners.reverse() }
    text.add("{row.name},{row.height},\"LINESTRING ({corners.join(", ")})\"\n")
  }

  text
}

// All of the ground is at 9 m, and the river is in the grid's southwest corner.
pub fn Scene.plot(self) -> Plot {
  Plot {
    cell_size: @cell_size,
    ground: List.filled(@side, "9 ".repeat(@side)),
    rivers: "River,POINT (0.5 0.5)",
    landmarks: "",
  }
}
