// Draws random lines that keep to whole meters, and finds the warnings about their ends slowly, by
// comparing them point by point. It must share no code with the program.
import random { Rng }
import ./drawn { decimal }
import ./frame { Point }
import ./grid { Cell }
import ./sample { buried_warning, gap_warning }

// The grid has this many rows and columns.
pub const side = 6

// `marks` has a point for each meter of the line.
data Stroke { corners: List<Point>, marks: List<Point> }
data Row { name: Text, height: Int?, strokes: List<Stroke> }

// Heights are in millimeters, or none if they're unknown.
pub type Lattice { pub readonly cell_size: Int, ground: List<List<Int?>>, rows: List<Row> }

// Rows share names, so that a file's order differs from that of its paths.
pub fn Lattice.new(edit rng: Rng) -> Lattice {
  cell_size = [1, 2, 3, 7][rng.below(4)]
  rows = List.filled_by(1 + rng.below(6), _ => Row {
    name: "Line {rng.below(4)}",
    height: some_height(edit rng),
    strokes: List.filled_by(1 + rng.below(2), _ => some_stroke(edit rng, side * cell_size)),
  })

  ground = List.filled_by(side, _ => List.filled_by(side, _ => some_height(edit rng)))
  Lattice { cell_size, ground, rows }
}

fn some_height(edit rng: Rng) -> Int? {
  if rng.chance(0.15) { none } else { rng.choice([-501, -500, 0, 2000]) }
}

fn meters(height: Int?, if_unknown: Str) -> Text { decimal(height else return if_unknown, 3) }

pub fn Lattice.ground_rows(self) -> List<Text> {
  @ground.map(row => row.map(height => meters(height, "-9999")).join(" "))
}

// It may leave the grid, turn back on itself, or have no length.
fn some_stroke(edit rng: Rng, meters_across: Int) -> Stroke {
  var at = Point { x: F64(rng.between(-1, meters_across)), y: F64(rng.between(-1, meters_across)) }
  var stroke = Stroke { corners: [at], marks: [at] }
  for _ in 0..=rng.below(6) {
    (east, north) = [(1.0, 0.0), (-1.0, 0.0), (0.0, 1.0), (0.0, -1.0)][rng.below(4)]
    for _ in 0..rng.below(meters_across * 3 / 4) {
      at = Point { x: at.x + east, y: at.y + north }
      stroke.marks.push(at)
    }

    stroke.corners.push(at)
  }

  stroke
}

fn place(point: Point) -> Text { "{point.x} {point.y}" }

// Returns the rows of embankments.csv or paths.csv.
pub fn Lattice.text(self) -> Text {
  @rows
    .map(row => {
      parts =
        row.strokes.map(stroke => "({stroke.corners.map(corner => place(corner)).join(", ")})")
      "{row.name},{meters(row.height, "unknown")},\"MULTILINESTRING ({parts.join(", ")})\""
    })
    .join("\n")
}

// Returns none for a point that's off the grid.
fn Lattice.cell_of(self, point: Point) -> Cell? {
  column = (try point.x.to_int()).floor_div(@cell_size)
  row = (side * @cell_size - try point.y.to_int()).floor_div(@cell_size)
  if 0 <= column < side and 0 <= row < side { Cell { column, row } } else { none }
}

fn squared_distance(a: Point, b: Point) -> F64 { (a.x - b.x).powi(2) + (a.y - b.y).powi(2) }

// Returns the marks within three cell widths of `end`, and the points between marks at which the
// line crosses that circle.
fn Lattice.near(self, marks: [Point], end: Point) -> List<Point> {
  limit = F64(3 * @cell_size).powi(2)
  var points = List<Point>()
  for i, mark in marks {
    if squared_distance(mark, end) > limit { continue }
    points.push(mark)
    for next in marks[max(i - 1, 0)..min(i + 2, marks.size)] {
      if squared_distance(next, end) <= limit { continue }
      points.push(
        if next.y == mark.y {
          Point { ..mark, x: end.x + (next.x - mark.x) * (limit - (mark.y - end.y).powi(2)).sqrt() }
        } else {
          Point { ..mark, y: end.y + (next.y - mark.y) * (limit - (mark.x - end.x).powi(2)).sqrt() }
        }
      )
    }
  }

  points
}

fn meet(a: [Point], b: [Point]) -> Bool {
  a.any(here => b.any(there => squared_distance(here, there) <= 1.0))
}

data Line { name: Text, marks: List<Point> }

// The grid joins lines whose cells are up to `cells_apart` from each other.
pub fn Lattice.gap_warnings(self, cells_apart: Int) -> List<Text> {
  lines =
    @rows.flat_map(row => row.strokes.map(stroke => Line { name: row.name, marks: stroke.marks }))
  var warnings = List<Text>()
  for index, line in lines {
    // A line that ends where it starts has one end.
    is_closed = line.marks.first() == line.marks.last()
    for marks in [line.marks, line.marks.reversed()].first_items(if is_closed { 1 } else { 2 }) {
      end = marks[0]
      home = @cell_of(end) else continue
      exit = marks.find_where(mark => @near([mark], end).is_empty()) else marks.size
      var others = copy lines
      others[index].marks = copy marks[exit..]
      if others.any(other => meet([end], other.marks)) { continue }
      tip = @near(marks.first_items(exit + 1), end)
      joined = others.filter(other => other.marks.filter_map(mark => @cell_of(mark)).any(cell => {
        max((cell.column - home.column).abs(), (cell.row - home.row).abs()) <= cells_apart
      }))

      nearest = joined
          .filter(other => not meet(tip, @near(other.marks, end)))
          .min_by(
            other => other.marks.map(mark => squared_distance(mark, end)).min()
              else panic("it has a cell")
          )
        else continue
      warnings.push(gap_warning(line.name, place(end), nearest.name))
    }
  }

  warnings
}

// Takes the rows as embankments.
pub fn Lattice.buried_warnings(self) -> List<Text> {
  @rows.filter_map(row => {
    ends = row.strokes.flat_map(stroke => [stroke.marks[0], stroke.marks.reversed()[0]])
    buried = try ends.first_where(end => {
      cell = @cell_of(end) else return false
      is_below(row.height, @ground[cell.row][cell.column], 500) and @rows.any(other => {
        is_below(row.height, other.height, 0)
          and other.strokes.any(stroke => stroke.marks.any(mark => @cell_of(mark) == cell))
      })
    })

    buried_warning(row.name, place(buried))
  })
}

fn is_below(low: Int?, high: Int?, margin: Int) -> Bool {
  match (low, high) {
    (_, none) => false
    (none, _) => true
    (some(a), some(b)) => b - a > margin
  }
}
