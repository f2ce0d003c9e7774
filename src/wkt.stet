// Reads shapes in well-known text, such as `LINESTRING (10 20, 30 40)`.
import ./frame { Point, parse_coordinate }

pub type Kind = points | lines | area

// Each part is a single point, a line, or one of an area's closed rings.
pub data Shape { kind: Kind, parts: List<List<Point>> }

// `depth` is how many parentheses surround each list of points.
table Keyword     | kind: Kind | depth: Int {
  point           | :points    | 1
  linestring      | :lines     | 1
  multilinestring | :lines     | 2
  polygon         | :area      | 2
  multipolygon    | :area      | 3
}

pub fn parse(text: Str) -> Shape? {
  start = try text.find('(')
  keyword = try Keyword.from_name(text[..start].trim().lower_ascii())
  var lists: List<Str> = [text[start..].trim()]
  for _ in 1..keyword.depth {
    var inner = List<Str>()
    for list in lists { inner.append(try items(list)) }
    lists = inner
  }

  var parts = List<List<Point>>()
  for list in lists {
    var points = List<Point>()
    for item in try items(list) { points.push(try parse_point(item)) }
    if not is_whole(keyword.kind, points) { return none }
    parts.push(points)
  }

  Shape { kind: keyword.kind, parts }
}

// Splits "(a, (b, c))" into "a" and "(b, c)".
fn items(list: Str) -> List<Str>? {
  inside = try (try list.strip_prefix("(")).strip_suffix(")")
  var found = List<Str>(), start = 0, depth = 0
  for at, byte in inside.bytes {
    if byte == '(' { depth += 1 }
    if byte == ')' { depth -= 1 }
    if byte == ',' and depth == 0 {
      found.push(inside[start..at].trim())
      start = at + 1
    }
  }

  found.push(inside[start..].trim())
  found
}

fn parse_point(text: Str) -> Point? {
  [x, y] = text.words().list() else return none
  Point { x: try parse_coordinate(x), y: try parse_coordinate(y) }
}

fn is_whole(kind: Kind, points: [Point]) -> Bool {
  match kind {
    :points => points.size == 1
    :lines => points.size >= 2
    :area => points.size >= 4 and points.first() == points.last()
  }
}

test "each kind of shape is read" {
  expect parse(" point(1 -2.5) ") == Shape { kind: :points, parts: [[Point { x: 1.0, y: -2.5 }]] }
  (text, kind, sizes) = each(
    ("LINESTRING (0 0, 1 1,2 0)", Kind.lines, "[3]"),
    ("MultiLineString ((0 0, 1 1), (5 5, 6 6, 7 7))", Kind.lines, "[2, 3]"),
    ("POLYGON ((0 0, 9 0, 9 9, 0 0), (5 1, 8 1, 8 4, 5 1))", Kind.area, "[4, 4]"),
    ("MULTIPOLYGON (((0 0, 1 0, 1 1, 0 0)), ((5 5, 6 5, 6 6, 5 6, 5 5)))", Kind.area, "[4, 5]"),
  )
  shape = parse(text) else panic("it's well formed")
  expect shape.kind == kind and "{shape.parts.map(part => part.size)}" == sizes
}

test "a malformed shape is refused" {
  text = each(
    "",
    "POINT EMPTY",
    "POINT ()",
    "POINT (1 2, 3 4)",
    "POINT Z (1 2 3)",
    "POINT (1e99 0)",
    "LINESTRING (0 0)",
    "LINESTRING (0 0, 1 1",
    "LINESTRING (0 0, 1 1) (2 2)",
    "LINESTRING ((0 0, 1 1))",
    "POLYGON ((0 0, 1 0, 1 1, 0 1))",
    "CIRCLE (0 0)",
  )
  expect parse(text) is none
}
