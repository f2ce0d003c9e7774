// Reads ground heights from an Esri ASCII grid, which any GIS can export.
import ./frame { Frame, parse_coordinate }
import ./grid { Cell, Grid }
import ./problem { Problem }
import ./units { Height }

pub const file_name = "ground.asc"

// A height is none where it's unknown.
pub data Ground { frame: Frame, heights: Grid<Height?> }

const header_keys: List<Text> = [
  "ncols", "nrows", "xllcorner", "xllcenter", "yllcorner", "yllcenter", "cellsize", "nodata_value",
]

// The format gives this meaning to -9999 unless the header names another value.
const default_no_data = "-9999"

// A smaller cell means that the grid is in degrees, and distances on the maps would be nonsense.
const min_cell_size = 0.01

type Header { values: Map<Text, Text>, line_count: Size }

fn mistake(line: Int?, take message: Text) -> Problem { Problem { file: file_name, line, message } }

pub fn parse(text: Str) -> Ground {
  lines = text.trim_prefix("\u{feff}").lines()
  header = parse_header(lines)
  frame = header.frame()
  no_data = header.no_data()

  // Counting first means that a wrong header can't ask for more memory than the file needs.
  count = lines[header.line_count..].sum(line => line.words().count())
  if frame.width.checked_mul(frame.height) != count {
    fail mistake(
      none,
      "expected {frame.height} rows of {frame.width} heights, but found {count} heights",
    )
  }

  var heights = Grid.filled<Height?>(frame.width, frame.height, none), next = 0
  for index in header.line_count..lines.size {
    for word in lines[index].words() {
      cell = Cell { column: next % frame.width, row: next / frame.width }
      next += 1
      if is_nan(word) or (no_data is not none and word.to_float() == no_data) { continue }
      height =
        units.parse_height(word) else fail mistake(index + 1, "\"{word}\" isn't a height in meters")
      heights.set(cell, height)
    }
  }

  Ground { frame, heights }
}

fn is_nan(word: Str) -> Bool { word.trim_prefix("-").equals_no_case_ascii("nan") }

fn parse_header(lines: [Str]) -> Header {
  var values = Map<Text, Text>()
  for index, line in lines {
    first = line.words().first() else continue
    if not first[0].is_letter() or is_nan(first) { return Header { values, line_count: index } }
    key = first.lower_ascii()
    if not header_keys.has(key) {
      fail mistake(index + 1, "\"{first}\" isn't part of an ASCII grid's header")
    }

    if values.has(key) { fail mistake(index + 1, "{key} is given twice") }
    [_, value] = line.words().list() else fail mistake(index + 1, "{key} needs one value")
    values[key] = value
  }

  Header { values, line_count: lines.size }
}

fn Header.value(self, key: Str) -> Str {
  @values.get(key) else fail mistake(none, "the header has no {key}")
}

fn Header.count(self, key: Str) -> Size {
  if @value(key).to_int() is some(count) and count > 0 and Size.of(count) is some(size) {
    return size
  }

  fail mistake(none, "{key} has to be a whole number above 0")
}

fn Header.distance(self, key: Str) -> F64 {
  parse_coordinate(@value(key)) else fail mistake(none, "{key} has to be a number of meters")
}

// The header places either the corner of the southwest cell or its center.
fn Header.edge(self, axis: Str, cell_size: F64) -> F64 {
  corner = "{axis}llcorner"
  center = "{axis}llcenter"
  if not @values.has(center) { return @distance(corner) }
  if @values.has(corner) {
    fail mistake(none, "the header has both {corner} and {center}")
  }

  @distance(center) - cell_size / 2.0
}

fn Header.frame(self) -> Frame {
  (width, height) = (@count("ncols"), @count("nrows"))
  cell_size = @distance("cellsize")
  if cell_size < min_cell_size {
    fail mistake(
      none,
      "cellsize has to be in meters, and at least {min_cell_size}. If the grid is in degrees, project it first",
    )
  }

  Frame { west: @edge("x", cell_size), south: @edge("y", cell_size), cell_size, width, height }
}

// Returns none if only NaN marks an unknown height.
fn Header.no_data(self) -> F64? {
  word: Str = @values.get("nodata_value") else default_no_data
  if is_nan(word) { return none }
  word.to_float() else fail mistake(none, "nodata_value has to be a number")
}
