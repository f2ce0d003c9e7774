// Reads a CSV file whose columns are found by name, and says where its mistakes are.
import csv
import ./frame { Frame }
import ./problem { Problem }
import ./wkt { Kind, Shape }

// Column names are in lower case.
pub data Sheet { columns: List<Text>, records: List<Record> }
pub type Record { file: Text, line: Int, cells: Map<Text, Text> }

// A needed column has to be there even if its cells may be blank, so that a misspelled heading
// doesn't pass for a column of blanks.
pub fn read(file: Str, text: Str, needed: [Str]) -> Sheet {
  sheet = read_csv(file, text) catch e {
    fail Problem { file, line: e.line, message: "{e.kind.message()}" }
  }

  for column in needed {
    if not sheet.columns.has(column) {
      fail Problem { file, line: none, message: "there's no column named \"{column}\"" }
    }
  }

  sheet
}

fn read_csv(file: Str, text: Str) -> Sheet {
  var reader = csv.named_reader(text, ',')
  reader.rename_columns(name => name.trim().lower_ascii())
  var records = List<Record>()
  while reader.next() {
    if reader.row.all(cell => cell.is_blank()) { continue }
    var cells = Map<Text, Text>()
    for i, column in reader.names { cells[column] = reader.row[i].trim() }
    records.push(Record { file, line: reader.line, cells })
  }

  Sheet { columns: reader.names.filter(column => not column.is_empty()), records }
}

pub fn Record.problem(self, take message: Text) -> Problem {
  Problem { file: @file, line: @line, message }
}

pub fn Record.cell(self, column: Str) -> Str {
  @cells.get(column) else panic("the column was checked when the sheet was read")
}

pub fn Record.expected(self, column: Str, wanted: Str) -> Problem {
  @problem("{column} has to be {wanted}, but it's \"{@cell(column)}\"")
}

pub fn Record.name(self) -> Text {
  if @cell("name").is_empty() { fail @problem("the name is blank") }
  @cell("name")
}

// Returns the shape in the wkt column, located by the frame.
pub fn Record.shape(self, frame: Frame, kinds: [Kind], wanted: Str) -> Shape {
  if wkt.parse(@cell("wkt")) is some(shape) and kinds.has(shape.kind) {
    return Shape {
      kind: shape.kind,
      parts: shape.parts.map(part => part.map(point => frame.locate(point))),
    }
  }

  fail @problem("wkt has to be {wanted}, with just an x and a y for each point")
}

test "headings may be in any case and order, and empty rows are skipped" {
  sheet = read("a.csv", "\u{feff}WKT, Name ,extra,,\r\n,,,,\r\nx,\" Ghat, old \",y,,\r\n", [
    "name", "wkt",
  ])
  expect sheet.columns == ["wkt", "name", "extra"]
  expect sheet.records.map(record => (record.line, record.name())) == [(3, "Ghat, old")]
}

test "a missing column or a short row is refused" {
  expect read("a.csv", each("", "name,hieght\n"), ["height"]) fails Problem { file: "a.csv", .. }
  expect read("a.csv", "name,x\na,1\nb\n", []) fails Problem { line: 3, .. }
}
