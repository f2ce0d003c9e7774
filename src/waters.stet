// Reads the rivers, their relation to the gauge, and the embankments that hold them back.
import ./floodplain { Embankment, Stretch }
import ./frame { Frame }
import ./gauge { Relation, Row }
import ./problem { Problem }
import ./raster
import ./sheet { Record, Sheet }
import ./units { Height }

pub const rivers_file = "rivers.csv"
pub const gauge_file = "gauge.csv"
pub const embankments_file = "embankments.csv"

// Returns at least one stretch. Their relations all have the same readings.
pub fn parse_stretches(rivers_text: Str, gauge_text: Str, frame: Frame) -> List<Stretch> {
  levels = sheet.read(gauge_file, gauge_text, ["reading"])
  columns = levels.columns.filter(column => column != "reading")
  var stretches = Map<Text, Stretch>()
  for record in sheet.read(rivers_file, rivers_text, ["name", "wkt"]).records {
    name = record.name()
    column = name.lower_ascii()
    if not columns.has(column) {
      fail record.problem("{gauge_file} has no column of levels for \"{name}\"")
    }

    shape = record.shape(frame, [:points, :lines, :area], "a POINT, a LINESTRING or a POLYGON")
    cells = raster.cover(frame, shape)
    if cells.is_empty() { fail record.problem("\"{name}\" is off the grid") }
    edit stretch = stretches.get_or_insert_by(column, () => Stretch {
      name,
      relation: parse_relation(levels, column),
      cells: [],
    })

    stretch.cells.append(cells)
  }

  // A river that was left out would leave its villages looking dry.
  if columns.first_where(column => not stretches.has(column)) is some(column) {
    fail Problem {
      file: gauge_file,
      line: none,
      message: "\"{column}\" isn't a name in {rivers_file}",
    }
  }

  if stretches.is_empty() {
    fail Problem { file: rivers_file, line: none, message: "there are no rivers" }
  }

  stretches.values()
}

fn parse_relation(levels: Sheet, column: Str) -> Relation {
  rows = levels.records.map(record => Row {
    reading: units.parse_reading(record.cell("reading"))
      else fail record.expected("reading", "in meters, to the centimeter"),
    level: units.parse_level(record.cell(column))
      else fail record.expected(column, "a level in meters"),
  })

  Relation(rows) catch fault {
    fail match fault {
      :too_few_rows => Problem {
        file: gauge_file,
        line: none,
        message: "it needs at least two readings",
      }
      :reading_not_higher(row) =>
        levels.records[row].problem("each reading has to be higher than the one before")
      :level_falls(row) =>
        levels.records[row].problem("the level of \"{column}\" falls as the gauge rises")
    }
  }
}

pub fn parse_embankments(text: Str, frame: Frame) -> List<Embankment> {
  sheet.read(embankments_file, text, ["name", "crest", "wkt"]).records.map(record => {
    shape = record.shape(frame, [:lines], "a LINESTRING")
    Embankment {
      name: record.name(),
      crest: parse_crest(record),
      lines: shape.parts,
      cells: raster.cover(frame, shape),
    }
  })
}

fn parse_crest(record: Record) -> Height? {
  crest = record.cell("crest")
  if crest.is_empty() or crest.equals_no_case_ascii("unknown") { return none }
  units.parse_height(crest)
    else fail record.expected("crest", "a height in meters, blank or \"unknown\"")
}
