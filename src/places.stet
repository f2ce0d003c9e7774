// Reads the villages, their landmarks and the footpaths. All points are located by the frame.
import ./floodplain { Elevation }
import ./frame { Frame, Point, parse_coordinate }
import ./grid { Cell }
import ./problem { Problem }
import ./raster
import ./routes { End }
import ./sheet { Record }
import ./units

pub const villages_file = "villages.csv"
pub const landmarks_file = "landmarks.csv"
pub const paths_file = "paths.csv"

// People set out from `point`, and their routes from `start`.
pub data Village { name: Text, point: Point, start: End, landmarks: List<Landmark> }

// `row` is its position among the file's rows. A shelter has a `door`, where routes to it end.
pub data Landmark { row: Size, name: Text, point: Point, elevation: Elevation, door: End? }

pub fn Landmark.is_shelter(self) -> Bool { @door is not none }

// These two are as their files give them, which is before the paths are known.
pub data VillageRow { name: Text, point: Point, landmarks: List<LandmarkRow> }
pub data LandmarkRow { row: Size, name: Text, point: Point, elevation: Elevation, is_shelter: Bool }

// A path is made of all the rows that have its name, so each section may have its own height.
pub data Footpath { name: Text, sections: List<Section> }

// `row` is its position among the file's rows.
pub data Section { row: Size, points: List<Point>, cells: List<Cell>, elevation: Elevation }

pub fn parse_villages(villages_text: Str, landmarks_text: Str, frame: Frame) -> List<VillageRow> {
  var villages = Map<Text, VillageRow>()
  for record in sheet.read(villages_file, villages_text, ["name", "x", "y"]).records {
    name = record.name()
    if villages.has(name) {
      fail record.problem("there's already a village named \"{name}\"")
    }

    villages[name] = VillageRow { name, point: parse_point(record, frame), landmarks: [] }
  }

  if villages.is_empty() {
    fail Problem { file: villages_file, line: none, message: "there are no villages" }
  }

  columns = ["village", "name", "x", "y", "height", "shelter"]
  for row, record in sheet.read(landmarks_file, landmarks_text, columns).records {
    edit village = villages.get(record.cell("village"))
      else fail record.expected("village", "a name in {villages_file}")
    village.landmarks.push(LandmarkRow {
      row,
      name: record.name(),
      point: parse_point(record, frame),
      elevation: parse_elevation(record),
      is_shelter: parse_is_shelter(record),
    })
  }

  villages.values()
}

pub fn parse_paths(text: Str, frame: Frame) -> List<Footpath> {
  var paths = Map<Text, Footpath>()
  for row, record in sheet.read(paths_file, text, ["name", "height", "wkt"]).records {
    name = record.name()
    elevation = parse_elevation(record)
    edit path = paths.get_or_insert(name, Footpath { name, sections: [] })
    for points in record.shape(frame, [:lines], "a LINESTRING").parts {
      path.sections.push(Section {
        row,
        points,
        cells: raster.trace_line(frame, points),
        elevation,
      })
    }
  }

  paths.values()
}

fn parse_point(record: Record, frame: Frame) -> Point {
  x = parse_coordinate(record.cell("x")) else fail record.expected("x", "a number of meters")
  y = parse_coordinate(record.cell("y")) else fail record.expected("y", "a number of meters")
  frame.locate(Point { x, y })
}

fn parse_elevation(record: Record) -> Elevation {
  text = record.cell("height")
  if text.is_empty() { return :on_ground }
  if text.equals_no_case_ascii("unknown") { return :unknown }
  height =
    units.parse_height(text) else fail record.expected("height", "in meters, blank or \"unknown\"")
  :surveyed(height)
}

fn parse_is_shelter(record: Record) -> Bool {
  match record.cell("shelter").lower_ascii() {
    "yes" => true
    "no" | "" => false
    else => fail record.expected("shelter", "yes, no or blank")
  }
}
