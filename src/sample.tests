// Small surveys, whose thresholds can be worked out by hand, and the way from one to its card.
import ./card { Card, make_cards }
import ./floodplain { Floodplain }
import ./survey { Survey }

// The text of each of a survey's files, by its name.
pub type Files = Map<Text, Text>

pub fn loaded(files: Files) -> Survey { survey.load(name => files[name]) }

pub fn first_card(files: Files) -> Card {
  inputs = loaded(files)
  make_cards(inputs, Floodplain(inputs.terrain))[0]
}

// The river runs down the west side, 50 cm below the gauge, and an embankment runs down the middle.
const sample_texts: List<(Text, Text)> = [
  (
    "ground.asc",
    """
      ncols 6
      nrows 3
      xllcorner 0
      yllcorner 0
      cellsize 100
      -9999 8.009 8.2 8.0 9.75 -9999
      -9999 7.000 8.2 8.0 9.60 12.00
      -9999 8.500 8.2 8.0 9.90 10.25
      """,
  ),
  ("rivers.csv", "name,wkt\nJamuna,\"LINESTRING (50 0, 50 300)\"\n"),
  ("gauge.csv", "reading,Jamuna\n8,7.5\n12,11.5\n"),
  ("embankments.csv", "name,crest,wkt\nBund,9.5,\"LINESTRING (250 0, 250 300)\"\n"),
  ("villages.csv", "name,x,y\nChar Para,450,150\n"),
  (
    "landmarks.csv",
    """
      village,name,x,y,height,shelter
      Char Para,School,550,150,,yes
      Char Para,Mosque,450,50,,
      Char Para,Ghat,150,150,,
      Char Para,Clinic,550,250,,yes
      Char Para,Market,350,150,10.02,
      """,
  ),
  (
    "paths.csv",
    """
      name,height,wkt
      School lane,,"LINESTRING (450 150, 550 150)"
      Clinic lane,,"LINESTRING (450 150, 450 250, 550 250)"
      """,
  ),
]

// Returns the sample, with these rows added to two of its files.
pub fn sample_files(landmarks: Str = "", paths: Str = "") -> Files {
  var files = Map.of_pairs(sample_texts)
  files["landmarks.csv"].add("\n{landmarks}")
  files["paths.csv"].add("\n{paths}")
  files
}

// A survey of one village, Para, for a test to fill in. Each text is a file's rows.
pub data Plot {
  cell_size: Int = 10,
  ground: List<Text>,
  rivers: Text = `River,"LINESTRING (5 1, 5 29)"`,
  gauge: Text = "reading,River\n8,8\n14,14",
  embankments: Text = "",
  villages: Text = "Para,65,15",
  landmarks: Text,
  paths: Text = "",
}

pub fn Plot.files(self) -> Files {
  size = "ncols {@ground[0].words().count()}\nnrows {@ground.size}\ncellsize {@cell_size}"
  Map.of_pairs([
    ("ground.asc", "{size}\nxllcorner 0\nyllcorner 0\n{@ground.join("\n")}"),
    ("rivers.csv", "name,wkt\n{@rivers}"),
    ("gauge.csv", @gauge),
    ("embankments.csv", "name,crest,wkt\n{@embankments}"),
    ("villages.csv", "name,x,y\n{@villages}"),
    ("landmarks.csv", "village,name,x,y,height,shelter\n{@landmarks}"),
    ("paths.csv", "name,height,wkt\n{@paths}"),
  ])
}

// All of the ground is at 9 m, and the river is in the southwest corner.
pub fn lowland(villages: Str, landmarks: Str, paths: Str) -> Plot {
  Plot {
    ground: List.filled(6, "9 ".repeat(10)),
    rivers: "River,POINT (5 5)",
    villages,
    landmarks,
    paths,
  }
}

// The rows of forecasts that rise for a day. The lowland is dry at 8 m, and its table ends at 14 m.
pub const rise_8_to_12 = "2027-07-14 06:00,8.00\n2027-07-15 06:00,12.00"
pub const rise_8_to_14 = "2027-07-14 06:00,8.00\n2027-07-15 06:00,14.00"
pub const rise_10_to_12 = "2027-07-14 06:00,10.00\n2027-07-15 06:00,12.00"

// `place` is an x and a y, as in "75 85".
pub fn gap_warning(name: Str, place: Str, other: Str) -> Text {
  "\"{name}\" ends at ({place}), short of \"{other}\", but the grid closes that gap. Join them, or give what's between them its own row"
}

pub fn buried_warning(name: Str, place: Str) -> Text {
  "\"{name}\" ends inside a higher bank at ({place}), so it may let no water in. Draw it through the bank, from low ground to low ground"
}
