import ./sample { first_card, sample_files }

fn card_with(landmarks: Str = "", paths: Str = "") -> Card {
  first_card(sample_files(landmarks, paths))
}

fn route_to(card: Card, name: Str) -> Route? {
  shelter = card.shelters.first_where(each => card.places[each.place].landmark.name == name)
    else panic("it's a shelter")
  shelter.route
}

test "landmarks and paths are in flooding order, after those of unknown height" {
  card = card_with()
  expect card.places.map(place => (place.landmark.name, place.outlook.earliest)) == [
    ("Clinic", :unknown),
    ("Ghat", :already),
    ("Mosque", :at(1040)),
    ("Market", :at(1052)),
    ("School", :beyond),
  ]
  expect card.paths.map(entry => (entry.path.name, entry.outlook.earliest))
    == [("Clinic lane", :unknown), ("School lane", :at(1010))]
}

test "a dry shelter is cut off when its path goes under" {
  card = card_with()
  expect card.shelters.map(shelter => card.places[shelter.place].landmark.name)
    == ["School", "Clinic"]
  expect route_to(card, "School")
    == Route { paths: ["School lane"], cut_off: :at(1010), weakest: :path("School lane") }
  expect route_to(card, "Clinic")?.cut_off == :unknown
}

test "a raised path keeps a shelter in reach, until the shelter itself goes under" {
  card = card_with(
    "Char Para,Mound,550,50,,yes",
    "Causeway,11,\"LINESTRING (450 150, 500 160, 550 150)\"\nSpur,11.2,\"LINESTRING (550 150, 550 50)\"",
  )
  expect route_to(card, "School")?.cut_off == :at(1150)
  expect route_to(card, "Mound")
    == Route { paths: ["Causeway", "Spur"], cut_off: :at(1075), weakest: :shelter }
}

test "of two rows for the same line, the lower counts" {
  card = card_with(paths: `Causeway,11,"LINESTRING (450 150, 550 150)"`)
  expect route_to(card, "School")?.cut_off == :at(1010)
}

test "a shelter that no path reaches has no route" {
  expect route_to(card_with("Char Para,Mound,550,50,,yes"), "Mound") is none
}

test "paths that meet off the grid are never shown as a dry way" {
  card = card_with(
    "Char Para,Mound,550,50,12,yes",
    "Out,12,\"LINESTRING (450 150, 700 150)\"\nBack,12,\"LINESTRING (700 150, 700 50, 550 50)\"",
  )
  expect route_to(card, "Mound")?.cut_off == :unknown
}

test "each section of a path has its own height" {
  (height, expected) = each(("9.7", Onset.at(1020)), ("unknown", Onset.unknown))
  card = card_with(
    "Char Para,Mound,350,50,12,yes",
    "Dyke,12,\"LINESTRING (450 150, 450 50)\"\nDyke,{height},\"LINESTRING (450 50, 350 50)\"",
  )
  expect card.paths.first_where(entry => entry.path.name == "Dyke")?.outlook.earliest == expected
  expect route_to(card, "Mound")?.cut_off == expected
}

test "a route can't step over a low section that's shorter than a cell" {
  (height, expected) = each(("9.7", Onset.at(1020)), ("unknown", Onset.unknown))
  card = card_with(
    "Char Para,Mound,350,40,12,yes",
    """
      Dyke,12,"LINESTRING (450 150, 450 70)"
      Footbridge,{height},"LINESTRING (450 70, 450 40)"
      Dyke,12,"LINESTRING (450 40, 350 40)"
      """,
  )
  expect route_to(card, "Mound") == Route {
    paths: ["Dyke", "Footbridge", "Dyke"],
    cut_off: expected,
    weakest: :path("Footbridge"),
  }
}

test "when every way has a part of unknown height, the one that's otherwise highest is named" {
  card = card_with(
    "Char Para,Mound,350,50,12,yes",
    """
      Field path,9.7,"LINESTRING (450 150, 350 150)"
      Dyke,12,"LINESTRING (450 150, 450 250, 350 250, 350 150)"
      Bridge,unknown,"LINESTRING (350 150, 350 50)"
      """,
  )
  expect route_to(card, "Mound")
    == Route { paths: ["Dyke", "Bridge"], cut_off: :unknown, weakest: :path("Bridge") }
}

type Meters = Int where 1 <= it < 300
type Percent = Int where 0 <= it <= 100
type Surface = Int where 9 <= it <= 12

// The answer here follows from the road itself, whatever cells it falls in.
test "a shelter at the end of a straight road is cut off as soon as any section is under" (
  from: (Meters, Meters),
  to: (Meters, Meters),
  joints: [Percent; 3],
  surfaces: [Surface?; 4],
) {
  points = [0, joints[0], joints[1], joints[2], 100].sorted().map(percent => {
    share = F64(percent) / 100.0
    "{F64(from.0) + F64(to.0 - from.0) * share} {F64(from.1) + F64(to.1 - from.1) * share}"
  })

  sections = List.filled_by(4, i => {
    height = surfaces[i].map(meters => "{meters}") else "unknown"
    "Road {i},{height},\"LINESTRING ({points[i]}, {points[i + 1]})\""
  })

  var files = sample_files()
  files["ground.asc"] =
    "ncols 6\nnrows 3\nxllcorner 0\nyllcorner 0\ncellsize 100\n{"1 ".repeat(18)}"
  files["embankments.csv"] = "name,crest,wkt"
  files["villages.csv"] = "name,x,y\nChar,{from.0},{from.1}"
  files["landmarks.csv"] = "village,name,x,y,height,shelter\nChar,Mound,{to.0},{to.1},20,yes"
  files["paths.csv"] = "name,height,wkt\n{sections.join("\n")}"
  card = first_card(files)
  expect route_to(card, "Mound")?.cut_off == card.paths[0].outlook.earliest
}

test "a route doesn't jump from the end of one line to the start of the next" {
  card = card_with(
    "Char Para,Mound,350,50,12,yes",
    "Dyke,12,\"LINESTRING (450 150, 550 150)\"\n{each("Dyke", "Spur")},12,\"LINESTRING (550 50, 350 50)\"",
  )
  expect route_to(card, "Mound") is none
}

test "the maps show the whole of a route, however far round it goes" {
  var files = sample_files()
  files["ground.asc"] =
    "ncols 30\nnrows 3\nxllcorner 0\nyllcorner 0\ncellsize 100\n{"12 ".repeat(90)}"
  files["paths.csv"] =
    "name,height,wkt\nLoop,,\"LINESTRING (450 150, 450 50, 2950 50, 2950 150, 550 150)\""
  card = first_card(files)
  expect route_to(card, "School")?.cut_off == :beyond
  expect card.window.has(Cell { column: 29, row: 1 })
}
