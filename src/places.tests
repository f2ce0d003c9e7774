const square = Frame { west: 0.0, south: 0.0, cell_size: 10.0, width: 4, height: 4 }
const two_villages = "name,x,y\nচরপাড়া,5,5\nEast,35,5\n"
const heading = "village,name,x,y,height,shelter\n"

fn complaint(villages: Str, landmark: Str) -> Text {
  _ = parse_villages(villages, heading + landmark, square) catch problem {
    return problem.describe()
  }

  "accepted"
}

test "each landmark goes to its village" {
  landmarks = heading + "East,School,15,35,9.5,Yes\nচরপাড়া,Well,5,5,,\nEast,Ghat,5,5,unknown,no\n"
  [west, east] = parse_villages(two_villages, landmarks, square) else panic("there are two")
  expect west.landmarks.map(landmark => landmark.elevation) == [:on_ground]
  expect east.landmarks == [
    LandmarkRow {
      row: 0,
      name: "School",
      point: Point { x: 1.5, y: 0.5 },
      elevation: :surveyed(9500),
      is_shelter: true,
    },
    LandmarkRow {
      row: 2,
      name: "Ghat",
      point: Point { x: 0.5, y: 3.5 },
      elevation: :unknown,
      is_shelter: false,
    },
  ]
}

test "a landmark that can't be placed is refused, so that it isn't left off its card" {
  expect complaint(two_villages, "Eest,Well,5,5,,")
    == `landmarks.csv, line 2: village has to be a name in villages.csv, but it's "Eest"`
  expect complaint(two_villages, "East,Well,,5,,").contains("x has to be")
  expect complaint(two_villages, "East,Well,5,north,,").contains("y has to be")
  expect complaint(two_villages, "East,,5,5,,").contains("the name is blank")
  expect complaint(two_villages, "East,Well,5,5,-9999,").contains("height has to be")
  expect complaint(two_villages, "East,Well,5,5,,y").contains("shelter has to be")
}

test "there has to be a village, and each needs its own name" {
  expect complaint("name,x,y", "") == "villages.csv: there are no villages"
  expect complaint(two_villages + "East,1,1", "")
    == `villages.csv, line 4: there's already a village named "East"`
}

test "rows with one name are sections of one path" {
  text = """
    name,height,wkt
    Road,,"MULTILINESTRING ((5 5, 15 5), (25 5, 35 5))"
    Lane,,"LINESTRING (5 5, 5 35)"
    Road,9,"LINESTRING (15 5, 25 5)"
    """
  paths = parse_paths(text, square)
  expect paths.map(path => path.name) == ["Road", "Lane"]
  expect paths[0].sections.map(section => section.elevation)
    == [:on_ground, :on_ground, :surveyed(9000)]
}
