// Villages and shelters that are a few steps from a path.
import server/scenarios
import /src/main { bulletin_of, outcome_of, results_of }
import /src/sample { Plot, rise_10_to_12, rise_8_to_12, rise_8_to_14 }
import /src/tables_check { table_rows }

// The land is high in the west and the east. Between them it falls toward the river in the south.
fn valley(villages: Str, landmarks: Str, paths: Str) -> Plot {
  heights: List<Text> = ["12.5", "12", "11.5", "11", "10.5"]
  slope = heights.map(height => "15 15 15 {height} {height} {height} {height} 15 15 15")
  Plot {
    ground: slope + ["7 ".repeat(10)],
    rivers: `River,"LINESTRING (1 5, 99 5)"`,
    villages,
    landmarks,
    paths,
  }
}

test "a shelter is joined to the end of its path" with scenarios {
  villages = "Para,15,25"
  landmarks = """
    Para,School,83,25,,yes
    Para,Well,35,15,,
    """
  paths = `Lane,,"LINESTRING (15 25, 77 25)"`
  expected = "Para,leave,2027-07-14 18:00,School,Lane,Well,2027-07-14 12:00,1,0,1"
  expect bulletin_of(valley(villages, landmarks, paths), rise_10_to_12) == expected
}

test "villages and shelters are joined along a path's length" with scenarios {
  villages = """
    Danga,75,32
    Para,15,32
    """
  landmarks = """
    Danga,School,85,33,,yes
    Para,School,85,33,,yes
    """
  paths = """
    Lane,,"LINESTRING (5 27, 55 27)"
    Road,,"LINESTRING (55 27, 95 27)"
    """
  expected = """
    Para,leave,2027-07-14 17:00,School,"Lane, then Road",,,0,0,1
    Danga,open,,School,Road,,,0,0,1
    """
  expect bulletin_of(valley(villages, landmarks, paths), rise_10_to_12, "--lead 60") == expected
}

test "a join reaches 8 m, and serves nobody else in its cell" with scenarios {
  villages = """
    Para,15,25
    Char,15,25
    Danga,15,25
    """
  landmarks = """
    Para,School,83,25,,yes
    Char,Madrasa,83.1,25,,yes
    Danga,College,81,31,,yes
    """
  paths = `Lane,,"LINESTRING (15 25, 75 25)"`
  expected = """
    Char,unknown,,Madrasa,,,,0,0,1
    Danga,unknown,,College,,,,0,0,1
    Para,leave,2027-07-14 18:00,School,Lane,,,0,0,1
    """
  expect bulletin_of(valley(villages, landmarks, paths), rise_10_to_12) == expected
}

test "the nearest path is joined, or the first row among equals" with scenarios {
  villages = """
    Danga,15,36
    Char,15,35
    Para,15,34
    """
  landmarks = """
    Danga,School,85,35,,yes
    Char,School,85,35,,yes
    Para,School,85,35,,yes
    """
  paths = """
    Low lane,,"LINESTRING (5 29, 85 29, 85 35)"
    High road,,"LINESTRING (5 41, 85 41, 85 35)"
    """
  expected = """
    Char,leave,2027-07-14 18:00,School,Low lane,,,0,0,1
    Para,leave,2027-07-14 18:00,School,Low lane,,,0,0,1
    Danga,leave,2027-07-15 06:00,School,High road,,,0,0,1
    """
  expect bulletin_of(valley(villages, landmarks, paths), rise_10_to_12) == expected
}

test "a point that's off the grid, or has a path in its cell, isn't joined" with scenarios {
  villages = """
    Para,15,29
    Char,-3,21
    Danga,15,41
    """
  landmarks = """
    Para,School,85,25,,yes
    Char,School,85,25,,yes
    Danga,School,85,25,,yes
    """
  paths = """
    High road,,"LINESTRING (2 34, 85 34, 85 25)"
    Low lane,,"LINESTRING (2 21, 85 21, 85 25)"
    """
  expected = """
    Char,unknown,,School,,,,0,0,1
    Para,leave,2027-07-14 18:00,School,Low lane,,,0,0,1
    Danga,leave,2027-07-15 00:00,School,High road,,,0,0,1
    """
  expect bulletin_of(valley(villages, landmarks, paths), rise_10_to_12) == expected
}

test "a join doesn't link one path to another" with scenarios {
  villages = """
    Para,75,25
    Char,83,25
    Danga,87,25
    """
  landmarks = """
    Para,College,92,45,,yes
    Char,College,92,45,,yes
    Danga,College,92,45,,yes
    """
  paths = """
    West road,,"LINESTRING (15 25, 78 25)"
    East road,,"LINESTRING (92 25, 92 45)"
    """
  expected = """
    Para,unknown,,College,,,,0,0,1
    Char,unknown,,College,,,,0,0,1
    Danga,open,,College,East road,,,0,0,1
    """
  expect bulletin_of(valley(villages, landmarks, paths), rise_10_to_12) == expected
}

test "a join crosses several small cells, to a better shelter" with scenarios {
  villages = "Para,6,10"
  landmarks = """
    Para,Hall,30,10,,yes
    Para,School,37.5,22,,yes
    """
  paths = """
    Lane,,"LINESTRING (6 10, 30 10)"
    High road,,"LINESTRING (6 10, 6 22, 30 22)"
    """
  expected = "Para,open,,School,High road,,,0,0,2"
  plot = Plot {
    ..valley(villages, landmarks, paths),
    cell_size: 4,
    rivers: `River,"LINESTRING (1 2, 39 2)"`,
  }

  expect bulletin_of(plot, rise_10_to_12) == expected
}

test "a shelter is cut off within the first minute, and a joined one after it" with scenarios {
  villages = """
    Danga,15,35
    Para,15,25
    """
  landmarks = """
    Danga,College,83,35,,yes
    Para,School,75,25,,yes
    """
  paths = """
    Lane,,"LINESTRING (15 25, 77 25)"
    Road,,"LINESTRING (15 35, 77 35)"
    """
  expected = """
    Para,cut off,,School,,,,0,0,1
    Danga,leave,2027-07-14 06:30,College,Road,,,0,0,1
    """
  readings = "2027-07-14 06:00,10.99\n2027-07-14 07:00,12.00"
  expect bulletin_of(valley(villages, landmarks, paths), readings) == expected
}

test "only a shelter that still has no route is warned of, and a join gets no row" with scenarios {
  plot = valley(
    "Para,15,25",
    "Para,School,83,25,,yes\nPara,Madrasa,83.1,25,,yes",
    `Lane,,"LINESTRING (15 25, 75 25)"`,
  )
  results = results_of(plot.files())
  expect results.stderr
    == "river-cards: warning: Para: no path joins the village's cell to the cell of \"Madrasa\"\n"
  expect table_rows(results.cards["Para"]) == [
    "1|School|11.00 m|Go by Lane. Water cuts Lane first.",
    "2|Madrasa|No mapped path|May be cut off at any reading.",
    "1|School|Dry up to 14.00 m|",
    "2|Madrasa|Dry up to 14.00 m|",
    "A|Lane|11.00 m|",
  ]
}

test "a route starts on the nearest path, though another in that cell lasts longer" with scenarios {
  plot = Plot {
    ground: ["7 15 15 15 15", "7 15 15 15 15", "7 9 15 9 9"],
    villages: "Para,25,12",
    landmarks: "Para,School,45,3,15,yes",
    paths: """
      Road,13,"LINESTRING (15 5, 45 5)"
      Ditch path,10,"LINESTRING (15 9, 35 9)"
      """,
  }

  expect outcome_of(plot).rows[0]
    == "1|School|10.00 m|Go by Ditch path, then Road. Water cuts Ditch path first."
}

// The village is 4 m north of a raised lane, and the school is 8 m east of its end. Cells are 2 m
// wide, and the ground is at 15 m, except for a ditch from the river along one column.
fn ditch_plot(column: Int, bed: Str) -> Plot {
  land = List.filled_by(14, each => if each == column { "{bed}" } else { "15" }).join(" ")
  Plot {
    cell_size: 2,
    ground: List.filled(5, land) + ["7 ".repeat(14)],
    rivers: `River,"LINESTRING (3 5, 3 1, 27 1)"`,
    villages: "Para,7,9",
    landmarks: "Para,School,25,5,15,yes",
    paths: `Lane,13,"LINESTRING (5 5, 17 5)"`,
  }
}

test "a shelter is cut off when the ground that a join crosses goes under" with scenarios {
  (column, stretch) = each(
    (3, "from the village to the path"),
    (8, "from the path to the shelter"),
    (9, "from the path to the shelter"),
    (12, "from the path to the shelter"),
  )
  (bed, words) = each(
    ("10", "10.00 m|Go by Lane. Water covers the ground {stretch} first."),
    ("13", "13.00 m|Go by Lane. Water cuts Lane first."),
    (
      "-9999",
      "Unknown|Go by Lane. The height of the ground {stretch} is unknown, so it may be under at any reading.",
    ),
  )
  expect outcome_of(ditch_plot(column, bed)).rows
    == ["1|School|{words}", "1|School|Dry up to 14.00 m|", "A|Lane|13.00 m|"]
}

test "ground that's under the path itself, or beside a join, cuts nothing off" with scenarios {
  expect outcome_of(ditch_plot(each(2, 4, 7, 13), each("10", "-9999"))).rows[0]
    == "1|School|13.00 m|Go by Lane. Water cuts Lane first."
}

test "the bulletin sends nobody across a canal by a join" with scenarios {
  plot = Plot { ..ditch_plot(10, "15"), rivers: `River,"LINESTRING (3 5, 3 1, 21 1, 21 11)"` }

  expect bulletin_of(plot, "2027-07-14 06:00,8.00") == "Para,unknown,,School,,,,0,0,1"
}

test "the last steps to a shelter count, in the cell where its road stops" with scenarios {
  plot = Plot {
    ground: List.filled(6, "9 9 9 9 9 9 9 9 15 15"),
    rivers: `River,"LINESTRING (75 41, 75 59)"`,
    villages: "Para,15,25\nDanga,15,45",
    landmarks: "Para,School,80.5,25,15,yes\nDanga,College,80.5,45,15,yes",
    paths: """
      Road,13,"LINESTRING (15 25, 73 25)"
      Dyke,13,"LINESTRING (15 45, 73 45)"
      """,
  }

  expected = """
    Danga,unknown,,College,,,,0,0,1
    Para,leave,2027-07-14 12:00,School,Road,,,0,0,1
    """
  expect bulletin_of(plot, rise_8_to_12) == expected
}

test "a join along a cell's edge crosses the ground east of it" with scenarios {
  plot = Plot {
    ground: List.filled(6, "15 15 15 9 15 15 15 15 15 15"),
    rivers: "River,POINT (35 5)",
    villages: "Para,40,33\nChar,30,33",
    landmarks: "Para,School,85,27,15,yes\nChar,School,85,27,15,yes",
    paths: `Lane,13,"LINESTRING (15 27, 85 27)"`,
  }

  expect bulletin_of(plot, rise_8_to_14) == """
    Char,leave,2027-07-14 10:00,School,Lane,,,0,0,1
    Para,leave,2027-07-15 02:00,School,Lane,,,0,0,1
    """
}
