// Paths that are drawn over others, such as washed-out pieces and bridges.
import server/scenarios
import /src/main { bulletin_of, shelter_row }
import /src/sample { Plot, lowland, rise_10_to_12, rise_8_to_12, rise_8_to_14 }

test "a washed-out piece that's drawn over its road cuts it" with scenarios {
  paths = """
    Road,13,"LINESTRING (15 25, 85 25)"
    Road,9,"LINESTRING (35 25, 65 25)"
    """
  landmarks = "Danga,School,85,25,15,yes\nPara,School,85,25,15,yes"
  expected = """
    Para,leave,2027-07-14 12:00,School,Road,,,0,0,1
    Danga,open,,School,Road,,,0,0,1
    """
  expect bulletin_of(lowland("Danga,75,25\nPara,15,25", landmarks, paths), rise_8_to_12) == expected
}

test "a washed-out piece doesn't cut a lane that crosses it" with scenarios {
  landmarks = "Danga,College,55,55,15,yes\nPara,School,85,25,15,yes"
  paths = """
    Road,13,"LINESTRING (15 25, 85 25)"
    Washout,9.5,"LINESTRING (35 25, 65 25)"
    Lane,12,"LINESTRING (55 5, 55 55)"
    """
  expect bulletin_of(lowland("Danga,55,5\nPara,15,25", landmarks, paths), rise_8_to_14) == """
    Para,leave,2027-07-14 12:00,School,Road,,,0,0,1
    Danga,leave,2027-07-14 22:00,College,Lane,,,0,0,1
    """
}

test "of two lines that stay within 1 m of each other the lower counts, but not at 2 m"
    with scenarios {
  landmarks = "Danga,College,85,45,15,yes\nPara,School,85,25,15,yes"
  paths = """
    Lane,,"LINESTRING (15 25, 85 25)"
    Causeway,13,"LINESTRING (15 25, 85 25)"
    Track,,"LINESTRING (15 45, 85 45)"
    Dyke,13,"LINESTRING (15 45, 22 47, 78 47, 85 45)"
    """
  readings = "2027-07-14 06:00,10.00\n2027-07-15 06:00,14.00"
  expect bulletin_of(lowland("Danga,15,45\nPara,15,25", landmarks, paths), readings) == """
    Para,cut off,,School,,,,0,0,1
    Danga,leave,2027-07-15 00:00,College,Dyke,,,0,0,1
    """
}

test "a bridge that's drawn over its longer, lower lane carries the route" with scenarios {
  lane = "Lane,,\"LINESTRING (15 25, 85 25)\"\n"
  plot = Plot {
    ground: List.filled(6, "11.5 ".repeat(10)),
    rivers: `River,"LINESTRING (55 1, 55 59)"`,
    villages: "Para,15,25",
    landmarks: "Para,School,85,25,15,yes",
    paths: lane.repeat(each(1, 2)) + `Bridge,12.5,"LINESTRING (45 25, 65 25)"`,
  }

  expected = `Para,leave,2027-07-15 00:00,School,"Lane, then Bridge, then Lane",,,0,0,1`
  expect bulletin_of(plot, rise_10_to_12) == expected
}

test "a short, crooked washout cuts both roads under it, though one changes rows there"
    with scenarios {
  paths = """
    Road,13,"MULTILINESTRING ((15 25, 49.4 25), (49.4 25, 85 25))"
    Bus road,13,"LINESTRING (5 55, 35 25, 65 25, 95 55)"
    Washout,9.5,"LINESTRING (48.5 25.7, 52 24.4)"
    """
  plot = lowland("Para,15,25", "Para,School,85,25,15,yes", paths)
  expect shelter_row(plot) == "1|School|9.50 m|Go by Road. Water cuts Washout first."
}

test "a washed-out lane doesn't cut the road that it leads from" with scenarios {
  paths = """
    Road,13,"LINESTRING (15 25, 85 25)"
    Lane,13,"LINESTRING (17 25, 77 55)"
    Washout,{each("9", "unknown")},"LINESTRING (17 25, 57 45)"
    """
  plot = lowland("Para,15,25", "Para,School,85,25,15,yes", paths)
  expect shelter_row(plot) == "1|School|13.00 m|Go by Road. Water cuts Road first."
}
