// Where a route may go, and which one is named.
import server/scenarios { write_file }
import /src/main { bulletin_of, generate, outcome_of, output, shelter_row, with_survey }
import /src/sample { Plot, gap_warning, lowland, rise_10_to_12, sample_files, rise_8_to_14 }
import /src/tables_check { between, table_rows }

test "of two roads that last as long, the shorter in meters is named" with scenarios {
  round = `Round road,13,"LINESTRING (15 25, 315 25, 315 275)"`
  straight = `Straight road,13,"LINESTRING (15 25, 315 275)"`
  paths = each("{round}\n{straight}", "{straight}\n{round}")
  plot = Plot {
    ..lowland("Para,15,25", "Para,School,315,275,15,yes", paths),
    ground: List.filled(28, "9 ".repeat(32)),
  }

  expect bulletin_of(plot, rise_10_to_12) == "Para,open,,School,Straight road,,,0,0,1"
}

test "the route whose paths last longest is named, though a join goes under first" with scenarios {
  paths = """
    Track,14,"LINESTRING (12 25, 25 25)"
    Lane,13,"LINESTRING (25 25, 85 25)"
    Long road,13.5,"LINESTRING (25 25, 25 55, 85 55, 85 25)"
    """
  plot = Plot {
    ..lowland("Para,8,25", "Para,School,85,25,15,yes", paths),
    ground: List.filled(6, "11 ".repeat(10)),
  }

  expect bulletin_of(plot, rise_8_to_14)
    == `Para,leave,2027-07-14 18:00,School,"Track, then Long road",,,0,0,1`
}

test "a route may start and end on any path in the cell, and not just the nearest" with scenarios {
  paths = """
    Low lane,10,"LINESTRING (5 21, 105 21)"
    High road,13,"LINESTRING (-5 28, 105 28)"
    """
  expect bulletin_of(lowland("Para,15,22", "Para,School,85,22,15,yes", paths), rise_8_to_14)
    == "Para,leave,2027-07-15 02:00,School,High road,,,0,0,1"
}

test "a village off the grid has no dry way to its shelter" with scenarios {
  with_survey(sample_files(), () => {
    write_file("in/villages.csv", "name,x,y\nChar Para,9000,150\n")
    write_file("in/paths.csv", "name,height,wkt\nDyke,13,\"LINESTRING (9000 150, 550 150)\"\n")
    expect generate().exit_code == 0
    card = output("card-char-para.html")
    expect table_rows(card)[0].starts_with("5|School|Unknown|Go by Dyke.")
    expect not between(card, "<figure>", "</html>").contains("'shelter dry'")
  })
}

test "a route changes lines within 1 m, or across a gap that's warned of, and nowhere else"
    with scenarios {
  landmarks = """
    Para,School,85,29.5,15,yes
    Danga,School,85,29.5,15,yes
    Char,School,85,29.5,15,yes
    """
  paths = """
    Road,13,"LINESTRING (15 29.5, 85 29.5)"
    North lane,12,"LINESTRING (25 55, 25 30.5)"
    East lane,12,"LINESTRING (65 55, 65 30.6)"
    South lane,11,"LINESTRING (45 5, 45 24)"
    """
  plot = lowland("Para,25,55\nDanga,65,55\nChar,45,5", landmarks, paths)
  expect outcome_of(plot).warnings.filter(line => line.contains("gap"))
    == [gap_warning("South lane", "45 24", "Road")]
  expect bulletin_of(plot, rise_8_to_14) == """
    Danga,unknown,,School,,,,0,0,1
    Char,leave,2027-07-14 18:00,School,"South lane, then Road",,,0,0,1
    Para,leave,2027-07-14 22:00,School,"North lane, then Road",,,0,0,1
    """
}

test "a gap between two roads is a dry way, with a warning" with scenarios {
  plot = Plot {
    cell_size: 30,
    ground: List.filled(3, "7 9 9 9 9 9"),
    rivers: `River,"LINESTRING (15 1, 15 89)"`,
    villages: "Para,45,45",
    landmarks: "Para,School,165,45,13,yes",
    paths: """
      West road,12,"LINESTRING (45 45, 91 45)"
      East road,12,"LINESTRING (119 45, 165 45)"
      """,
  }

  outcome = outcome_of(plot)
  expect outcome.rows[0].starts_with("1|School|12.00 m|Go by West road, then East road.")
  expect outcome.warnings == [
    gap_warning("West road", "91 45", "East road"),
    gap_warning("East road", "119 45", "West road"),
  ]
}

const lane_and_road = "Danga,37,7\nPara,15,25"

const shared_school = "Danga,School,77,55,15,yes\nPara,School,77,55,15,yes"

test "a route can't skip the low footbridge that's its only link" with scenarios {
  paths = """
    Lane,13,"LINESTRING (15 25, 46 25)"
    Bridge,9.5,"LINESTRING (46 25, 52 25)"
    Road,13,"LINESTRING (32 1, 52 25, 77 55)"
    """
  expected = "Para,cut off,,School,,,,0,0,1\nDanga,open,,School,Road,,,0,0,1"
  expect bulletin_of(lowland(lane_and_road, shared_school, paths), rise_10_to_12) == expected
}

test "a route can't skip a footbridge of unknown height" with scenarios {
  paths = """
    Lane,13,"LINESTRING (15 25, 46 25)"
    Bridge,unknown,"LINESTRING (46 25, 52 25)"
    South road,13,"LINESTRING (32 1, 52 25)"
    North road,13,"LINESTRING (52 25, 77 55)"
    """
  expected = """
    Para,unknown,,School,,,,0,0,1
    Danga,open,,School,"South road, then North road",,,0,0,1
    """
  expect bulletin_of(lowland(lane_and_road, shared_school, paths), rise_10_to_12) == expected
}

// The lane and the road also share the cell to the west, so the steps aren't counted at the change.
test "low steps beside a junction don't cut a route whose lines share a second cell"
    with scenarios {
  paths = """
    Lane,13,"LINESTRING (15 25, 52 25)"
    Road,13,"LINESTRING (32 1, 52 25, 77 55)"
    Steps,9.5,"LINESTRING (52 25, 57 21)"
    """
  plot = lowland("Para,15,25", "Para,School,77,55,15,yes", paths)
  expect shelter_row(plot) == "1|School|13.00 m|Go by Lane, then Road. Water cuts Lane first."
}

test "a gap beside a short footbridge doesn't let a route avoid it" with scenarios {
  paths = """
    Lane,13,"LINESTRING (15 25, 52 25)"
    Bridge,9.5,"LINESTRING (52 25, 56 25)"
    Road,13,"LINESTRING (56 22, 56 55)"
    """
  plot = lowland("Para,15,25", "Para,School,56,55,15,yes", paths)
  outcome = outcome_of(plot)
  expect outcome.warnings == [gap_warning("Road", "56 22", "Lane")]
  expect outcome.rows[0].starts_with("1|School|9.50 m|")
}
