// Water gets through a bank at a sluice or a breach.
import server/scenarios { write_file }
import /src/main { Outcome, bulletin_of, generate, outcome_of, output, with_survey }
import /src/sample { Plot, buried_warning, lowland, rise_8_to_12, sample_files, rise_8_to_14 }
import /src/tables_check { table_rows }

test "a sluice at a bend lets water in" with scenarios {
  plot = Plot {
    ..lowland("Para,45,55", "Para,School,65,55,,yes", `Lane,,"LINESTRING (45 55, 65 55)"`),
    embankments: """
      West,13,"LINESTRING (3 78, 53 28)"
      Sluice,9.5,"LINESTRING (53 28, 57 28)"
      East,13,"LINESTRING (57 28, 107 78)"
      """,
  }

  expect bulletin_of(plot, rise_8_to_12) == "Para,no shelter,,,,School,2027-07-14 15:00,1,0,0"
}

test "a sluice beside a spur lets water in" with scenarios {
  plot = Plot {
    ..lowland("Para,5,85", "Para,School,25,85,,yes", `Lane,,"LINESTRING (5 85, 25 85)"`),
    ground: List.filled(10, "9 ".repeat(10)),
    rivers: "River,POINT (85 5)",
    embankments: """
      West,13,"LINESTRING (-15 -1, 41 41)"
      Sluice,9.5,"LINESTRING (41 41, 45 44)"
      East,13,"LINESTRING (45 44, 113 95)"
      Spur,13,"LINESTRING (49 47, 37 63)"
      """,
  }

  expect bulletin_of(plot, rise_8_to_12) == "Para,no shelter,,,,School,2027-07-14 15:00,1,0,0"
}

test "a sluice opens its own bank, and not a higher one two cells behind it" with scenarios {
  plot = Plot {
    ..lowland("Para,35,25\nDanga,65,25", "Para,Well,35,25,,\nDanga,House,65,25,,", ""),
    embankments: """
      Low bank,10,"LINESTRING (25 -5, 25 65)"
      Sluice,9.5,"LINESTRING (25 22, 25 28)"
      High bank,13,"LINESTRING (45 -5, 45 65)"
      """,
  }

  expect bulletin_of(plot, rise_8_to_14) == """
    Para,no shelter,,,,Well,2027-07-14 12:00,1,0,0
    Danga,no shelter,,,,House,2027-07-15 02:00,1,0,0
    """
}

test "a sluice along a wide bank gets a warning, and one through it lets water in" with scenarios {
  (line, expected) = each(
    (
      "25 12, 25 18",
      Outcome { rows: ["1|House|12.00 m|"], warnings: [buried_warning("Sluice", "25 12")] },
    ),
    ("12 15, 45 15", Outcome { rows: ["1|House|9.50 m|"], warnings: [] }),
  )
  plot = Plot {
    ground: List.filled(3, "7 12 12.5 12 9 9 9"),
    embankments: """
      Bank,12.5,"LINESTRING (25 -5, 25 35)"
      Sluice,9.5,"LINESTRING ({line})"
      """,
    villages: "Para,55,15",
    landmarks: "Para,House,55,15,,",
  }

  expect outcome_of(plot) == expected
}

test "a sluice that stops on a wide bank's slope gets no warning" with scenarios {
  plot = Plot {
    ground: List.filled(3, "7 12 12.5 12 11 9 9"),
    embankments: """
      Bank,12.5,"LINESTRING (25 -5, 25 35)"
      Sluice,9.5,"LINESTRING (12 15, 35 15)"
      """,
    landmarks: "Para,House,65,15,,",
  }

  expect outcome_of(plot) == Outcome { rows: ["1|House|11.00 m|"], warnings: [] }
}

test "a breach of unknown depth isn't closed by the old embankment in the grid" with scenarios {
  with_survey(sample_files(), () => {
    write_file("in/ground.asc", sample_files()["ground.asc"].replace(" 8.2 ", " 13 "))
    write_file(
      "in/embankments.csv",
      "name,crest,wkt\nBund,13,\"LINESTRING (250 0, 250 300)\"\nBreach,,\"LINESTRING (250 140, 250 160)\"",
    )
    write_file("in/paths.csv", "name,height,wkt\nBund road,,\"LINESTRING (250 50, 250 250)\"")
    expect generate().exit_code == 0

    rows = table_rows(output("card-char-para.html"))
    expect rows.has("3|Mosque|10.40 m|If water comes through where heights are unknown.")
    expect rows.has("A|Bund road|Height unknown|May be under at any reading.")
  })
}
