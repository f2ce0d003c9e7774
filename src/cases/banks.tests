// What an embankment holds back, and the gaps that the grid closes in one.
import server/scenarios { write_file }
import /src/main { Outcome, generate, outcome_of, output, with_survey }
import /src/sample { Plot, gap_warning, sample_files }

test "an embankment in the river's own cells is open, with a warning" with scenarios {
  with_survey(sample_files(), () => {
    write_file("in/embankments.csv", "name,crest,wkt\nBund,9.5,\"LINESTRING (90 0, 90 300)\"\n")
    expect generate().stderr.contains(`warning: "Bund" shares a cell with a river near (50 50)`)
    expect output("thresholds.asc").contains("8.00 8.50 8.70 8.70 10.25")
  })
}

test "an embankment that's off the grid is pointed out" with scenarios {
  with_survey(sample_files(), () => {
    write_file("in/embankments.csv", "name,crest,wkt\nSluice,8,\"LINESTRING (2500 140, 2500 160)\"")
    expect generate().stderr.contains(`warning: "Sluice" is off the grid, so it's left out`)
  })
}

test "a low road ramps over an embankment" with scenarios {
  plot = Plot {
    ground: List.filled(3, "7 9 9 {each("9", "12")} 9 9 9"),
    embankments: `Bank,12,"LINESTRING (35 -5, 35 35)"`,
    landmarks: "Para,House,65,25,,",
    paths: `Road,9.5,"LINESTRING (15 15, 65 15)"`,
  }

  expect outcome_of(plot) == Outcome { rows: ["1|House|12.00 m|", "A|Road|9.50 m|"], warnings: [] }
}

test "a gap between two banks holds water, with a warning" with scenarios {
  plot = Plot {
    cell_size: 30,
    ground: List.filled(4, "7 9 9 9 9"),
    rivers: `River,"LINESTRING (15 1, 15 119)"`,
    embankments: """
      North bank,12,"LINESTRING (75 125, 75 85)"
      South bank,12,"LINESTRING (75 35, 75 -5)"
      """,
    villages: "Para,135,45",
    landmarks: "Para,House,135,45,,",
  }

  outcome = outcome_of(plot)
  expect outcome.rows == ["1|House|12.00 m|"]
  expect outcome.warnings == [
    gap_warning("North bank", "75 85", "South bank"),
    gap_warning("South bank", "75 35", "North bank"),
  ]
}

test "a ring bank that's drawn short is closed, with a warning" with scenarios {
  plot = Plot {
    cell_size: 30,
    ground: List.filled(7, "7 9 9 9 9 9 9 9"),
    rivers: `River,"LINESTRING (15 1, 15 209)"`,
    embankments: `Ring bank,12,"LINESTRING (75 115, 75 165, 195 165, 195 45, 75 45, 75 95)"`,
    villages: "Para,135,105",
    landmarks: "Para,House,135,105,,",
  }

  outcome = outcome_of(plot)
  expect outcome.rows == ["1|House|12.00 m|"]
  expect outcome.warnings == [
    gap_warning("Ring bank", "75 115", "Ring bank"),
    gap_warning("Ring bank", "75 95", "Ring bank"),
  ]
}

test "a gap whose ends each meet a spur gets no warning" with scenarios {
  plot = Plot {
    cell_size: 30,
    ground: List.filled(4, "7 9 9 9 9"),
    rivers: `River,"LINESTRING (15 1, 15 119)"`,
    embankments: """
      North bank,12,"LINESTRING (75 125, 75 85)"
      North spur,12,"LINESTRING (75 85, 45 110)"
      South bank,12,"LINESTRING (75 35, 75 -5)"
      South spur,12,"LINESTRING (75 35, 45 10)"
      """,
    villages: "Para,135,45",
    landmarks: "Para,House,135,45,,",
  }

  expect outcome_of(plot) == Outcome { rows: ["1|House|12.00 m|"], warnings: [] }
}
