// Where each river's water goes, over the ground and along cuttings.
import server/scenarios
import /src/main { Outcome, outcome_of }
import /src/sample { Plot }

test "floodwater crosses a low canal, whatever its bed" with scenarios {
  plot = Plot {
    ground: List.filled(3, "7 9 9 9 {each("7", "15", "-9999")} 9 9"),
    rivers: """
      River,"LINESTRING (5 1, 5 29)"
      Canal,"LINESTRING (45 1, 45 29)"
      """,
    gauge: "reading,River,Canal\n8,8,7.5\n14,14,8.5",
    embankments: `Bank,11,"LINESTRING (25 -5, 25 35)"`,
    landmarks: "Para,House,65,15,,",
  }

  expect outcome_of(plot) == Outcome { rows: ["1|House|11.00 m|"], warnings: [] }
}

test "water stops at its own river's other stretches, even those that it doesn't touch"
    with scenarios {
  plot = Plot {
    ground: ["15 7 15 15", "15 7 15 15", "15 7 15 15", "15 7 15 15", "15 7 10 10"],
    rivers: """
      Upper,"LINESTRING (15 49, 15 41)"
      Middle,"LINESTRING (15 39, 15 31)"
      Lower,"LINESTRING (15 29, 15 1)"
      """,
    gauge: "reading,Upper,Middle,Lower\n8,9,8.5,8\n13,14,13.5,13",
    villages: "Para,35,5",
    landmarks: "Para,House,35,5,,",
  }

  // A low west bank lets the upper stretch's water go round the middle one.
  west = each("15", "7")
  expect outcome_of(Plot { ..plot, ground: plot.ground.map(row => west + row[2..]) })
    == Outcome { rows: ["1|House|10.00 m|"], warnings: [] }
}

test "a cutting lets water through a ridge, which keeps its height" with scenarios {
  (ridge, road, house, temple) = each(
    ("13", "9.5", "9.50 m|", "13.00 m|"),
    ("13", "13.5", "13.00 m|", "13.00 m|"),
    ("13", "", "13.00 m|", "13.00 m|"),
    ("13", "unknown", "13.00 m|", "13.00 m|"),
    (
      "-9999",
      "9.5",
      "9.00 m|If water comes through where heights are unknown. Otherwise 9.50 m.",
      "Height unknown|May be under at any reading.",
    ),
  )
  plot = Plot {
    ground: List.filled(3, "7 9 {ridge} {ridge} {ridge} 9 9"),
    landmarks: "Para,House,65,25,,\nPara,Temple,35,18,,",
    paths: "Cutting,{road},\"LINESTRING (15 15, 65 15)\"",
  }

  outcome = outcome_of(plot)
  expect outcome.rows[..2].map(row => row[2..]).sorted().join("\n")
    == "House|{house}\nTemple|{temple}"
  expect outcome.warnings == []
}
