import random
import ./lattice { Lattice, side }
import ./sample { Plot, gap_warning, loaded }

// Returns those of a plot's warnings that have this word.
fn warnings_with(word: Str, plot: Plot) -> List<Text> {
  about(loaded(plot.files())).filter(warning => warning.contains(word))
}

fn level_plot(cell_size: Int) -> Plot {
  Plot {
    cell_size,
    ground: List.filled(side, "10 ".repeat(side)),
    rivers: "River,POINT (0.5 0.5)",
    landmarks: "",
  }
}

test "every loose end that the grid joins to another line gets one warning" (seed: u32) {
  var rng = random.new(seed)
  drawn = Lattice(edit rng)

  // Both files have the same lines, so an end that looked in the wrong one would never be loose.
  plot = Plot { ..level_plot(drawn.cell_size), embankments: drawn.text(), paths: drawn.text() }
  expect warnings_with("gap", plot) == drawn.gap_warnings(1) + drawn.gap_warnings(0)
}

test "every embankment row that ends deep inside a higher one gets one warning" (seed: u32) {
  var rng = random.new(seed)
  drawn = Lattice(edit rng)
  plot = Plot {
    ..level_plot(drawn.cell_size),
    ground: drawn.ground_rows(),
    embankments: drawn.text(),
  }

  expect warnings_with("through", plot) == drawn.buried_warnings()
}

// Returns the warnings about these rows of paths.csv, on a grid of 30 m.
fn path_gaps(rows: [Str]) -> List<Text> {
  warnings_with("gap", Plot { ..level_plot(30), paths: rows.join("\n") })
}

test "slanting lines meet at 1 m, and no further" {
  road = `Road,,"LINESTRING (0 0, 160 120)"`
  expect path_gaps([road, `Lane,,"LINESTRING (20 140, 79.4 60.8)"`]) == []
  expect path_gaps([road, `Lane,,"LINESTRING (20 140, 79.4 60.801)"`])
    == [gap_warning("Lane", "79 61", "Road")]
}

test "an overshoot may be three cell widths long, and no longer" {
  road = `Road,,"LINESTRING (40 -5, 40 55, 200 55)"`
  expect path_gaps([road, `Lane,,"LINESTRING (-5 35, 130 35)"`]) == []
  expect path_gaps([road, `Lane,,"LINESTRING (-5 35, 131 35)"`])
    == [gap_warning("Lane", "131 35", "Road")]
}

test "a line that grazes the limit of an overshoot is met beyond it" {
  plot = Plot {
    ..level_plot(3),
    embankments: """
      Bank,,"LINESTRING (17 2, 17 13, 8 13, 8 24)"
      Spur,,"LINESTRING (17 16, 15 16, 15 15, -5 15)"
      """,
  }

  expect warnings_with("gap", plot) == [gap_warning("Spur", "17 16", "Bank")]
}

test "a ring that closes or crosses itself has no gap" {
  end = each("40 40", "40 40.9", "45 50, 45 35")
  expect path_gaps(["Ring,,\"LINESTRING (40 40, 160 40, 160 160, 40 160, {end})\""]) == []
}

test "among lines that are as near, the file's first row is named" {
  warnings = path_gaps([
    `South,,"LINESTRING (5 175, 25 175)"`,
    `North,,"LINESTRING (-5 52.3, 200 52.3)"`,
    `South,,"LINESTRING (-5 37.9, 200 37.9)"`,
    `Lane,,"LINESTRING (-5 45.1, 100 45.1)"`,
  ])
  expect warnings == [gap_warning("Lane", "100 45", "North")]
}
