import random
import ./lattice { Lattice, side }
import ./sample { Plot }

// Returns those of a plot's warnings that have this word.
fn warnings_with(word: Str, plot: Plot) -> List<Text> {
  files = Map.of_pairs(plot.files())
  load(name => files[name]).warnings().filter(warning => warning.contains(word))
}

fn level_plot(cell_size: Int) -> Plot {
  Plot {
    cell_size,
    ground: List.filled(side, "10 ".repeat(side)),
    rivers: "River,POINT (0.5 0.5)",
    landmarks: "",
  }
}

test "every loose end that the grid joins to another line gets one warning" (seed: u32) {
  var rng = random.new(seed)
  drawn = Lattice(edit rng)

  // Both files have the same lines, so an end that looked in the wrong one would never be loose.
  plot = Plot { ..level_plot(drawn.cell_size), embankments: drawn.text(), paths: drawn.text() }
  expect warnings_with("gap", plot) == drawn.gap_warnings(1) + drawn.gap_warnings(0)
}
