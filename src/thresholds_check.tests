// Compares a written thresholds.asc with the slow model.
import ./drawn { decimal }
import ./model { Model, already, not_reached, unknown }

pub fn check_thresholds(written: Str, model: Model) {
  survey = model.drawn
  lines = written.lines()
  expect lines[..6] == [
    "ncols {survey.width}",
    "nrows {survey.height}",
    "xllcorner {drawn.west}",
    "yllcorner {drawn.south}",
    "cellsize {survey.cell_size}",
    "NODATA_value -9999",
  ]

  marks: List<Text> = survey.cells().map(cell => {
    when = model.ground_fate(cell).may
    if when == unknown { return "-9999" }
    if when == not_reached { return "9999" }
    decimal(if when == already { survey.lowest() } else { when }, 2)
  })

  expect lines[6..].join("\n") == marks.chunks(survey.width).map(row => row.join(" ")).join("\n")
}
