const square = Frame { west: 0.0, south: 0.0, cell_size: 10.0, width: 4, height: 4 }

const two_rivers =
  "name,wkt\nUpper,POINT (5 35)\nLower,POINT (5 5)\nupper,\"LINESTRING (15 35, 25 35)\"\n"

const two_levels = "Reading,Lower,Upper\n8,7.5,8.5\n9.50,9,10\n"

fn complaint(rivers: Str, levels: Str) -> Text {
  _ = parse_stretches(rivers, levels, square) catch problem { return problem.describe() }
  "accepted"
}

test "each stretch gets the column with its name, and all of its rows" {
  [upper, lower] = parse_stretches(two_rivers, two_levels, square) else panic("there are two")
  expect upper.cells.map(cell => (cell.column, cell.row)) == [(0, 0), (1, 0), (2, 0)]
  expect upper.relation.rows
    == [Row { reading: 800, level: 8500 }, Row { reading: 950, level: 10_000 }]
  expect lower.relation.onset(8000) == :at(850)
}

test "rivers and columns have to match" {
  expect complaint(two_rivers, "reading,upper\n8,8\n9,9")
    == `rivers.csv, line 3: gauge.csv has no column of levels for "Lower"`
  expect complaint("name,wkt\nUpper,POINT (5 5)", two_levels)
    == `gauge.csv: "lower" isn't a name in rivers.csv`
  expect complaint(two_rivers, "reading,lower,upper,Upper \n8,8,8,1\n9,9,9,1")
    == "gauge.csv, line 1: two columns have the same name"
  expect complaint("name,wkt", "reading\n8\n9") == "rivers.csv: there are no rivers"
  expect complaint("name,wkt\nUpper,POINT (90.4 23.8)", two_levels)
    == `rivers.csv, line 2: "Upper" is off the grid`
}

test "a relation that can't be used is refused at its line" {
  expect complaint(two_rivers, two_levels + "10,8.99,11")
    == `gauge.csv, line 4: the level of "lower" falls as the gauge rises`
  expect complaint(two_rivers, two_levels + "9.5,10,11")
    == "gauge.csv, line 4: each reading has to be higher than the one before"
  expect complaint(two_rivers, two_levels + "10,10,")
    == `gauge.csv, line 4: upper has to be a level in meters, but it's ""`
  expect complaint(two_rivers, two_levels + "10.005,10,11").contains("to the centimeter")
  expect complaint(two_rivers, "reading,lower,upper\n8,8,8")
    == "gauge.csv: it needs at least two readings"
}

test "an embankment is a line, whose crest may be unknown" {
  (crest, expected) = each(("9.25", Height.of(9250)), ("", none), ("Unknown", none))
  embankments = parse_embankments("name,crest,wkt\nBund,{crest},\"LINESTRING (5 5, 5 95)\"", square)
  expect embankments.map(embankment => (embankment.crest, embankment.cells.size)) == [(expected, 4)]
  expect parse_embankments("name,crest,wkt\nBund,9,POINT (5 5)", square) fails Problem {
    line: 2,
    ..,
  }

  expect parse_embankments(
    "name,crest,wkt\nBund,9m,\"LINESTRING (5 5, 5 95)\"",
    square,
  ) fails Problem { line: 2, .. }
}

test "a crest rounds down and a river's level rounds up, so that neither makes a flood late" {
  bund = "name,crest,wkt\nBund,9.2509,\"LINESTRING (5 5, 5 95)\""
  expect parse_embankments(bund, square)[0].crest == 9250
  stretches = parse_stretches("name,wkt\nA,POINT (5 5)", "reading,A\n8,-0.0019\n9,8.5001", square)
  expect stretches[0].relation.rows.map(row => row.level) == [-1, 8501]
}
