const header = "ncols 2\nnrows 2\nxllcorner 100\nyllcorner 200\ncellsize 10\n"

fn complaint(text: Str) -> Text {
  _ = parse(text) catch problem { return problem.describe() }
  "accepted"
}

test "heights are read from north to south, however the lines are broken" {
  ground = parse(header + each("1 2.5\n-3 4.0009\n", "\n 1\t2.5 -3\r\n4.0009"))
  expect ground.frame == Frame { west: 100.0, south: 200.0, cell_size: 10.0, width: 2, height: 2 }
  expect ground.heights.rows == [[1000, 2500], [-3000, 4000]]
}

test "every way of marking an unknown height is understood" {
  body = each(
    "-9999 1\n2 -9999.0",
    "NODATA_value 0\n0.00 1\n2 0",
    "NODATA_value -3.4028234663852886e+38\n-3.4028234663852886e+38 1\n2 -nan",
    "NODATA_value nan\nNaN 1\n2 nan",
  )
  expect parse(header + body).heights.rows == [[none, 1000], [2000, none]]
}

test "the header may place the first cell's center" {
  frame = parse("\u{feff}NCOLS 1\nNROWS 1\nXLLCENTER 105\nYLLCENTER 205\nCELLSIZE 10\n7").frame
  expect (frame.west, frame.south) == (100.0, 200.0)
}

test "a damaged grid is refused" {
  expect complaint("") == "ground.asc: the header has no ncols"
  expect complaint(header + "1 2 3")
    == "ground.asc: expected 2 rows of 2 heights, but found 3 heights"
  expect complaint(header + "1 2 3 4 5").contains("found 5 heights")
  expect complaint(header + "1 2\n3 4,5") == `ground.asc, line 7: "4,5" isn't a height in meters`
  expect complaint(header + "1 2\n3 32767")
    == `ground.asc, line 7: "32767" isn't a height in meters`
  expect complaint(header + "ncols 2") == "ground.asc, line 6: ncols is given twice"
  expect complaint(header + "dx 2").contains("isn't part of an ASCII grid's header")
  expect complaint(header + "nodata_value").contains("needs one value")
  expect complaint(header + "nodata_value x").contains("nodata_value has to be a number")
  expect complaint(header.replace("ncols 2", "ncols 0")).contains("a whole number above 0")
  expect complaint(header.replace("corner 100", "corner 1e10")).contains("a number of meters")
  expect complaint(header + "xllcenter 2").contains("both xllcorner and xllcenter")
  expect complaint(header.replace("size 10", "size 0.00027")).contains("in degrees")
  expect complaint(header.replace("s 2", "s 99999999999")).contains("found 0 heights")
}
