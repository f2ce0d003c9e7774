import ./sketches { sketch }

test "neighbors of one shade are joined" {
  window = Window { west: 0, north: 0, width: 6, height: 1 }
  runs = WaterLayer(Floodplain(sketch(["A12?28"])), window).runs(300)
  expect runs.map(run => (run.shade, run.width)) == [
    (:river, 1),
    (:land(:wet), 2),
    (:land(:unknown), 1),
    (:land(:maybe_wet), 1),
    (:land(:dry), 1),
  ]
}

test "at any scale, every cell is drawn once, and only dry ground is drawn dry" {
  floodplain =
    Floodplain(sketch(["A999999", "9299?99", "9939999", "9994999", "9999599", "9999999"]))
  window = Window { west: 1, north: 1, width: 6, height: 5 }
  reading: Reading = 100 * each(1..9)
  runs = WaterLayer(floodplain, window, each(1..7)).runs(reading)
  for row in 1..6 {
    for column in 1..7 {
      [run] = runs.filter(
        run => 0 <= column - run.west < run.width and 0 <= row - run.north < run.height
      ) else panic("one run covers it")
      state = floodplain.ground_outlook(Cell { column, row }).state_at(reading)
      if run.shade == :land(:dry) { expect state == :dry }
      if state == :wet { expect run.shade == :land(:wet) }
    }
  }
}
