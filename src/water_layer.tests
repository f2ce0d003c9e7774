import ./sketches { sketch }

test "neighbors of one shade are joined" {
  window = Window { west: 0, north: 0, width: 6, height: 1 }
  strips = WaterLayer(Floodplain(sketch(["A12?28"])), window).strips(300)
  expect strips.map(strip => (strip.shade, strip.width)) == [
    (:river, 1),
    (:land(:wet), 2),
    (:land(:unknown), 1),
    (:land(:maybe_wet), 1),
    (:land(:dry), 1),
  ]
}

test "at any scale, every cell is drawn once, and only dry ground is drawn dry" {
  floodplain =
    Floodplain(sketch(["A999999", "9299?99", "9939999", "9994999", "9999599", "9999999"]))
  window = Window { west: 1, north: 1, width: 6, height: 5 }
  reading: Reading = 100 * each(1..9)
  strips = WaterLayer(floodplain, window, each(1..7)).strips(reading)
  for row in 1..6 {
    for column in 1..7 {
      [strip] = strips.filter(
        strip => 0 <= column - strip.west < strip.width and 0 <= row - strip.north < strip.height
      ) else panic("one strip covers it")
      state = floodplain.ground_outlook(Cell { column, row }).state_at(reading)
      if strip.shade == :land(:dry) { expect state == :dry }
      if state == :wet { expect strip.shade == :land(:wet) }
    }
  }
}
