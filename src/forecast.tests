fn complaint(text: Str) -> Text {
  _ = parse("f.csv", text, 1400) catch mistake { return mistake.describe() }
  ""
}

test "a forecast is read as the survey's tables are" {
  text =
    "\u{feff}Reading,note, TIME\r\n14,top,1900-01-01 06:00\r\n,,\r\n-0.5,, 1900-01-02 00:00 \r\n"
  expect parse("f.csv", text, 1400).rows
    == [Row { time: 360, reading: 1400 }, Row { time: 1440, reading: -50 }]
}

test "a forecast needs both columns and a row" {
  expect complaint(each("", "date,reading\n")) == `f.csv: there's no column named "time"`
  expect complaint("time,level\n") == `f.csv: there's no column named "reading"`
  expect complaint("time,reading\n,\n") == "f.csv: it needs at least one reading"
}

test "a mistake in a forecast is reported with its line" {
  (row, message) = each(
    ("2027-07-14 06:00,10", "each time has to be later than the one before"),
    ("2027-07-14 05:59,10", "each time has to be later than the one before"),
    (
      "2027-07-15 06:00,14.01",
      "14.01 m is above the highest reading in gauge.csv, 14.00 m, so extend that table",
    ),
    ("2027-07-15 06:00,9.505", `reading has to be in meters, to the centimeter, but it's "9.505"`),
    ("2027-07-15 06:00,", `reading has to be in meters, to the centimeter, but it's ""`),
    (
      "2027-09-31 06:00,10",
      `time has to be on a real date from 1900 on, written as 2027-07-14 06:00, but it's "2027-09-31 06:00"`,
    ),
  )
  expect complaint("time,reading\n2027-07-14 06:00,9\n{row}\n") == "f.csv, line 3: {message}"
}

// Each row is a time and a reading.
fn forecast_of(rows: [(Int, Int)]) -> Forecast {
  lines = rows.map(((time, reading)) => "{times.write(time)},{units.in_meters(reading)}")
  parse("f.csv", "time,reading\n{lines.join("\n")}", 900_000)
}

test "a threshold is reached on the first rise that gets there, rounded down to the minute" {
  forecast = forecast_of([(100, 900), (200, 930), (300, 930), (400, 800), (500, 1000), (600, 700)])
  expect forecast.time_of(:at(each(750, 900))) == 100
  expect forecast.time_of(:at(902)) == 106
  expect forecast.time_of(:at(930)) == 200
  expect forecast.time_of(:at(931)) == 465
  expect forecast.time_of(:at(1000)) == 500 and not forecast.spares(:at(1000))

  spared = each(Onset.at(1001), Onset.beyond)
  expect forecast.time_of(spared) is none and forecast.spares(spared)
}

test "what's unknown or under already is reached at the first row, however low that is" {
  forecast = forecast_of([(100, -900_000)])
  onset = each(Onset.unknown, Onset.already)
  expect forecast.time_of(onset) == 100 and not forecast.spares(onset)
}

test "the longest and highest rise is worked out exactly" {
  last = times.parse("9999-12-31 23:59") else panic("it's a time")
  forecast = forecast_of([(0, -900_000), (last, 900_000)])
  expect forecast.time_of(:at(0)) == last / 2 and forecast.time_of(:at(900_000)) == last
}
