// Why a reading is first reached on the way up to the first row that's as high.
part of forecast

// Whether the line from one row to the next gets to `reading` at `time` or within the next minute.
spec fn rounds_down(from: Row, to: Row, reading: Int, time: Int) -> Bool {
  rise = to.reading - from.reading
  needed = (reading - from.reading) * (to.time - from.time)
  rise * (time - from.time) <= needed < rise * (time + 1 - from.time)
}

proof fn rise_is_no_sooner(from: Row, to: Row, at: Instant, reading: Int, time: Int) {
  require from.reading < to.reading and at.per_minute > 0
  require rounds_down(from, to, reading, time) and line_reaches(from, to, at, reading)
  claim not at.is_before(time)
}

proof fn crossing_is_never_late(forecast: Forecast, i: Int, at: Instant, reading: Int, time: Int) {
  rows = forecast.rows

  require is_first_crossing(rows, i, reading, time) and forecast.reaches(at, reading)

  claim not at.is_before(time)

  if line_reaches(rows[i - 1], rows[i], at, reading) {
    rise_is_no_sooner(rows[i - 1], rows[i], at, reading, time)
  }
}

// Whether row `i` is the first to be at `reading` or above, and the line up to it gets there at
// `time`.
spec fn is_first_crossing(rows: [Row], i: Int, reading: Int, time: Int) -> Bool {
  0 < i < rows.size
    and every j in 0..i { rows[j].reading < reading }
    and reading <= rows[i].reading
    and time <= rows[i].time
    and rounds_down(rows[i - 1], rows[i], reading, time)
}

proof fn crossing_is_first(forecast: Forecast, i: Int, reading: Int, time: Int) {
  require is_first_crossing(forecast.rows, i, reading, time)
  claim every at: Instant {
    if forecast.reaches(at, reading) { not at.is_before(time) }
  }

  claim any at: Instant { forecast.reaches(at, reading) and at.is_before(time + 1) }

  prove every at: Instant {
    if forecast.reaches(at, reading) { not at.is_before(time) }
  } by {
    crossing_is_never_late(forecast, i, at, reading, time)
  }

  (from, to) = (forecast.rows[i - 1], forecast.rows[i])
  rise = to.reading - from.reading
  exact = Instant {
    ticks: from.time * rise + (reading - from.reading) * (to.time - from.time),
    per_minute: rise,
  }

  prove line_reaches(from, to, exact, reading)
  prove forecast.reaches(exact, reading) and exact.is_before(time + 1)
}
