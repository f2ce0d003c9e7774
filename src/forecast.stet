// A forecast of the gauge's readings over time.
part proofs/forecast

import ./gauge { Onset }
import ./problem { Problem }
import ./sheet { Record }
import ./times { Time }
import ./units { Reading }
import ./waters { gauge_file }
import ./wording { meters }

pub data Row { time: Time, reading: Reading }

// The reading runs in a straight line from each row to the next.
pub type Forecast { pub readonly rows: List<Row>, pub readonly peak: Reading }
  claim @rows.size > 0 and is_in_time_order(@rows)
  claim every row in @rows { row.reading <= @peak } and any row in @rows { row.reading == @peak }

spec fn is_in_time_order(rows: [Row]) -> Bool {
  every i in 0..rows.size {
    every j in i + 1..rows.size { rows[i].time < rows[j].time }
  }
}

// `highest` is the gauge table's highest reading. The cards say nothing of what's dry above it.
pub fn parse(file: Str, text: Str, highest: Reading) -> Forecast {
  claim if succeeds { result.peak <= highest }

  var rows = List<Row>()
  for record in sheet.read(file, text, ["time", "reading"]).records {
    row = parse_row(record)
    if rows.last() is some(before) and row.time <= before.time {
      fail record.problem("each time has to be later than the one before")
    }

    if row.reading > highest {
      fail record.problem(
        "{meters(row.reading)} is above the highest reading in {gauge_file}, {meters(highest)}, so extend that table"
      )
    }

    rows.push(row)
  }

  peak = rows.map(row => row.reading).max()
    else fail Problem { file, line: none, message: "it needs at least one reading" }
  Forecast { rows, peak }
}

fn parse_row(record: Record) -> Row {
  Row {
    time: times.parse(record.cell("time"))
      else fail record.expected("time", "on a real date from 1900 on, written as 2027-07-14 06:00"),
    reading: units.parse_reading(record.cell("reading"))
      else fail record.expected("reading", "in meters, to the centimeter"),
  }
}

pub fn Forecast.start(self) -> Time { @rows[0].time }

// A time of `ticks / per_minute` minutes, so that claims can speak of the moments between minutes.
pub spec data Instant { ticks: Int, per_minute: Int }

pub spec fn Instant.is_before(self, time: Int) -> Bool { @ticks < time * @per_minute }

// Whether the line from one row to the next is at `reading` or above at that moment.
spec fn line_reaches(from: Row, to: Row, at: Instant, reading: Int) -> Bool {
  from.time * at.per_minute <= at.ticks <= to.time * at.per_minute
    and (to.reading - from.reading) * (at.ticks - from.time * at.per_minute)
      >= (reading - from.reading) * (to.time - from.time) * at.per_minute
}

// Whether that moment is within the forecast, and the gauge is then at `reading` or above.
pub spec fn Forecast.reaches(self, at: Instant, reading: Int) -> Bool {
  at.per_minute > 0
    and ((at.ticks == @rows[0].time * at.per_minute and @rows[0].reading >= reading)
      or any i in 1..@rows.size { line_reaches(@rows[i - 1], @rows[i], at, reading) })
}

// Whether `time` is when a threshold is first reached, rounded down to the minute.
pub spec fn Forecast.first_reaches(self, onset: Onset, time: Int) -> Bool {
  match onset {
    :unknown | :already => time == @rows[0].time
    :at(reading) => every at: Instant {
      if @reaches(at, reading) { not at.is_before(time) }
    } and any at: Instant { @reaches(at, reading) and at.is_before(time + 1) }
    :beyond => false
  }
}

// Whether something with this threshold is sure to stay dry throughout.
pub fn Forecast.spares(self, onset: Onset) -> Bool { @peak < onset.rank() }

// Returns when a threshold is first reached, rounded down to the minute, or none if it's spared.
// One that's unknown or below the gauge table may be reached from the start, whatever the reading.
pub fn Forecast.time_of(self, onset: Onset) -> Time? {
  claim (result is none) == @spares(onset)
  claim if result is some(time) { @start() <= time and @first_reaches(onset, time) }

  // Until then, or throughout if it's spared, the gauge is below the threshold at every moment.
  claim every at: Instant, reading: Reading {
    if @reaches(at, reading) and onset.rank() <= reading {
      result is some(time) and not at.is_before(time)
    }
  }

  threshold = onset.rank()
  i = try @rows.find_where(row => row.reading >= threshold)
  if i == 0 {
    prove @reaches(Instant { ticks: @start(), per_minute: 1 }, threshold)
    return @start()
  }

  time = crossing(@rows[i - 1], @rows[i], threshold)
  proof crossing_is_first(self, i, threshold, time)
  time
}

fn crossing(from: Row, to: Row, reading: Int) -> Time {
  require from.time < to.time and from.reading < reading <= to.reading
  claim from.time <= result <= to.time and rounds_down(from, to, reading, result)

  from.time + (reading - from.reading) * (to.time - from.time) / (to.reading - from.reading)
}
