// A forecast of the gauge's readings over time. (A `Forecast` says what each reading covers.)
import ./gauge { Onset }
import ./problem { Problem }
import ./sheet { Record }
import ./times { Time }
import ./units { Reading }
import ./waters { gauge_file }
import ./wording { meters }

pub data Row { time: Time, reading: Reading }

// The reading runs in a straight line from each row to the next.
pub type Hydrograph { pub readonly rows: List<Row>, pub readonly peak: Reading }

// `highest` is the gauge table's highest reading. The cards say nothing of what's dry above it.
pub fn parse(file: Str, text: Str, highest: Reading) -> Hydrograph {
  var rows = List<Row>()
  for record in sheet.read(file, text, ["time", "reading"]).records {
    row = parse_row(record)
    if rows.last() is some(before) and row.time <= before.time {
      fail record.problem("each time has to be later than the one before")
    }

    if row.reading > highest {
      fail record.problem(
        "{meters(row.reading)} is above the highest reading in {gauge_file}, {meters(highest)}, so extend that table"
      )
    }

    rows.push(row)
  }

  peak = rows.map(row => row.reading).max()
    else fail Problem { file, line: none, message: "it needs at least one reading" }
  Hydrograph { rows, peak }
}

fn parse_row(record: Record) -> Row {
  Row {
    time: times.parse(record.cell("time"))
      else fail record.expected("time", "on a real date from 1900 on, written as 2027-07-14 06:00"),
    reading: units.parse_reading(record.cell("reading"))
      else fail record.expected("reading", "in meters, to the centimeter"),
  }
}

pub fn Hydrograph.start(self) -> Time { @rows[0].time }

// Whether something with this threshold is sure to stay dry throughout.
pub fn Hydrograph.spares(self, onset: Onset) -> Bool { @peak < onset.rank() }

// Returns when a threshold is first reached, rounded down to the minute, or none if it's spared.
// One that's unknown or below the gauge table may be reached from the start, whatever the reading.
pub fn Hydrograph.time_of(self, onset: Onset) -> Time? {
  threshold = onset.rank()
  i = try @rows.find_where(row => row.reading >= threshold)
  if i == 0 { @start() } else { crossing(@rows[i - 1], @rows[i], threshold) }
}

fn crossing(from: Row, to: Row, reading: Int) -> Time {
  require from.time < to.time and from.reading < reading <= to.reading

  from.time + (reading - from.reading) * (to.time - from.time) / (to.reading - from.reading)
}
