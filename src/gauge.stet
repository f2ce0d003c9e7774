// The relation between the gauge's reading and the level of one stretch of river.
import ./units { Height, Reading }

// The reading at which something goes under.
pub type Onset =
  | unknown      // Its height isn't known.
  | already      // It's under at the relation's lowest reading.
  | at(Reading)  // This is rounded down.
  | beyond       // It's still dry at the relation's highest reading.

// Puts onsets in flooding order. What's unknown may go under at any time, so it comes first.
pub fn Onset.rank(self) -> Int {
  match self {
    :unknown => Int.min_value()
    :already => Int.min_value() + 1
    :at(reading) => reading
    :beyond => Int.max_value()
  }
}

pub fn earlier(a: Onset, b: Onset) -> Onset {
  if a.rank() <= b.rank() { a } else { b }
}

pub data Row { reading: Reading, level: Height }

// The level runs in a straight line from each row to the next.
pub type Relation { pub readonly rows: List<Row> }
  claim @rows.size >= 2 and rises(@rows)

pub type Fault = too_few_rows | reading_not_higher(row: Int) | level_falls(row: Int)

spec fn rises(rows: [Row]) -> Bool {
  every i in 0..rows.size {
    every j in i + 1..rows.size {
      rows[i].reading < rows[j].reading and rows[i].level <= rows[j].level
    }
  }
}

// A level that fell as the gauge rose would let wet ground dry out again, so it's refused.
pub fn Relation.new(take rows: List<Row>) -> Relation {
  claim if succeeds { result.rows == old rows }

  if rows.size < 2 { fail Fault.too_few_rows }
  for i in 1..rows.size {
    if rows[i].reading <= rows[i - 1].reading { fail Fault.reading_not_higher(i) }
    if rows[i].level < rows[i - 1].level { fail Fault.level_falls(i) }
  }

  Relation { rows }
}

pub fn Relation.lowest(self) -> Reading { @rows[0].reading }
pub fn Relation.highest(self) -> Reading { @rows[@rows.size - 1].reading }

// Whether the line from `low` to `high` is at `level` or above when the gauge reads `mm`.
spec fn line_reaches(low: Row, high: Row, mm: Int, level: Int) -> Bool {
  10 * low.reading <= mm <= 10 * high.reading
    and (high.level - low.level) * (mm - 10 * low.reading)
      >= (level - low.level) * 10 * (high.reading - low.reading)
}

// Whether the river is at `level` or above when the gauge reads `mm`, which is in millimeters so
// that claims can speak of the readings between whole centimeters.
pub spec fn Relation.reaches(self, mm: Int, level: Int) -> Bool {
  any i in 1..@rows.size { line_reaches(@rows[i - 1], @rows[i], mm, level) }
}

// Whether the line from `low` to `high` has got to `level` before the gauge reads `reading + 1`.
spec fn line_tops(low: Row, high: Row, level: Int, reading: Int) -> Bool {
  low.reading <= reading
    and level <= high.level
    and (level - low.level) * (high.reading - low.reading)
      < (high.level - low.level) * (reading + 1 - low.reading)
}

// Whether the river counts as being at `level` at a whole reading, which stands for everything
// short of the next centimeter. Outside the table, it counts as being at the nearest row's level.
pub spec fn Relation.tops(self, level: Int, reading: Int) -> Bool {
  level <= @rows[0].level
    or any i in 1..@rows.size { line_tops(@rows[i - 1], @rows[i], level, reading) }
}

// Returns the reading at which the river rises to `level`.
pub fn Relation.onset(self, level: Int) -> Onset {
  claim result is not :unknown
  claim (result is :already) == (level <= @rows[0].level)
  claim (result is :beyond) == (level > @rows[@rows.size - 1].level)

  // It's never late.
  claim every mm: Int {
    if @reaches(mm, level) { 10 * result.rank() <= mm }
  }

  // It's early by less than a centimeter: the river is there before the next whole one.
  claim if result is :at(reading) {
    @lowest() <= reading <= @highest()
      and any i in 1..@rows.size { rounds_down(@rows[i - 1], @rows[i], level, reading) }
  }

  claim every reading: Reading { (result.rank() <= reading) == @tops(level, reading) }

  i = @rows.partition_point(row => row.level < level)
  if i == @rows.size { return :beyond }
  if i == 0 { return :already }
  :at(crossing(@rows[i - 1], @rows[i], level))
}

// Whether the line from `low` to `high` gets to `level` at `reading` or within the next centimeter.
spec fn rounds_down(low: Row, high: Row, level: Int, reading: Int) -> Bool {
  rise = high.level - low.level
  needed = (level - low.level) * (high.reading - low.reading)
  low.level < level <= high.level
    and rise * (reading - low.reading) <= needed < rise * (reading + 1 - low.reading)
}

fn crossing(low: Row, high: Row, level: Int) -> Reading {
  require low.reading < high.reading and low.level < level <= high.level
  claim low.reading <= result <= high.reading
  claim rounds_down(low, high, level, result)

  low.reading + (level - low.level) * (high.reading - low.reading) / (high.level - low.level)
}
