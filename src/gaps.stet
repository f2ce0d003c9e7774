// Finds where the grid joins two lines that don't meet. All points are located by the frame.
import ./frame { Frame, Point }
import ./grid { cells_around }
import ./segment { Segment, distance, separation }
import ./tracing { Leg, LineId, Tracing, meeting_reach }

// A line that meets another within this many cell widths of its end has only overshot it.
const overshoot_cells = 3

// `line` ends short of `other`.
pub data Gap { line: LineId, end: Point, other: LineId }

// Where the grid joins two lines.
pub table Adjacency | cells_apart: Int {
  same_cell         | 0
  touching_cells    | 1
}

// Returns a gap for each loose end that the grid joins to another line, in the file's order.
pub fn find(tracing: Tracing, adjacency: Adjacency) -> List<Gap> {
  var gaps = List<Gap>()
  for legs in tracing.legs.chunks_by(leg => leg.line).sorted_by(each => each[0].row) {
    for tip in tips_of(legs, tracing.frame) {
      other = missed_line(tip, adjacency, tracing) else continue
      gaps.push(Gap { line: tip.line, end: tip.end, other })
    }
  }

  gaps
}

// An end, and its line's legs until that goes further away than an overshoot could. The rest of
// the line counts as another. `first` and `last` are the corners at which those legs start.
data Tip { end: Point, line: LineId, first: Int, last: Int }

fn Tip.has(self, leg: Leg) -> Bool { leg.line == @line and @first <= leg.corner <= @last }

// `legs` are all of one line's. A line that ends where it starts has one end.
fn tips_of(legs: [Leg], frame: Frame) -> List<Tip> {
  (line, last) = (legs[0].line, legs.size - 1)
  (start, end) = (legs[0].segment.from, legs[last].segment.to)
  overshoot = F64(overshoot_cells) + frame.rounding()
  leaves = legs.find_where(leg => distance(leg.segment.to, start) > overshoot) else last
  arrives = legs.find_last_where(leg => distance(leg.segment.from, end) > overshoot) else 0
  var tips: List<Tip> = [Tip { end: start, line, first: 0, last: leaves }]
  if end != start { tips.push(Tip { end, line, first: arrives, last }) }
  tips
}

// Returns the parts of these legs that are within an overshoot of `end`.
fn parts_near(end: Point, legs: [Leg], frame: Frame) -> List<Segment> {
  legs.filter_map(leg => leg.segment.inside(end, F64(overshoot_cells), frame.rounding()))
}

data Miss { line: LineId, row: Size, away: F64 }

// If the end is loose, returns the nearest line that the grid joins it to and the tip doesn't meet.
// Among those that are as near, that's the file's first.
fn missed_line(tip: Tip, adjacency: Adjacency, tracing: Tracing) -> LineId? {
  frame = tracing.frame
  home = frame.cell_at(tip.end)
  if not frame.has(home) { return none }
  joined_cells = cells_around(home, adjacency.cells_apart).filter(cell => frame.has(cell))
  joined =
    Set.of(tracing.legs_across(joined_cells).filter(leg => not tip.has(leg)).map(leg => leg.line))
  if joined.is_empty() { return none }

  // A line beyond an overshoot can't matter, since if it met the end, so would the joined ones,
  // which are nearer. The extra cell allows for rounding.
  legs = tracing.legs_across(cells_around(home, overshoot_cells + 1))
  own = parts_near(tip.end, legs.filter(leg => tip.has(leg)), frame)
  reach = meeting_reach(frame)
  var misses = List<Miss>()
  for line, its_legs in legs.filter(leg => not tip.has(leg)).group_by(leg => leg.line) {
    parts = parts_near(tip.end, its_legs, frame)
    away = parts.map(part => part.distance_to(tip.end)).min_by(each => each) else continue
    if away <= reach { return none }
    if joined.has(line) and not own.any(a => parts.any(b => separation(a, b) <= reach)) {
      misses.push(Miss { line, row: its_legs[0].row, away })
    }
  }

  least = try misses.min_by(miss => miss.away)?.away
  misses
    .filter(miss => miss.away <= least + frame.rounding())
    .min_by(miss => (miss.row, miss.line))?.line
}
