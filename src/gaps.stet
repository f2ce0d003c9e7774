// Finds where the grid joins two lines that don't meet. All points are located by the frame.
import ./frame { Frame, Point }
import ./grid { Cell, cells_around }
import ./raster
import ./segment { Segment, distance, separation }
import ./tracing { Line, LineId, meeting_reach }

// A line that meets another within this many cell widths of its end has only overshot it.
const overshoot_cells = 3

// `line` ends short of `other`.
pub data Gap { line: LineId, end: Point, other: LineId }

// Where the grid joins two lines.
pub table Adjacency | cells_apart: Int {
  same_cell         | 0
  touching_cells    | 1
}

// Returns a gap for each loose end that the grid joins to another line. `lines` are all of one
// file's, in its order.
pub fn find(frame: Frame, lines: [Line], adjacency: Adjacency) -> List<Gap> {
  drawing = Drawing(frame, lines)
  var gaps = List<Gap>()
  for index, line in lines {
    for tip in drawing.tips(index) {
      other = drawing.missed_line(tip, adjacency) else continue
      gaps.push(Gap { line: line.id, end: tip.end, other: lines[other].id })
    }
  }

  gaps
}

// The piece of a line from the point at `position` to the next.
data Leg { line: Int, position: Int }

// An end, and its line's legs until that goes further away than an overshoot could. The rest of
// the line counts as another. `first` and `last` are positions among its points.
data Tip { end: Point, line: Int, first: Int, last: Int }

fn Tip.has(self, leg: Leg) -> Bool { leg.line == @line and @first <= leg.position < @last }

type Drawing { frame: Frame, lines: [Line], legs_in: Map<Cell, List<Leg>> }

fn Drawing.new(frame: Frame, lines: [Line]) -> Drawing {
  var legs_in = Map<Cell, List<Leg>>()
  for line, Line { points, .. } in lines {
    for position in 0..points.size - 1 {
      for cell in raster.trace_line(frame, points[position..position + 2]) {
        legs_in.get_or_insert(cell, []).push(Leg { line, position })
      }
    }
  }

  Drawing { frame, lines, legs_in }
}

// These two are in cell widths.
fn Drawing.meeting(self) -> F64 { meeting_reach(@frame) }
fn Drawing.overshoot(self) -> F64 { F64(overshoot_cells) + @frame.rounding() }

// A line that ends where it starts has one end.
fn Drawing.tips(self, line: Int) -> List<Tip> {
  points = @lines[line].points
  last = points.size - 1
  (start, end) = (points[0], points[last])
  leaves = points.find_where(point => distance(point, start) > @overshoot()) else last
  arrives = points.find_last_where(point => distance(point, end) > @overshoot()) else 0
  var tips: List<Tip> = [Tip { end: start, line, first: 0, last: leaves }]
  if end != start { tips.push(Tip { end, line, first: arrives, last }) }
  tips
}

// Returns each leg that crosses any of these cells, once.
fn Drawing.legs_across(self, cells: [Cell]) -> List<Leg> {
  var legs = Set<Leg>()
  for cell in cells {
    if @legs_in.get(cell) is some(here) { legs.extend(here) }
  }

  legs.keys()
}

// Returns the parts of these legs that are within an overshoot of `end`.
fn Drawing.pieces_near(self, end: Point, legs: [Leg]) -> List<Segment> {
  legs.filter_map(leg => {
    points = @lines[leg.line].points
    Segment { from: points[leg.position], to: points[leg.position + 1] }.inside(
      end,
      F64(overshoot_cells),
      @frame.rounding(),
    )
  })
}

// If the end is loose, returns the nearest line that the grid joins it to and the tip doesn't meet.
fn Drawing.missed_line(self, tip: Tip, adjacency: Adjacency) -> Int? {
  home = @frame.cell_at(tip.end)
  if not @frame.has(home) { return none }
  joined_cells = cells_around(home, adjacency.cells_apart).filter(cell => @frame.has(cell))
  joined = Set.of(@legs_across(joined_cells).filter(leg => not tip.has(leg)).map(leg => leg.line))
  if joined.is_empty() { return none }

  // A line beyond an overshoot can't matter, since if it met the end, so would the joined ones,
  // which are nearer. The extra cell allows for rounding.
  legs = @legs_across(cells_around(home, overshoot_cells + 1))
  own = @pieces_near(tip.end, legs.filter(leg => tip.has(leg)))
  var missed = List<(Int, F64)>()
  for line, its_legs in legs.filter(leg => not tip.has(leg)).group_by(leg => leg.line) {
    pieces = @pieces_near(tip.end, its_legs)
    away = pieces.map(piece => piece.distance_to(tip.end)).min_by(each => each) else continue
    if away <= @meeting() { return none }
    if joined.has(line) and not own.any(a => pieces.any(b => separation(a, b) <= @meeting())) {
      missed.push((line, away))
    }
  }

  (_, least) = try missed.min_by(((_, away)) => away)
  missed.filter(((_, away)) => away <= least + @frame.rounding()).map(((line, _)) => line).min()
}
