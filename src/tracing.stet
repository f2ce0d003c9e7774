// Cuts one file's lines into straight pieces that each keep to one cell, and finds which of them
// meet. All points are located by the frame, and all lengths are in cell widths.
import ./finder { Finder }
import ./frame { Frame, Point }
import ./grid { Cell }
import ./raster
import ./segment { Segment, separation }

// Lines meet where they come this close.
const meeting_meters = 1.0

pub fn meeting_reach(frame: Frame) -> F64 { meeting_meters / frame.cell_size + frame.rounding() }

// Picks out an embankment or a path, and one of its lines.
pub data LineId { owner: Size, part: Size }

// `position` is that of its cell among those that the line passes through, and `start` is the
// length of the line before it.
pub data Piece { line: LineId, position: Size, cell: Cell, start: F64, segment: Segment }

// Pieces are always listed by line, and then in order along it.
pub type Tracing {
  pub readonly frame: Frame,
  pub readonly pieces: List<Piece>,
  pieces_in: Map<Cell, List<Size>>,
  finder: Finder,
}

// `owners` has the lines of each embankment, or of each path.
pub fn Tracing.new(frame: Frame, owners: [List<List<Point>>]) -> Tracing {
  var pieces = List<Piece>(), pieces_in = Map<Cell, List<Size>>()
  for owner, lines in owners {
    for part, points in lines { pieces.append(cut(frame, LineId { owner, part }, points)) }
  }

  for id, piece in pieces { pieces_in.get_or_insert(piece.cell, []).push(id) }
  finder = Finder(pieces.map(piece => piece.segment))
  Tracing { frame, pieces, pieces_in, finder }
}

fn cut(frame: Frame, line: LineId, points: [Point]) -> List<Piece> {
  var pieces = List<Piece>(), position: Size = 0, start = 0.0
  for i in 1..points.size {
    leg = Segment { from: points[i - 1], to: points[i] }
    cells = raster.trace_line(frame, points[i - 1..i + 1])
    var from = leg.from
    for k, cell in cells {
      if k > 0 { position += 1 }  // Each leg starts in the cell where the one before it ends.
      to = cells.get(k + 1).map(next => crossing(frame, leg, cell, next)) else leg.to
      segment = Segment { from, to }
      pieces.push(Piece { line, position, cell, start, segment })
      start += segment.length()
      from = to
    }
  }

  pieces
}

// Returns where a leg crosses the side that two cells share.
fn crossing(frame: Frame, leg: Segment, a: Cell, b: Cell) -> Point {
  if a.row == b.row {
    return leg.at((F64(max(a.column, b.column)) - leg.from.x) / (leg.to.x - leg.from.x))
  }

  // If it runs along that side, rounding can put the crossing in another column.
  Point { x, y } = leg.at((F64(max(a.row, b.row)) - leg.from.y) / (leg.to.y - leg.from.y))
  if frame.column_at(x) < a.column { return Point { x: F64(a.column), y } }
  if frame.column_at(x) > a.column { return Point { x: F64(a.column + 1), y } }
  Point { x, y }
}

pub fn Tracing.inside(self, cell: Cell) -> List<Piece> {
  ids = @pieces_in.get(cell) else return []
  ids.map(id => @pieces[id])
}

// Returns the pieces of other lines that meet this part of `line`.
pub fn Tracing.meeting(self, line: LineId, segment: Segment) -> List<Piece> {
  reach = meeting_reach(@frame)
  @finder.around(segment, reach)
    .filter(id => @pieces[id].line != line and separation(segment, @pieces[id].segment) <= reach)
    .map(id => @pieces[id])
}
