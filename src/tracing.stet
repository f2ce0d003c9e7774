// Cuts one file's lines into straight pieces that each keep to one cell, and finds which of them
// meet. All points are located by the frame, and all lengths are in cell widths.
import ./finder { Finder }
import ./frame { Frame, Point, center_of }
import ./grid { Cell }
import ./raster
import ./routes { Spot }
import ./segment { Segment, distance, separation }

// Lines meet where they come this close.
const meeting_meters = 1.0

pub fn meeting_reach(frame: Frame) -> F64 { meeting_meters / frame.cell_size + frame.rounding() }

// Picks out an embankment or a path, and one of its lines.
pub data LineId { owner: Size, part: Size }
pub data Line { id: LineId, points: List<Point> }

// `owners` has the lines of each embankment, or of each path.
pub fn lines_of(owners: [List<List<Point>>]) -> List<Line> {
  var lines = List<Line>()
  for owner, parts in owners {
    for part, points in parts { lines.push(Line { id: LineId { owner, part }, points }) }
  }

  lines
}

// `position` is that of its cell among those that the line passes through, and `start` is the
// length of the line before it.
pub data Piece { line: LineId, position: Size, cell: Cell, start: F64, segment: Segment }

// This is the same for all of a line's pieces from where it enters a cell to where it next leaves.
pub fn Piece.visit(self) -> (Size, Size, Size) { (@line.owner, @line.part, @position) }

// An exact point on a piece. The top of routes.stet says how it differs from a spot.
pub data Mark { piece: Piece, point: Point }

// Pieces are always listed by line, and then in order along it.
pub type Tracing {
  pub readonly frame: Frame,
  pub readonly pieces: List<Piece>,
  pieces_in: Map<Cell, List<Size>>,
  finder: Finder,
}

pub fn Tracing.new(frame: Frame, lines: [Line]) -> Tracing {
  pieces = lines.flat_map(line => cut(frame, line.id, line.points))
  var pieces_in = Map<Cell, List<Size>>()
  for id, piece in pieces { pieces_in.get_or_insert(piece.cell, []).push(id) }
  finder = Finder(pieces.map(piece => piece.segment))
  Tracing { frame, pieces, pieces_in, finder }
}

fn cut(frame: Frame, line: LineId, points: [Point]) -> List<Piece> {
  var pieces = List<Piece>(), position: Size = 0, start = 0.0
  for i in 1..points.size {
    leg = Segment { from: points[i - 1], to: points[i] }
    cells = raster.trace_line(frame, points[i - 1..i + 1])
    var from = leg.from
    for k, cell in cells {
      if k > 0 { position += 1 }  // Each leg starts in the cell where the one before it ends.
      to = cells.get(k + 1).map(next => crossing(frame, leg, cell, next)) else leg.to
      segment = Segment { from, to }
      pieces.push(Piece { line, position, cell, start, segment })
      start += segment.length()
      from = to
    }
  }

  pieces
}

// Returns where a leg crosses the side that two cells share.
fn crossing(frame: Frame, leg: Segment, a: Cell, b: Cell) -> Point {
  if a.row == b.row {
    return leg.at((F64(max(a.column, b.column)) - leg.from.x) / (leg.to.x - leg.from.x))
  }

  // If it runs along that side, rounding can put the crossing in another column.
  Point { x, y } = leg.at((F64(max(a.row, b.row)) - leg.from.y) / (leg.to.y - leg.from.y))
  if frame.column_at(x) < a.column { return Point { x: F64(a.column), y } }
  if frame.column_at(x) > a.column { return Point { x: F64(a.column + 1), y } }
  Point { x, y }
}

pub fn Tracing.inside(self, cell: Cell) -> List<Piece> {
  ids = @pieces_in.get(cell) else return []
  ids.map(id => @pieces[id])
}

pub fn Tracing.passes(self, line: LineId, cell: Cell) -> Bool {
  @pieces_in.get(cell) is some(ids) and ids.any(id => @pieces[id].line == line)
}

// Returns those of the wanted pieces that meet a segment.
pub fn Tracing.meeting(self, segment: Segment, is_wanted: fn(Piece) -> Bool) -> List<Piece> {
  reach = meeting_reach(@frame)
  @finder.around(segment, reach)
    .filter(id => is_wanted(@pieces[id]) and separation(segment, @pieces[id].segment) <= reach)
    .map(id => @pieces[id])
}

// Returns the nearest point on any of these pieces.
pub fn Tracing.nearest(self, pieces: [Piece], point: Point) -> Mark {
  marks = pieces.map(piece => Mark { piece, point: piece.segment.nearest_to(point) })
  first = marks.min_by(mark => distance(mark.point, point)) else panic("there's a piece")

  // A point on a cell's edge belongs to the cell east or south of it, however it was rounded.
  rounding = @frame.rounding()
  inside = Point { x: first.point.x + rounding, y: first.point.y + rounding }
  marks
      .filter(mark => distance(mark.point, first.point) <= rounding)
      .min_by(mark => distance(center_of(mark.piece.cell), inside))
    else panic("the first is among them")
}

// Returns the nearest point of each visit that a line makes to this point's cell.
pub fn Tracing.beside(self, point: Point) -> List<Mark> {
  pieces = @inside(@frame.cell_at(point))
  pieces.chunks_by(piece => piece.visit()).map(visit => @nearest(visit, point))
}

// This is for a tracing of the paths.
pub fn Tracing.spot_of(self, mark: Mark) -> Spot {
  Piece { line, position, start, segment, .. } = mark.piece
  along = @frame.millimeters(start + distance(segment.from, mark.point))
  Spot { path: line.owner, section: line.part, position, along }
}
