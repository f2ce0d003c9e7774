// Cuts up one file's lines and indexes them, for all that asks what's near. A line's legs run from
// corner to corner, its visits run from edge to edge of a cell, and both are made of pieces. All
// points are located by the frame, and all lengths are in cell widths.
import ./finder { Finder }
import ./frame { Frame, Point }
import ./grid { Cell }
import ./raster
import ./routes { Spot }
import ./segment { Segment, distance, separation }

// Lines meet where they come this close.
const meeting_meters = 1.0

pub fn meeting_reach(frame: Frame) -> F64 { meeting_meters / frame.cell_size + frame.rounding() }

// Picks out an embankment or a path, and one of its lines.
pub data LineId { owner: Size, part: Size }

pub LineId is Ordered

// `row` is its position among the file's rows, and `cells` are those that it passes through.
pub data Line { id: LineId, row: Size, points: List<Point>, cells: List<Cell> }

// `rows` has the lines of each row, which is their owner.
pub fn lines_of(frame: Frame, rows: [List<List<Point>>]) -> List<Line> {
  var lines = List<Line>()
  for row, parts in rows {
    for part, points in parts {
      cells = raster.trace_line(frame, points)
      lines.push(Line { id: LineId { owner: row, part }, row, points, cells })
    }
  }

  lines
}

// It's straight, and keeps to one cell. `leg` is a position among the tracing's legs, `position` is
// that of its cell among the line's, and `start` is the length of the line before it.
pub data Piece { line: LineId, leg: Size, position: Size, cell: Cell, start: F64, segment: Segment }

// The tracing's pieces from `first`, up to but not including `end`.
pub data PieceRange { first: Size, end: Size }

// A line from its point at `corner` to the next. `start` is the length of the line before it.
pub data Leg {
  line: LineId,
  row: Size,
  corner: Size,
  start: F64,
  segment: Segment,
  pieces: PieceRange,
}

// A line from where it enters the cell at `position` among its cells, to where it next leaves.
pub data Visit { line: LineId, position: Size, cell: Cell, pieces: PieceRange }

// An exact point on a piece. The top of routes.stet says how it differs from a spot.
pub data Mark { piece: Piece, point: Point }

// Pieces, legs and visits are always listed by line, and then in order along it.
pub type Tracing {
  pub readonly frame: Frame,
  pub readonly pieces: List<Piece>,
  pub readonly legs: List<Leg>,
  pub readonly visits: List<Visit>,
  visits_in: Map<Cell, List<Size>>,
  finder: Finder,
}
  claim every cell, ids in @visits_in {
    every id in ids { id < @visits.size and @visits[id].cell == cell }
  }
  claim every id, visit in @visits { @visits_in.get(visit.cell) is some(ids) and ids.has(id) }

pub spec fn has_visit(visits: [Visit], line: LineId, position: Int, cell: Cell) -> Bool {
  any visit in visits {
    visit.line == line and visit.position == position and visit.cell == cell
  }
}

pub fn Tracing.new(frame: Frame, lines: [Line]) -> Tracing {
  claim identical(result.frame, frame)
  claim every line in lines {
    every position, cell in line.cells { has_visit(result.visits, line.id, position, cell) }
  }

  var pieces = List<Piece>(), legs = List<Leg>(), visits = List<Visit>()
  for line in lines {
    first = pieces.size
    cut(frame, line, edit legs, edit pieces)
    visits.append(visits_of(line, pieces, first))
  }

  var visits_in = Map<Cell, List<Size>>()
  for id, visit in visits { visits_in.get_or_insert(visit.cell, []).push(id) }
  finder = Finder(pieces.map(piece => piece.segment))
  Tracing { frame, pieces, legs, visits, visits_in, finder }
}

// Adds a line's legs and pieces to the lists.
fn cut(frame: Frame, line: Line, edit legs: List<Leg>, edit pieces: List<Piece>) {
  var position: Size = 0, leg_start = 0.0, start = 0.0
  for corner in 0..line.points.size - 1 {
    leg = Segment { from: line.points[corner], to: line.points[corner + 1] }
    cells = raster.trace_line(frame, line.points[corner..corner + 2])
    var from = leg.from
    for k, cell in cells {
      if k > 0 { position += 1 }  // Each leg starts in the cell where the one before it ends.
      to = cells.get(k + 1).map(next => crossing(frame, leg, cell, next)) else leg.to
      segment = Segment { from, to }
      pieces.push(Piece { line: line.id, leg: legs.size, position, cell, start, segment })
      start += segment.length()
      from = to
    }

    own = PieceRange { first: pieces.size - cells.size, end: pieces.size }
    legs.push(Leg {
      line: line.id,
      row: line.row,
      corner,
      start: leg_start,
      segment: leg,
      pieces: own,
    })

    leg_start += leg.length()
  }
}

// The line's own pieces are those from `first` on.
fn visits_of(line: Line, pieces: [Piece], first: Size) -> List<Visit> {
  claim every position, cell in line.cells { has_visit(result, line.id, position, cell) }

  own = pieces[first..]
  List.filled_by(line.cells.size, position => Visit {
    line: line.id,
    position,
    cell: line.cells[position],
    pieces: PieceRange {
      first: first + own.partition_point(piece => piece.position < position),
      end: first + own.partition_point(piece => piece.position <= position),
    },
  })
}

// Returns where a leg crosses the side that two cells share.
fn crossing(frame: Frame, leg: Segment, a: Cell, b: Cell) -> Point {
  if a.row == b.row {
    return leg.at((F64(max(a.column, b.column)) - leg.from.x) / (leg.to.x - leg.from.x))
  }

  // If it runs along that side, rounding can put the crossing in another column.
  Point { x, y } = leg.at((F64(max(a.row, b.row)) - leg.from.y) / (leg.to.y - leg.from.y))
  if frame.column_at(x) < a.column { return Point { x: F64(a.column), y } }
  if frame.column_at(x) > a.column { return Point { x: F64(a.column + 1), y } }
  Point { x, y }
}

pub fn Tracing.pieces_at(self, range: PieceRange) -> [Piece] { @pieces[range.first..range.end] }

pub fn Tracing.visits_to(self, cell: Cell) -> List<Visit> {
  claim every visit in result { visit.cell == cell }
  claim every visit in @visits {
    if visit.cell == cell { result.has(visit) }
  }

  ids = @visits_in.get(cell) else return []
  ids.map(id => @visits[id])
}

pub fn Tracing.passes(self, line: LineId, cell: Cell) -> Bool {
  @visits_in.get(cell) is some(ids) and ids.any(id => @visits[id].line == line)
}

// Returns each leg that crosses any of these cells, once.
pub fn Tracing.legs_across(self, cells: [Cell]) -> List<Leg> {
  var ids = Set<Size>()
  for cell in cells {
    for visit in @visits_to(cell) {
      for piece in @pieces_at(visit.pieces) { ids.add(piece.leg) }
    }
  }

  ids.map(id => @legs[id])
}

// Returns, in order, each leg that comes within `reach` of a point, and some that don't.
pub fn Tracing.legs_around(self, point: Point, reach: F64) -> List<Leg> {
  // The extra cell allows for rounding, since it's the legs' pieces that are found.
  var ids =
    @finder.around(Segment { from: point, to: point }, reach + 1.0).map(id => @pieces[id].leg)
  ids.dedup()
  ids.map(id => @legs[id])
}

// Returns those of the wanted pieces that meet a segment.
pub fn Tracing.meeting(self, segment: Segment, is_wanted: fn(Piece) -> Bool) -> List<Piece> {
  reach = meeting_reach(@frame)
  @finder.around(segment, reach)
    .filter(id => is_wanted(@pieces[id]) and separation(segment, @pieces[id].segment) <= reach)
    .map(id => @pieces[id])
}

// Returns the nearest point on any of these pieces.
pub fn Tracing.nearest(self, pieces: [Piece], point: Point) -> Mark {
  marks = pieces.map(piece => Mark { piece, point: piece.segment.nearest_to(point) })
  first = marks.min_by(mark => distance(mark.point, point)) else panic("there's a piece")
  tied = marks.filter(mark => distance(mark.point, first.point) <= @frame.rounding())
  tied[@frame.find_cell(tied.map(mark => mark.piece.cell), first.point)]
}

// Returns the nearest point of each visit that a line makes to this point's cell.
pub fn Tracing.beside(self, point: Point) -> List<Mark> {
  @visits_to(@frame.cell_at(point)).map(visit => @nearest(@pieces_at(visit.pieces), point))
}

// This is for a tracing of the paths.
pub fn Tracing.spot_of(self, mark: Mark) -> Spot {
  Piece { line, position, start, segment, .. } = mark.piece
  along = @frame.millimeters(start + distance(segment.from, mark.point))
  Spot { path: line.owner, section: line.part, position, along }
}
