import ./segment { distance }

const square = Frame { west: 0.0, south: 0.0, cell_size: 4.0, width: 7, height: 7 }

// In whole meters, so that many are on edges and corners, or just 1 m apart. Some are off the grid.
type Meters = Int where -12 <= it <= 40

fn points_of(corners: [(Meters, Meters)]) -> List<Point> {
  corners.map(((x, y)) => Point { x: F64(x) / 4.0, y: F64(y) / 4.0 })
}

test "a line's pieces follow it from end to end, and each is in its own cell" (
  corners: [(Meters, Meters); 4],
) {
  points = points_of(corners)
  (pieces, cells) =
    (Tracing(square, lines_of(square, [[points]])).pieces, raster.trace_line(square, points))
  var end = points[0], length = 0.0
  for piece in pieces {
    expect piece.segment.from == end and piece.start == length
    expect cells[piece.position] == piece.cell
    if piece.segment.length() > 1e-9 { expect square.cell_at(piece.segment.at(0.5)) == piece.cell }
    end = piece.segment.to
    length += piece.segment.length()
  }

  expect end == points[3] and Set.of(pieces.map(piece => piece.position)).size == cells.size
  expect (length - [1, 2, 3].sum(i => distance(points[i - 1], points[i]))).abs() < 1e-9
}

test "each piece is in one leg and one visit, which are its own" (
  lines: [[(Meters, Meters); 4]; 2],
) {
  tracing = Tracing(square, lines_of(square, [lines.map(corners => points_of(corners))]))
  expect tracing.legs.flat_map(leg => copy tracing.pieces_at(leg.pieces)) == tracing.pieces
  for id, leg in tracing.legs {
    pieces = tracing.pieces_at(leg.pieces)
    expect pieces.all(piece => piece.leg == id and piece.line == leg.line)
    expect Segment { from: pieces[0].segment.from, to: pieces[pieces.size - 1].segment.to }
      == leg.segment
    expect (leg.start - pieces[0].start).abs() < 1e-9
  }

  expect tracing.visits.flat_map(visit => copy tracing.pieces_at(visit.pieces)) == tracing.pieces
  for visit in tracing.visits {
    places = tracing.pieces_at(visit.pieces).map(piece => (piece.line, piece.position, piece.cell))
    expect Set.of(places).keys() == [(visit.line, visit.position, visit.cell)]
  }
}

test "a line along the edge of a row doesn't double back" {
  points = [Point { x: 0.5, y: 4.999999999999999 }, Point { x: 6.5, y: 5.0 }]
  expect (
    Tracing(square, lines_of(square, [[points]])).pieces.sum(piece => piece.segment.length()) - 6.0
  ).abs() < 1e-9
}

test "every piece of another line that comes within 1 m is found" (
  lines: [[(Meters, Meters); 3]; 8],
) {
  tracing = Tracing(square, lines_of(square, [lines.map(corners => points_of(corners))]))
  for piece in tracing.pieces {
    found = tracing.meeting(piece.segment, other => other.line != piece.line)
    expect found == tracing.pieces.filter(other => {
      other.line != piece.line and 4.0 * separation(piece.segment, other.segment) <= 1.000001
    })
  }
}
