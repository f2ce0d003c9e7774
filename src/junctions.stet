// Finds where a route may change from one line to another.
import ./gaps { Gap }
import ./grid { cells_around }
import ./segment { Segment, closest_points }
import ./tracing { Mark, Piece, Tracing }

// If `counts_shorts`, whoever changes here relies on every section that's wholly within the cell.
pub data Junction { a: Mark, b: Mark, counts_shorts: Bool }

// Lines that come within 1 m are linked at each corner and each end that does, and where they're
// closest in each cell. Linking every spot would let a route step over a low piece beside a
// junction. `gaps` are those that the run warns of.
pub fn find(tracing: Tracing, gaps: [Gap]) -> List<Junction> {
  var meetings = List<(Mark, Mark)>()
  for piece in tracing.pieces { meetings.append(meetings_in_cell(tracing, piece)) }
  for line in tracing.pieces.chunks_by(piece => piece.line) {
    for corner in corners_of(line) { meetings.append(meetings_at(tracing, corner)) }
  }

  var junctions = meetings.map(((a, b)) => Junction {
    a,
    b,
    counts_shorts: is_only_shared_cell(tracing, a.piece, b.piece),
  })

  for gap in gaps {
    marks = tracing.beside(gap.end)
    a = tracing.nearest(
      marks.map(mark => mark.piece).filter(piece => piece.line == gap.line),
      gap.end,
    )
    for b in marks.filter(mark => mark.piece.line == gap.other) {
      junctions.push(Junction { a, b, counts_shorts: true })
    }
  }

  junctions
}

// Returns each meeting for just one of its two pieces. A line may meet itself, if it comes back.
fn meetings_in_cell(tracing: Tracing, piece: Piece) -> List<(Mark, Mark)> {
  tracing
    .meeting(
      piece.segment,
      other => other.cell == piece.cell
        and (other.line, other.position) > (piece.line, piece.position),
    )
    .flat_map(other => {
      closest_points(piece.segment, other.segment, tracing.frame.rounding())
        .map(((here, there)) => (Mark { piece, point: here }, Mark { piece: other, point: there }))
    })
}

// These include the line's ends.
fn corners_of(line: [Piece]) -> List<Mark> {
  var corners: List<Mark> = [Mark { piece: line[0], point: line[0].segment.from }]
  for i, piece in line {
    if line.get(i + 1) is some(next) and next.position != piece.position { continue }
    corners.push(Mark { piece, point: piece.segment.to })
  }

  corners
}

fn meetings_at(tracing: Tracing, corner: Mark) -> List<(Mark, Mark)> {
  Mark { piece, point } = corner
  near = tracing.meeting(Segment { from: point, to: point }, other => other.line != piece.line)
  near.chunks_by(other => other.line).map(others => (corner, tracing.nearest(others, point)))
}

// Whether two pieces are in one cell, and their lines share none that touches it. Only there can a
// low side path within the cell count against a change between lines that meet.
fn is_only_shared_cell(tracing: Tracing, a: Piece, b: Piece) -> Bool {
  a.cell == b.cell and cells_around(a.cell, 1).all(cell => {
    cell == a.cell or not (tracing.passes(a.line, cell) and tracing.passes(b.line, cell))
  })
}
