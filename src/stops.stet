// Lists the spots on the paths that matter to a route, and how they're linked.
import ./junctions { Junction }
import ./overlays { Overlay }
import ./places { Footpath }
import ./routes { Link, Spot, Stop }
import ./segment { distance }
import ./tracing { Tracing }

// A change to a path with another name counts as this many cell widths more than it is, so that no
// route gains a name just to save a few steps.
const change_cells = 0.5

// Returns a stop wherever a section enters a cell, at each junction, under each overlay, and at
// each of `ends`. They're in order along each section.
pub fn lay_out(
  paths: [Footpath],
  tracing: Tracing,
  junctions: [Junction],
  overlays: [Overlay],
  ends: [Spot],
) -> List<Stop> {
  var spots =
    entries(paths, tracing) + ends + overlays.flat_map(overlay => [overlay.middle, overlay.by])
  for Junction { a, b, .. } in junctions { spots.extend([tracing.spot_of(a), tracing.spot_of(b)]) }
  spots.sort()
  spots.dedup()

  var links = List.filled(spots.size, List<Link>())
  for Junction { a, b, counts_shorts } in junctions {
    (here, there) = (id_of(spots, tracing.spot_of(a)), id_of(spots, tracing.spot_of(b)))
    penalty = if a.piece.line.owner == b.piece.line.owner { 0.0 } else { change_cells }
    length = tracing.frame.millimeters(distance(a.point, b.point) + penalty)
    links[here].push_unique(Link { to: there, length, counts_shorts })
    links[there].push_unique(Link { to: here, length, counts_shorts })
  }

  var above = List.filled(spots.size, List<Size>())
  for Overlay { from, middle, to, by } in overlays {
    first = id_of(spots, Spot { ..middle, along: from + 1 })
    for id in first..id_of(spots, Spot { ..middle, along: to }) {
      above[id].push_unique(id_of(spots, by))
    }
  }

  List.filled_by(spots.size, id => Stop { spot: spots[id], links: links[id], overlays: above[id] })
}

// Returns each spot where a section starts, or enters a cell.
fn entries(paths: [Footpath], tracing: Tracing) -> List<Spot> {
  starts = Map.of(tracing.pieces.chunks_by(piece => piece.visit()), visit => {
    (visit[0].visit(), tracing.frame.millimeters(visit[0].start))
  })

  var spots = List<Spot>()
  for path, footpath in paths {
    for section, drawn in footpath.sections {
      spots.append(List.filled_by(drawn.cells.size, position => {
        Spot { path, section, position, along: starts[(path, section, Size(position))] }
      }))
    }
  }

  spots
}

// Returns the position of the first that isn't before `spot`.
fn id_of(spots: [Spot], spot: Spot) -> Size { Size(spots.partition_point(each => each < spot)) }
