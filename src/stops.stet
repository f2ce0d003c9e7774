// Lists the spots on the paths that matter to a route, and how they're linked.
import ./junctions { Junction }
import ./overlays { Overlay }
import ./places { Footpath }
import ./routes { Link, Spot, Stop }
import ./segment { distance }
import ./spots { has_spot, is_same_visit, is_tracing_of, spot_in }
import ./tracing { Tracing }

// A change to a path with another name counts as this many cell widths more than it is, so that no
// route gains a name just to save a few steps.
const change_cells = 0.5

// Returns a stop wherever a section enters a cell, at each junction, under each overlay, and at
// each of `ends`. They're in order along each section.
pub fn lay_out(
  paths: [Footpath],
  tracing: Tracing,
  junctions: [Junction],
  overlays: [Overlay],
  ends: [Spot],
) -> List<Stop> {
  proved require is_tracing_of(tracing, paths)
  claim are_laid_along(result, paths)
  claim every end in ends { spots_of(result).has(end) }

  var wanted = overlays.flat_map(overlay => [overlay.middle(), overlay.by]) + ends
  for Junction { a, b, .. } in junctions { wanted.extend([tracing.spot_of(a), tracing.spot_of(b)]) }
  spots = with_entries(wanted, paths, tracing)

  var links = List.filled(spots.size, List<Link>())
  for Junction { a, b, counts_shorts } in junctions {
    (here, there) = (id_of(spots, tracing.spot_of(a)), id_of(spots, tracing.spot_of(b)))
    penalty = if a.piece.line.owner == b.piece.line.owner { 0.0 } else { change_cells }
    length = tracing.frame.millimeters(distance(a.point, b.point) + penalty)
    links[here].push_unique(Link { to: there, length, counts_shorts })
    links[there].push_unique(Link { to: here, length, counts_shorts })
  }

  var above = List.filled(spots.size, List<Size>())
  for Overlay { first, last, by } in overlays {
    for id in id_of(spots, first)..spots.partition_point(spot => spot <= last) {
      above[id].push_unique(id_of(spots, by))
    }
  }

  List.filled_by(spots.size, id => Stop { spot: spots[id], links: links[id], overlays: above[id] })
}

pub spec fn spots_of(stops: [Stop]) -> [Spot] { stops.map(stop => stop.spot) }

// Whether each cell of each section has a stop, and they're in order, so one can walk all of it.
pub spec fn are_laid_along(stops: [Stop], paths: [Footpath]) -> Bool {
  spots = spots_of(stops)
  spots.is_sorted() and has_every_visit(spots, paths)
}

spec fn has_every_visit(spots: [Spot], paths: [Footpath]) -> Bool {
  every spot: Spot {
    if has_spot(paths, spot) { has_spot_in_visit(spots, spot) }
  }
}

spec fn has_spot_in_visit(spots: [Spot], spot: Spot) -> Bool {
  any each in spots { is_same_visit(each, spot) }
}

fn with_entries(wanted: [Spot], paths: [Footpath], tracing: Tracing) -> List<Spot> {
  proved require is_tracing_of(tracing, paths)
  claim result.is_sorted() and has_every_visit(result, paths)
  claim every spot in wanted { result.has(spot) }

  var spots = (entries(paths, tracing) + wanted).sorted()
  spots.dedup()
  spots
}

// Returns each spot where a section starts, or enters a cell.
fn entries(paths: [Footpath], tracing: Tracing) -> List<Spot> {
  proved require is_tracing_of(tracing, paths)
  claim has_every_visit(result, paths)

  tracing.visits.map(visit => {
    spot_in(visit, tracing.frame.millimeters(tracing.pieces_at(visit.pieces)[0].start))
  })
}

// Returns the position of the first that isn't before `spot`.
fn id_of(spots: [Spot], spot: Spot) -> Size { Size(spots.partition_point(each => each < spot)) }
