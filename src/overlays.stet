// Finds the lines that are drawn over others, such as a washed-out piece over its road. All lengths
// are in cell widths, unless they say otherwise.
//
// A line that stays within 1 m of others for its whole length is over each of them, but for
// touches, bridges and crossings. In the drawings below it's `===`, and is shown just above its
// road.
import ./frame { Frame }
import ./routes { Spot }
import ./segment { Segment, distance }
import ./tracing { LineId, Mark, Piece, Tracing, meeting_reach }

// Lines that part at a wider angle than this, which is 10 degrees, cross or fork.
const parallel_sine = 0.1736

// Whoever passes any spot from `first` to `last`, which are in one cell of one section, relies on
// the line at `by` too.
pub data Overlay { first: Spot, last: Spot, by: Spot }

// It needs a stop here, so that no route can step over it.
pub fn Overlay.middle(self) -> Spot { Spot { ..@first, along: (@first.along + @last.along) / 2 } }

// Returns what's under each line that stays within 1 m of others for its whole length.
pub fn find(tracing: Tracing) -> List<Overlay> {
  var drawn_over = Map<LineId, List<Overlap>>(), wholly_on = Set<(LineId, LineId)>()
  for pieces in tracing.pieces.chunks_by(piece => piece.line) {
    line = pieces[0].line
    overlaps = overlaps_of(pieces, tracing) else continue
    for overlap in overlaps {
      if overlap.is_whole { wholly_on.add((line, overlap.other)) }
    }

    drawn_over[line] = overlaps
  }

  var overlays = List<Overlay>()
  for line, edit overlaps in drawn_over {
    for edit overlap in overlaps { overlap.holds_other = wholly_on.has((overlap.other, line)) }
    drop_touches(edit overlaps, tracing.frame)
    drop_bridges(edit overlaps, tracing.frame)
    drop_crossings(edit overlaps, tracing.frame)
    for overlap in overlaps { overlays.append(overlap.overlays()) }
  }

  overlays
}

// A line is within 1 m of the `other` for all of `span`. If that's its whole length, it's over the
// other, even if it lies straight across it. It `holds_other` if that's wholly within 1 m of it.
data Overlap {
  other: LineId,
  span: Span,
  contacts: List<Contact>,
  is_whole: Bool = false,
  holds_other: Bool = false,
}

// A line isn't over one that it's near for no longer than it takes to cross it squarely.
//
//           | Lane
//       ====|====
//     ------|------ Road
fn drop_touches(edit overlaps: List<Overlap>, frame: Frame) {
  overlaps.retain(overlap => overlap.is_whole or overlap.span.length() > square_crossing(frame))
}

// This is 2 m, since a line is near another for 1 m on each side of it.
fn square_crossing(frame: Frame) -> F64 { 2.0 * meeting_reach(frame) + frame.rounding() }

// A line isn't over a shorter one that lies wholly on it, so long as it's over a road there. So a
// bridge isn't cut by a low lane that's listed twice.
//
//          +++++ Bridge
//       ===========
//     --------------- Road
fn drop_bridges(edit overlaps: List<Overlap>, frame: Frame) {
  roads = overlaps.filter(overlap => not overlap.may_be_bridge() and not overlap.may_cross(frame))
  overlaps.retain(overlap => not (overlap.may_be_bridge() and overlap.is_along(roads, frame)))
}

fn Overlap.may_be_bridge(self) -> Bool { @holds_other and not @is_whole }

// A line isn't over one that crosses it or forks from it, so long as it's over a road there, and
// the other is at an angle to that road too.
//
//              / Lane
//       ======/====
//     -------/------- Road
fn drop_crossings(edit overlaps: List<Overlap>, frame: Frame) {
  roads = overlaps.filter(overlap => not overlap.may_cross(frame))
  overlaps.retain(overlap => {
    is_crossing = overlap.may_cross(frame)
      and overlap.is_along(roads, frame)
      and not roads.any(road => overlap.is_parallel_to(road))
    not is_crossing
  })
}

fn Overlap.may_cross(self, frame: Frame) -> Bool {
  not @is_whole
    and not @holds_other
    and @span.length() <= longest_crossing(frame)
    and not @contacts.any(contact => contact.is_parallel and contact.has_length())
}

// This is 11.5 m. Straight lines that cross at an angle are near for 2 m over its sine, so any that
// are near for longer part at less than 10 degrees, however their legs zigzag.
fn longest_crossing(frame: Frame) -> F64 { square_crossing(frame) / parallel_sine }

// Whether the line is near one of these roads all the while.
fn Overlap.is_along(self, roads: [Overlap], frame: Frame) -> Bool {
  @span.is_covered_by(roads.map(road => road.span), frame)
}

// Whether the two other lines are parallel, where both are near. This looks past the line's own
// direction, since a short, crooked washout may be well off that of both roads under it.
fn Overlap.is_parallel_to(self, road: Overlap) -> Bool {
  @contacts.any(
    a => a.has_length() and road.contacts.any(b => {
      a.by == b.by and b.has_length() and a.segment.is_parallel(b.segment, parallel_sine)
    })
  )
}

// A line that's drawn straight across the other, or just off its end, has nothing between its ends.
// Then they count, so that it's over a single spot.
//
//           =
//     ------=------ Road
//           =
fn Overlap.overlays(self) -> List<Overlay> {
  trimmed = @contacts.filter_map(contact => contact.between_ends())
  if trimmed.is_empty() { @contacts.map(contact => contact.end_to_end()) } else { trimmed }
}

// The `span` of one piece, which starts at `by`, is within 1 m of a `segment` of the `other` line.
// It's beside that from `first` to `last`.
data Contact {
  span: Span,
  by: Spot,
  other: LineId,
  segment: Segment,
  first: Spot,
  last: Spot,
  is_parallel: Bool,
}

fn Contact.end_to_end(self) -> Overlay { Overlay { first: @first, last: @last, by: @by } }

// A millimeter is left out at each end, so that a route can turn off there. Returns none if that
// leaves nothing.
//
//          | Lane
//          |========
//     -----+---------- Road
fn Contact.between_ends(self) -> Overlay? {
  (first, last) =
    (Spot { ..@first, along: @first.along + 1 }, Spot { ..@last, along: @last.along - 1 })
  if first.along <= last.along { Overlay { first, last, by: @by } } else { none }
}

fn Contact.has_length(self) -> Bool { @between_ends() is not none }

// Returns none unless the line stays within 1 m of others for its whole length.
fn overlaps_of(line: [Piece], tracing: Tracing) -> List<Overlap>? {
  frame = tracing.frame
  var contacts = List<Contact>(), whole = Span { from: 0.0, to: 0.0 }
  for piece in line {
    near = tracing.meeting(piece.segment, other => other.line != piece.line)
    here = near.filter_map(other => contact_of(piece, other, tracing))
    span = Span { from: piece.start, to: piece.start + piece.segment.length() }
    if not span.is_covered_by(here.map(contact => contact.span), frame) { return none }
    contacts.append(here)
    whole.to = span.to
  }

  var overlaps = List<Overlap>()
  for contact in contacts.sorted_by(each => (each.other.owner, each.other.part, each.span.from)) {
    goes_on = overlaps.last() is some(last)
      and last.other == contact.other
      and contact.span.from <= last.span.to + frame.rounding()
    if not goes_on {
      overlaps.push(Overlap { other: contact.other, span: contact.span, contacts: [] })
    }

    edit overlap = overlaps[overlaps.size - 1]
    overlap.span.to = max(overlap.span.to, contact.span.to)
    overlap.is_whole = whole.is_covered_by([overlap.span], frame)
    overlap.contacts.push(contact)
  }

  overlaps
}

fn contact_of(piece: Piece, other: Piece, tracing: Tracing) -> Contact? {
  near = try piece.segment.within(meeting_reach(tracing.frame), other.segment)
  (a, b) = (other.segment.nearest_to(near.from), other.segment.nearest_to(near.to))
  feet = [a, b].map(point => tracing.spot_of(Mark { piece: other, point })).sorted()
  from = piece.start + distance(piece.segment.from, near.from)
  Contact {
    span: Span { from, to: from + near.length() },
    by: tracing.spot_of(Mark { piece, point: piece.segment.from }),
    other: other.line,
    segment: other.segment,
    first: feet[0],
    last: feet[1],
    is_parallel: piece.segment.is_parallel(other.segment, parallel_sine),
  }
}

// Part of a line, by the lengths from its start.
data Span { from: F64, to: F64 }

fn Span.length(self) -> F64 { @to - @from }

fn Span.is_covered_by(self, spans: [Span], frame: Frame) -> Bool {
  rounding = frame.rounding()
  var reached = @from
  for span in spans.sorted_by(each => each.from) {
    if span.from > reached + rounding { return false }
    reached = max(reached, span.to)
    if reached >= @to - rounding { return true }
  }

  false
}
