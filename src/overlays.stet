// Finds the lines that are drawn over others, such as a washed-out piece over its road. All lengths
// are in cell widths, unless they say otherwise.
import ./routes { Spot }
import ./segment { Segment, distance }
import ./tracing { LineId, Mark, Piece, Tracing, meeting_reach }

// Lines that part at a wider angle than this, which is 10 degrees, cross or fork.
const parallel_sine = 0.1736

// Whoever passes between `from` and `to` millimeters along the section, in the cell of `middle`,
// relies on the line at `by` too. The ends are left out, so that a route can turn off there.
pub data Overlay { from: Int, middle: Spot, to: Int, by: Spot }

// Returns what's under each line that stays within 1 m of others for its whole length.
pub fn find(tracing: Tracing) -> List<Overlay> {
  var drawn_over = Map<LineId, List<Run>>()
  for line in tracing.pieces.chunks_by(piece => piece.line) {
    drawn_over[line[0].line] = runs_of(line, tracing) else continue
  }

  var overlays = List<Overlay>()
  for line, runs in drawn_over {
    bridges = runs.map(run => run.other).filter(other => {
      drawn_over.get(other) is some(its_runs)
        and its_runs.any(run => run.other == line and run.is_whole)
    })

    for run in runs_along(runs, bridges, tracing) { overlays.append(overlays_of(run)) }
  }

  overlays
}

// Part of a line, by the lengths from its start.
data Span { from: F64, to: F64 }

fn Span.length(self) -> F64 { @to - @from }

fn Span.is_covered_by(self, spans: [Span], tracing: Tracing) -> Bool {
  rounding = tracing.frame.rounding()
  var reached = @from
  for span in spans.sorted_by(each => each.from) {
    if span.from > reached + rounding { return false }
    reached = max(reached, span.to)
    if reached >= @to - rounding { return true }
  }

  false
}

// The `span` of one piece, which starts at `by`, is within 1 m of a `segment` of the `other` line.
// It's beside that from `first` to `last`.
data Contact {
  span: Span,
  by: Spot,
  other: LineId,
  segment: Segment,
  first: Spot,
  last: Spot,
  is_parallel: Bool,
}

// Whether there's a whole millimeter between its ends, for a stop.
fn Contact.has_length(self) -> Bool { @last.along - @first.along >= 2 }

fn contact_of(piece: Piece, other: Piece, tracing: Tracing) -> Contact? {
  near = try piece.segment.within(meeting_reach(tracing.frame), other.segment)
  (a, b) = (other.segment.nearest_to(near.from), other.segment.nearest_to(near.to))
  feet = [a, b].map(point => tracing.spot_of(Mark { piece: other, point })).sorted()
  from = piece.start + distance(piece.segment.from, near.from)
  Contact {
    span: Span { from, to: from + near.length() },
    by: tracing.spot_of(Mark { piece, point: piece.segment.from }),
    other: other.line,
    segment: other.segment,
    first: feet[0],
    last: feet[1],
    is_parallel: piece.segment.is_parallel(other.segment, parallel_sine),
  }
}

// A line stays within 1 m of the `other` for all of `span`, which may be its whole length.
data Run { other: LineId, span: Span, contacts: List<Contact>, is_whole: Bool = false }

// Whether its other line is parallel to that of `run`, where both are near. A short line's own
// direction may be well off theirs.
fn Run.follows(self, run: Run) -> Bool {
  @contacts.any(
    a => a.has_length() and run.contacts.any(b => {
      a.by == b.by and b.has_length() and a.segment.is_parallel(b.segment, parallel_sine)
    })
  )
}

// Returns none unless the line stays within 1 m of others for its whole length.
fn runs_of(line: [Piece], tracing: Tracing) -> List<Run>? {
  var contacts = List<Contact>(), whole = Span { from: 0.0, to: 0.0 }
  for piece in line {
    near = tracing.meeting(piece.segment, other => other.line != piece.line)
    here = near.filter_map(other => contact_of(piece, other, tracing))
    span = Span { from: piece.start, to: piece.start + piece.segment.length() }
    if not span.is_covered_by(here.map(contact => contact.span), tracing) { return none }
    contacts.append(here)
    whole.to = span.to
  }

  var runs = List<Run>()
  for contact in contacts.sorted_by(each => (each.other.owner, each.other.part, each.span.from)) {
    goes_on = runs.last() is some(last)
      and last.other == contact.other
      and contact.span.from <= last.span.to + tracing.frame.rounding()
    if not goes_on {
      runs.push(Run { other: contact.other, span: contact.span, contacts: [] })
    }

    edit run = runs[runs.size - 1]
    run.span.to = max(run.span.to, contact.span.to)
    run.is_whole = whole.is_covered_by([run.span], tracing)
    run.contacts.push(contact)
  }

  runs
}

// Returns those of a line's runs in which it's drawn over the other. It isn't over one that it only
// touches. Nor is it over one that crosses it, or one of the `bridges` that lie wholly on it, so
// long as it's over another there.
fn runs_along(runs: [Run], bridges: [LineId], tracing: Tracing) -> List<Run> {
  square_crossing = 2.0 * meeting_reach(tracing.frame) + tracing.frame.rounding()
  var along = List<Run>(), bridged = List<Run>(), crossed = List<Run>()
  for run in runs {
    if run.is_whole {
      along.push(run)
    } else if run.span.length() <= square_crossing {
      continue
    } else if bridges.has(run.other) {
      bridged.push(run)
    } else if run.span.length() > square_crossing / parallel_sine
        or run.contacts.any(contact => contact.is_parallel and contact.has_length()) {
      along.push(run)
    } else {
      crossed.push(run)
    }
  }

  along.append(bridged.filter(run => not run.span.is_covered_by(spans_of(along), tracing)))
  along + crossed.filter(run => {
    not run.span.is_covered_by(spans_of(along), tracing) or along.any(sure => run.follows(sure))
  })
}

fn spans_of(runs: [Run]) -> List<Span> { runs.map(run => run.span) }

// A line that's drawn straight across the other, or just off its end, is over a single spot.
fn overlays_of(run: Run) -> List<Overlay> {
  is_spot = not run.contacts.any(contact => contact.has_length())
  margin = if is_spot { 1 } else { 0 }
  run.contacts.filter(contact => is_spot or contact.has_length()).map(contact => {
    (from, to) = (contact.first.along - margin, contact.last.along + margin)
    Overlay { from, middle: Spot { ..contact.first, along: (from + to) / 2 }, to, by: contact.by }
  })
}
