// Why a walk along the network's steps is a trip along the survey's paths, and the other way round.
part of card

spec fn is_true_step(step: Step, survey: Survey) -> Bool {
  spot = step.stop.spot
  cell_of(survey.paths, spot) == step.cell
    and step.is_short == is_short(survey.paths, spot)
    and survey.terrain.foretells(step.cell, elevation_of(survey.paths, spot), step.outlook)
}

spec fn are_steps_of(steps: [Step], survey: Survey) -> Bool {
  steps.size == survey.stops.size and every id in 0..steps.size {
    identical(steps[id].stop, survey.stops[id]) and is_true_step(steps[id], survey)
  }
}

proof fn walk_is_trip(
  steps: [Step],
  survey: Survey,
  route: [Size],
  door: End,
  village: Village,
  shelter: Landmark,
) {
  require are_steps_of(steps, survey) and is_walk(steps, route, village.start, door)
  require shelter.door == door
  claim is_trip(survey, route, village, shelter)
  claim every reading: Reading {
    if lasts(steps, route, reading + 1) { is_dry_trip(survey, route, reading) }
  }
}

proof fn trip_is_walk(
  steps: [Step],
  survey: Survey,
  trip: [Size],
  door: End,
  village: Village,
  shelter: Landmark,
) {
  require are_steps_of(steps, survey) and is_trip(survey, trip, village, shelter)
  require shelter.door == door
  require every step in steps { step.stop.stays_within(steps.size) }
  claim has_walk(steps, village.start, door, Int.min_value())
  claim every reading: Reading {
    if is_dry_trip(survey, trip, reading) { has_walk(steps, village.start, door, reading + 1) }
  }

  walk = Walk { route: trip }
  prove is_walk(steps, walk.route, village.start, door)
  prove every reading: Reading {
    if is_dry_trip(survey, trip, reading) { lasts(steps, walk.route, reading + 1) }
  }
}

proof fn route_is_true(
  route: Route?,
  escape: Escape?,
  steps: [Step],
  door: End,
  off_path: Outlook,
  village: Village,
  shelter: Landmark,
  survey: Survey,
) {
  require are_steps_of(steps, survey) and every step in steps { step.stop.stays_within(steps.size) }
  require shelter.door == door
  require every reading: Reading {
    (reading < off_path.earliest.rank()) == is_dry_off_path(survey, village, shelter, reading)
  }

  require is_best_escape(escape, steps, village.start, door, off_path)
  require (route is none) == (escape is none)
  require if route is some(shown) and escape is some(found) {
    shown.cut_off == found.cut_off and shown.paths == names_of(survey, found.steps)
  }

  claim is_route_to(route, shelter, village, survey)

  prove every trip: Trip {
    if is_trip(survey, trip.stops, village, shelter) {
      has_walk(steps, village.start, door, Int.min_value()) and every reading: Reading {
        if is_dry_trip(survey, trip.stops, reading) {
          has_walk(steps, village.start, door, reading + 1)
        }
      }
    }
  } by {
    trip_is_walk(steps, survey, trip.stops, door, village, shelter)
  }

  if escape is some(found) {
    walk_is_trip(steps, survey, found.steps, door, village, shelter)
  }
}

spec fn is_best_escape(
  escape: Escape?,
  steps: [Step],
  start: End,
  door: End,
  off_path: Outlook,
) -> Bool {
  found = escape else return not has_walk(steps, start, door, Int.min_value())
  is_walk(steps, found.steps, start, door)
    and lasts(steps, found.steps, found.cut_off.rank())
    and found.cut_off.rank() <= off_path.earliest.rank()
    and every rank: Int {
      if has_walk(steps, start, door, rank) and rank <= off_path.earliest.rank() {
        rank <= found.cut_off.rank()
      }
    }
}

pub proof fn place_is_landmark(card: Card, village: Village, survey: Survey, index: Size) {
  require card.is_true_of(village, survey) and index < card.places.size
  claim any landmark in village.landmarks { identical(landmark, card.places[index].landmark) }
}

// Whether the stops at `a` and `b` are on one section, and the village and the shelter are at them.
spec fn are_ends_along_section(
  survey: Survey,
  a: Size,
  b: Size,
  village: Village,
  shelter: Landmark,
) -> Bool {
  stops = survey.stops
  max(a, b) < stops.size
    and stops[a].spot.shares_section(stops[b].spot)
    and is_at(survey, stops[a].spot, village.start)
    and shelter.door is some(door)
    and is_at(survey, stops[b].spot, door)
}

// A section's stops are in order and skip no cell, so those from one to another make a trip.
proof fn section_is_trip(survey: Survey, a: Size, b: Size, village: Village, shelter: Landmark) {
  stops = survey.stops

  require are_ends_along_section(survey, a, b, village, shelter)

  claim any trip: Trip { is_trip(survey, trip.stops, village, shelter) }

  prove every i in min(a, b)..max(a, b) { is_next(stops, i, i + 1) } by {
    no_cell_is_skipped(survey, min(a, b), i, max(a, b))
  }

  trip = Trip {
    stops: range_list(0, (b - a).abs() + 1).map(i => Size(if a <= b { a + i } else { a - i })),
  }

  prove is_trip(survey, trip.stops, village, shelter)
}

proof fn no_cell_is_skipped(survey: Survey, first: Size, i: Size, last: Size) {
  stops = survey.stops

  require first <= i < last < stops.size and stops[first].spot.shares_section(stops[last].spot)
  require has_spot(survey.paths, stops[last].spot)

  claim is_next(stops, i, i + 1)

  here = stops[i].spot
  prove stops[first].spot <= here
    and here <= stops[i + 1].spot
    and stops[i + 1].spot <= stops[last].spot
  if here.position < stops[last].spot.position {
    prove has_spot(survey.paths, Spot { ..here, position: here.position + 1 })
  }
}
