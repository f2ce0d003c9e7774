// Why a walk along the network's steps is a trip along the survey's paths, and the other way round.
part of card

spec fn is_true_step(step: Step, survey: Survey) -> Bool {
  cell_of(survey.paths, step.spot) == step.cell
    and step.is_short == is_short(survey.paths, step.spot)
    and survey.terrain.foretells(step.cell, elevation_of(survey.paths, step.spot), step.outlook)
}

// Whether each section's steps are together, and in order.
spec fn is_laid_out(steps: [Step]) -> Bool {
  every a in 0..steps.size {
    every b in 0..steps.size {
      if steps[a].spot.shares_section(steps[b].spot) {
        a - b == steps[a].spot.position - steps[b].spot.position
      }
    }
  }
}

spec fn is_before(spot: Spot, path: Int, section: Int) -> Bool {
  spot.path < path or (spot.path == path and spot.section < section)
}

// Whether there's a step for just those spots that come before a certain section.
spec fn are_steps_before(steps: [Step], survey: Survey, path: Int, section: Int) -> Bool {
  is_laid_out(steps)
    and every step in steps {
      is_true_step(step, survey) and is_before(step.spot, path, section)
    }
    and every spot: Spot {
      if has_spot(survey.paths, spot) and is_before(spot, path, section) {
        any step in steps { step.spot == spot }
      }
    }
}

spec fn are_steps_of(steps: [Step], survey: Survey) -> Bool {
  are_steps_before(steps, survey, survey.paths.size, 0)
}

spec fn are_section_steps(steps: [Step], survey: Survey, path: Size, section: Size) -> Bool {
  path < survey.paths.size
    and section < survey.paths[path].sections.size
    and steps.size == survey.paths[path].sections[section].cells.size
    and every position, step in steps {
      step.spot.path == path
        and step.spot.section == section
        and step.spot.position == position
        and is_true_step(step, survey)
    }
}

proof fn section_follows(steps: [Step], more: [Step], survey: Survey, path: Size, section: Size) {
  require are_steps_before(steps, survey, path, section)
  require are_section_steps(more, survey, path, section)
  claim are_steps_before(steps + more, survey, path, section + 1)

  prove every spot: Spot {
    if has_spot(survey.paths, spot) and spot.path == path and spot.section == section {
      (steps + more)[steps.size + spot.position].spot == spot
    }
  }
}

spec fn spots_of(steps: [Step], route: [Size]) -> [Spot] {
  route.map(id => steps.get(id)?.spot else Spot { path: 0, section: 0, position: 0 })
}

// Whether `end` has the steps of just those spots that the point is at.
spec fn is_end_for(end: End, point: Point, join: Join?, survey: Survey) -> Bool {
  joined = join else return end.spot is none and end.cell == survey.frame.cell_at(point)
  end.spot == joined.spot and cell_of(survey.paths, joined.spot) == end.cell
}

spec fn are_ends_for(
  from: End,
  to: End,
  village: Village,
  shelter: Landmark,
  survey: Survey,
) -> Bool {
  is_end_for(from, village.start, village.join, survey)
    and is_end_for(to, shelter.point, shelter.join, survey)
}

proof fn walk_is_trip(
  steps: [Step],
  survey: Survey,
  route: [Size],
  from: End,
  to: End,
  village: Village,
  shelter: Landmark,
) {
  require are_steps_of(steps, survey) and is_walk(steps, route, from, to)
  require are_ends_for(from, to, village, shelter, survey)
  claim is_trip(survey, spots_of(steps, route), village, shelter)
  claim every reading: Reading {
    if lasts(steps, route, reading + 1) { is_dry_trip(survey, spots_of(steps, route), reading) }
  }
}

spec fn id_of(steps: [Step], spot: Spot) -> Int {
  steps.find_where(step => step.spot == spot) else 0
}

proof fn trip_is_walk(
  steps: [Step],
  survey: Survey,
  spots: [Spot],
  from: End,
  to: End,
  village: Village,
  shelter: Landmark,
) {
  require are_steps_of(steps, survey) and is_trip(survey, spots, village, shelter)
  require are_ends_for(from, to, village, shelter, survey)
  require steps.size <= 1 << 56
  claim has_walk(steps, from, to, Int.min_value())
  claim every reading: Reading {
    if is_dry_trip(survey, spots, reading) { has_walk(steps, from, to, reading + 1) }
  }

  walk = Walk { route: spots.map(spot => Size(id_of(steps, spot))) }
  prove every i, id in walk.route { id < steps.size and steps[id].spot == spots[i] }
  prove is_walk(steps, walk.route, from, to)
  prove every reading: Reading {
    if is_dry_trip(survey, spots, reading) { lasts(steps, walk.route, reading + 1) }
  }
}

proof fn route_is_true(
  route: Route?,
  escape: Escape?,
  steps: [Step],
  start: End,
  door: End,
  off_path: Outlook,
  village: Village,
  shelter: Landmark,
  survey: Survey,
) {
  require are_steps_of(steps, survey) and steps.size <= 1 << 56
  require are_ends_for(start, door, village, shelter, survey)
  require every reading: Reading {
    (reading < off_path.earliest.rank()) == is_dry_off_path(survey, village, shelter, reading)
  }

  require is_best_escape(escape, steps, start, door, off_path)
  require (route is none) == (escape is none)
  require if route is some(shown) and escape is some(found) {
    shown.cut_off == found.cut_off
      and shown.paths
        == spots_of(steps, found.steps).map(spot => name_of(survey.paths, spot)).deduped()
  }

  claim is_route_to(route, shelter, village, survey)

  prove every trip: Trip {
    if is_trip(survey, trip.spots, village, shelter) {
      has_walk(steps, start, door, Int.min_value()) and every reading: Reading {
        if is_dry_trip(survey, trip.spots, reading) { has_walk(steps, start, door, reading + 1) }
      }
    }
  } by {
    trip_is_walk(steps, survey, trip.spots, start, door, village, shelter)
  }

  if escape is some(found) {
    walk_is_trip(steps, survey, found.steps, start, door, village, shelter)
  }
}

spec fn is_best_escape(
  escape: Escape?,
  steps: [Step],
  start: End,
  door: End,
  off_path: Outlook,
) -> Bool {
  found = escape else return not has_walk(steps, start, door, Int.min_value())
  is_walk(steps, found.steps, start, door)
    and lasts(steps, found.steps, found.cut_off.rank())
    and found.cut_off.rank() <= off_path.earliest.rank()
    and every rank: Int {
      if has_walk(steps, start, door, rank) and rank <= off_path.earliest.rank() {
        rank <= found.cut_off.rank()
      }
    }
}

pub proof fn place_is_landmark(card: Card, village: Village, survey: Survey, index: Size) {
  require card.is_true_of(village, survey) and index < card.places.size
  claim any landmark in village.landmarks { identical(landmark, card.places[index].landmark) }
}
