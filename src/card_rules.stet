// What it means for a card to be true of a survey, as claims state it. None of this runs.
part of card

pub spec fn Card.is_true_of(self, village: Village, survey: Survey) -> Bool {
  @village == village.name
    and are_places_of(@places, village, survey)
    and are_paths_of(@paths, survey)
    and are_shelters_of(@shelters, @places, village, survey)
}

// Every landmark is listed once, with the right outlook, in flooding order.
spec fn are_places_of(places: [Place], village: Village, survey: Survey) -> Bool {
  is_permutation(places.map(place => place.landmark), village.landmarks)
    and every place in places {
      cell = survey.frame.cell_at(place.landmark.point)
      survey.terrain.foretells(cell, place.landmark.elevation, place.outlook)
    }
    and every i in 1..places.size {
      places[i - 1].outlook.earliest.rank() <= places[i].outlook.earliest.rank()
    }
}

spec fn is_unknown(section: Section, terrain: Terrain) -> Bool {
  any cell in section.cells { not terrain.knows(cell, section.elevation) }
}

spec fn is_dry(section: Section, terrain: Terrain, reading: Reading) -> Bool {
  every cell in section.cells { terrain.is_dry(cell, section.elevation, reading) }
}

spec fn is_wet(section: Section, terrain: Terrain, reading: Reading) -> Bool {
  any cell in section.cells { terrain.is_wet(cell, section.elevation, reading) }
}

spec fn is_section_outlook(outlook: Outlook, section: Section, terrain: Terrain) -> Bool {
  (outlook.earliest is :unknown) == is_unknown(section, terrain) and every reading: Reading {
    (reading < outlook.earliest.rank()) == is_dry(section, terrain, reading)
      and (outlook.latest.rank() <= reading) == is_wet(section, terrain, reading)
  }
}

// A path is dry while all of it is, and it's unknown or wet if any of it is.
spec fn is_path_outlook(outlook: Outlook, path: Footpath, terrain: Terrain) -> Bool {
  (outlook.earliest is :unknown) == any section in path.sections { is_unknown(section, terrain) }
    and every reading: Reading {
      (reading < outlook.earliest.rank())
        == every section in path.sections { is_dry(section, terrain, reading) }
    }
    and every reading: Reading {
      (outlook.latest.rank() <= reading)
        == any section in path.sections { is_wet(section, terrain, reading) }
    }
}

spec fn are_rated(paths: [RatedPath], survey: Survey) -> Bool {
  paths.size == survey.paths.size and every i, rated in paths {
    identical(rated.path.value, survey.paths[i])
      and is_path_outlook(rated.outlook, survey.paths[i], survey.terrain)
  }
}

// Each entry is one of the survey's paths, with the right outlook, and they're in flooding order.
spec fn are_paths_of(entries: [PathEntry], survey: Survey) -> Bool {
  every entry in entries {
    any path in survey.paths {
      identical(entry.path.value, path) and is_path_outlook(entry.outlook, path, survey.terrain)
    }
  }
    and every i in 1..entries.size {
      entries[i - 1].outlook.earliest.rank() <= entries[i].outlook.earliest.rank()
    }
}

spec fn elevation_of(paths: [Footpath], spot: Spot) -> Elevation {
  if has_spot(paths, spot) { paths[spot.path].sections[spot.section].elevation } else { :unknown }
}

spec fn name_of(survey: Survey, stop: Size) -> Text {
  path = survey.stops.get(stop)?.spot.path else return ""
  if path < survey.paths.size { survey.paths[path].name } else { "" }
}

pub spec fn names_of(survey: Survey, trip: [Size]) -> [Text] {
  trip.map(stop => name_of(survey, stop)).deduped()
}

// Whether one stop is the next along its section from the other, and no cell is skipped.
spec fn is_next(stops: [Stop], a: Size, b: Size) -> Bool {
  if not (a < stops.size and b < stops.size and (a == b + 1 or b == a + 1)) { return false }
  (here, there) = (stops[a].spot, stops[b].spot)
  here.path == there.path
    and here.section == there.section
    and -1 <= here.position - there.position <= 1
}

// One can go on along a section, or change to another at a junction.
spec fn is_stride(stops: [Stop], a: Size, b: Size) -> Bool {
  is_next(stops, a, b) or (b < stops.size and any link in stops[b].links { link.to == a })
}

spec fn avoids_shorts(stops: [Stop], a: Size, b: Size) -> Bool {
  is_next(stops, a, b)
    or (b < stops.size and any link in stops[b].links { link.to == a and not link.counts_shorts })
}

// It has positions among the survey's stops.
pub spec data Trip { stops: List<Size> }

spec fn is_at(survey: Survey, spot: Spot, end: End) -> Bool {
  cell_of(survey.paths, spot) == end.cell
    and any approach in end.approaches { approach.spot == spot }
}

// Whether `trip` leads along the survey's paths from the village to the shelter, with no gap. No
// stride is along a join, so a join never links one path to another.
pub spec fn is_trip(survey: Survey, trip: [Size], village: Village, shelter: Landmark) -> Bool {
  stops = survey.stops
  trip.size > 0
    and every stop in trip { stop < stops.size }
    and is_at(survey, stops[trip[0]].spot, village.start)
    and shelter.door is some(door)
    and is_at(survey, stops[trip[trip.size - 1]].spot, door)
    and every i in 1..trip.size { is_stride(stops, trip[i - 1], trip[i]) }
}

// Whether, for each time that a path passes through the point's cell, the end is at one of its
// stops there.
spec fn is_on_each_path(survey: Survey, end: End, point: Point) -> Bool {
  every spot: Spot {
    if cell_of(survey.paths, spot) == survey.frame.cell_at(point) {
      any stop in survey.stops {
        is_same_visit(stop.spot, spot) and is_at(survey, stop.spot, end)
      }
    }
  }
}

// So a trip may start or end on any of those paths.
pub proof fn ends_are_on_each_path(survey: Survey, village: Village) {
  require any listed in survey.villages { identical(listed, village) }
  claim is_on_each_path(survey, village.start, village.point)
  claim every shelter in village.landmarks {
    if shelter.door is some(door) { is_on_each_path(survey, door, shelter.point) }
  }
}

spec fn is_dry_spot(survey: Survey, spot: Spot, reading: Reading) -> Bool {
  cell_of(survey.paths, spot) is some(cell)
    and survey.terrain.is_dry(cell, elevation_of(survey.paths, spot), reading)
}

// Whether the spot's section lies wholly within one cell.
spec fn is_short(paths: [Footpath], spot: Spot) -> Bool {
  has_spot(paths, spot) and paths[spot.path].sections[spot.section].cells.size == 1
}

spec fn are_short_sections_dry(survey: Survey, cell: Cell?, reading: Reading) -> Bool {
  every stop in survey.stops {
    if is_short(survey.paths, stop.spot) and cell_of(survey.paths, stop.spot) == cell {
      is_dry_spot(survey, stop.spot, reading)
    }
  }
}

// Whether all that's drawn over a stop is dry, such as a washed-out piece.
spec fn are_overlays_dry(survey: Survey, stop: Stop, reading: Reading) -> Bool {
  every above in stop.overlays {
    above < survey.stops.size and is_dry_spot(survey, survey.stops[above].spot, reading)
  }
}

// Where a trip starts, ends or takes a link that counts them, it may have to cross any short
// section in the cell.
pub spec fn is_dry_trip(survey: Survey, trip: [Size], reading: Reading) -> Bool {
  every stop in trip { stop < survey.stops.size } and every i in 0..trip.size {
    stop = survey.stops[trip[i]]
    is_dry_spot(survey, stop.spot, reading)
      and are_overlays_dry(survey, stop, reading)
      and if i == 0 or i == trip.size - 1 or not avoids_shorts(survey.stops, trip[i - 1], trip[i]) {
        are_short_sections_dry(survey, cell_of(survey.paths, stop.spot), reading)
      }
  }
}

spec fn is_dry_join(end: End, terrain: Terrain, reading: Reading) -> Bool {
  every cell in end.join_cells { terrain.is_dry(cell, :on_ground, reading) }
}

// Whether the shelter is dry, and so is the ground that either join crosses.
pub spec fn is_dry_off_path(
  survey: Survey,
  village: Village,
  shelter: Landmark,
  reading: Reading,
) -> Bool {
  survey.terrain.is_dry(survey.frame.cell_at(shelter.point), shelter.elevation, reading)
    and is_dry_join(village.start, survey.terrain, reading)
    and shelter.door is some(door)
    and is_dry_join(door, survey.terrain, reading)
}

pub spec fn is_route_to(
  route: Route?,
  shelter: Landmark,
  village: Village,
  survey: Survey,
) -> Bool {
  shown = route else return every trip: Trip { not is_trip(survey, trip.stops, village, shelter) }

  // Below the cut-off, the shelter is dry, and so is a way to it by the paths that are named.
  is_safe = any trip: Trip {
    is_trip(survey, trip.stops, village, shelter)
      and shown.paths == names_of(survey, trip.stops)
      and every reading: Reading {
        if reading < shown.cut_off.rank() {
          is_dry_off_path(survey, village, shelter, reading)
            and is_dry_trip(survey, trip.stops, reading)
        }
      }
  }

  // And it isn't cut off while any way is still open.
  is_safe and every trip: Trip, reading: Reading {
    if is_trip(survey, trip.stops, village, shelter)
        and is_dry_trip(survey, trip.stops, reading)
        and is_dry_off_path(survey, village, shelter, reading) {
      reading < shown.cut_off.rank()
    }
  }
}

spec fn Shelter.is_true_of(self, places: [Place], village: Village, survey: Survey) -> Bool {
  @place < places.size
    and places[@place].landmark.is_shelter()
    and is_route_to(@route, places[@place].landmark, village, survey)
}

// Every shelter is listed, with its true cut-off, and nothing else is.
spec fn are_shelters_of(
  shelters: [Shelter],
  places: [Place],
  village: Village,
  survey: Survey,
) -> Bool {
  every shelter in shelters { shelter.is_true_of(places, village, survey) }
    and every index, place in places {
      if place.landmark.is_shelter() {
        any shelter in shelters { shelter.place == index }
      }
    }
}

// Whether one section passes through the cells of both points.
spec fn share_section(survey: Survey, a: Point, b: Point) -> Bool {
  any here: Spot, there: Spot {
    here.path == there.path
      and here.section == there.section
      and cell_of(survey.paths, here) == survey.frame.cell_at(a)
      and cell_of(survey.paths, there) == survey.frame.cell_at(b)
  }
}

// No card says "No mapped path" of a shelter that's on the same line as its village.
pub proof fn shared_section_has_route(
  route: Route?,
  shelter: Landmark,
  village: Village,
  survey: Survey,
) {
  require any listed in survey.villages { identical(listed, village) }
  require shelter.is_shelter() and any listed in village.landmarks { identical(listed, shelter) }
  require is_route_to(route, shelter, village, survey)
  claim if share_section(survey, village.point, shelter.point) { route is not none }

  ends_are_on_each_path(survey, village)
  prove every a: Size, b: Size {
    if are_ends_along_section(survey, a, b, village, shelter) { route is not none }
  } by {
    section_is_trip(survey, a, b, village, shelter)
  }
}
