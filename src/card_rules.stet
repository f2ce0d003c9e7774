// What it means for a card to be true of a survey, as claims state it. None of this runs.
part of card

pub spec fn Card.is_true_of(self, village: Village, survey: Survey) -> Bool {
  @village == village.name
    and are_places_of(@places, village, survey)
    and are_paths_of(@paths, survey)
    and are_shelters_of(@shelters, @places, village, survey)
}

// Every landmark is listed once, with the right outlook, in flooding order.
spec fn are_places_of(places: [Place], village: Village, survey: Survey) -> Bool {
  is_permutation(places.map(place => place.landmark), village.landmarks)
    and every place in places {
      cell = survey.frame.cell_at(place.landmark.point)
      survey.terrain.foretells(cell, place.landmark.elevation, place.outlook)
    }
    and every i in 1..places.size {
      places[i - 1].outlook.earliest.rank() <= places[i].outlook.earliest.rank()
    }
}

spec fn is_unknown(section: Section, terrain: Terrain) -> Bool {
  any cell in section.cells { not terrain.knows(cell, section.elevation) }
}

spec fn is_dry(section: Section, terrain: Terrain, reading: Reading) -> Bool {
  every cell in section.cells { terrain.is_dry(cell, section.elevation, reading) }
}

spec fn is_wet(section: Section, terrain: Terrain, reading: Reading) -> Bool {
  any cell in section.cells { terrain.is_wet(cell, section.elevation, reading) }
}

spec fn is_section_outlook(outlook: Outlook, section: Section, terrain: Terrain) -> Bool {
  (outlook.earliest is :unknown) == is_unknown(section, terrain) and every reading: Reading {
    (reading < outlook.earliest.rank()) == is_dry(section, terrain, reading)
      and (outlook.latest.rank() <= reading) == is_wet(section, terrain, reading)
  }
}

// A path is dry while all of it is, and it's unknown or wet if any of it is.
spec fn is_path_outlook(outlook: Outlook, path: Footpath, terrain: Terrain) -> Bool {
  (outlook.earliest is :unknown) == any section in path.sections { is_unknown(section, terrain) }
    and every reading: Reading {
      (reading < outlook.earliest.rank())
        == every section in path.sections { is_dry(section, terrain, reading) }
    }
    and every reading: Reading {
      (outlook.latest.rank() <= reading)
        == any section in path.sections { is_wet(section, terrain, reading) }
    }
}

spec fn are_rated(paths: [RatedPath], survey: Survey) -> Bool {
  paths.size == survey.paths.size and every i, rated in paths {
    identical(rated.path.value, survey.paths[i])
      and is_path_outlook(rated.outlook, survey.paths[i], survey.terrain)
  }
}

// Each entry is one of the survey's paths, with the right outlook, and they're in flooding order.
spec fn are_paths_of(entries: [PathEntry], survey: Survey) -> Bool {
  every entry in entries {
    any path in survey.paths {
      identical(entry.path.value, path) and is_path_outlook(entry.outlook, path, survey.terrain)
    }
  }
    and every i in 1..entries.size {
      entries[i - 1].outlook.earliest.rank() <= entries[i].outlook.earliest.rank()
    }
}

spec fn has_spot(paths: [Footpath], spot: Spot) -> Bool {
  spot.path < paths.size
    and spot.section < paths[spot.path].sections.size
    and spot.position < paths[spot.path].sections[spot.section].cells.size
}

spec fn cell_of(paths: [Footpath], spot: Spot) -> Cell? {
  if not has_spot(paths, spot) { return none }
  paths[spot.path].sections[spot.section].cells[spot.position]
}

spec fn elevation_of(paths: [Footpath], spot: Spot) -> Elevation {
  if has_spot(paths, spot) { paths[spot.path].sections[spot.section].elevation } else { :unknown }
}

pub spec fn name_of(paths: [Footpath], spot: Spot) -> Text {
  if spot.path < paths.size { paths[spot.path].name } else { "" }
}

// One can go on to the next cell of a section, or change to another section in the same cell.
spec fn is_stride(paths: [Footpath], a: Spot, b: Spot) -> Bool {
  cell_of(paths, a) == cell_of(paths, b)
    or (a.path == b.path and a.section == b.section and -1 <= a.position - b.position <= 1)
}

pub spec data Trip { spots: List<Spot> }

// A point with a join is at that one spot. Any other is at every spot in its cell.
spec fn is_at(survey: Survey, spot: Spot, point: Point, join: Join?) -> Bool {
  if join is some(joined) { return spot == joined.spot }
  cell_of(survey.paths, spot) == survey.frame.cell_at(point)
}

// Whether `spots` lead along the survey's paths from the village to the shelter, with no gap. No
// stride is along a join, so a join never links one path to another.
pub spec fn is_trip(survey: Survey, spots: [Spot], village: Village, shelter: Landmark) -> Bool {
  paths = survey.paths
  spots.size > 0
    and every spot in spots { has_spot(paths, spot) }
    and is_at(survey, spots[0], village.start, village.join)
    and is_at(survey, spots[spots.size - 1], shelter.point, shelter.join)
    and every i in 1..spots.size { is_stride(paths, spots[i - 1], spots[i]) }
}

spec fn is_dry_spot(survey: Survey, spot: Spot, reading: Reading) -> Bool {
  cell_of(survey.paths, spot) is some(cell)
    and survey.terrain.is_dry(cell, elevation_of(survey.paths, spot), reading)
}

// Whether the spot's section lies wholly within one cell.
spec fn is_short(paths: [Footpath], spot: Spot) -> Bool {
  has_spot(paths, spot) and paths[spot.path].sections[spot.section].cells.size == 1
}

spec fn are_short_sections_dry(survey: Survey, cell: Cell?, reading: Reading) -> Bool {
  every spot: Spot {
    if is_short(survey.paths, spot) and cell_of(survey.paths, spot) == cell {
      is_dry_spot(survey, spot, reading)
    }
  }
}

// Where a trip starts, ends or changes sections, it may have to cross any short section in the
// cell.
pub spec fn is_dry_trip(survey: Survey, spots: [Spot], reading: Reading) -> Bool {
  every spot in spots { is_dry_spot(survey, spot, reading) } and every i in 0..spots.size {
    cell = cell_of(survey.paths, spots[i])
    if i == 0 or i == spots.size - 1 or cell_of(survey.paths, spots[i - 1]) == cell {
      are_short_sections_dry(survey, cell, reading)
    }
  }
}

spec fn is_dry_join(join: Join?, terrain: Terrain, reading: Reading) -> Bool {
  crossed = join else return true
  every cell in crossed.ground { terrain.is_dry(cell, :on_ground, reading) }
}

// Whether the shelter is dry, and so is the ground that either join crosses.
pub spec fn is_dry_off_path(
  survey: Survey,
  village: Village,
  shelter: Landmark,
  reading: Reading,
) -> Bool {
  survey.terrain.is_dry(survey.frame.cell_at(shelter.point), shelter.elevation, reading)
    and is_dry_join(village.join, survey.terrain, reading)
    and is_dry_join(shelter.join, survey.terrain, reading)
}

pub spec fn is_route_to(
  route: Route?,
  shelter: Landmark,
  village: Village,
  survey: Survey,
) -> Bool {
  shown = route else return every trip: Trip { not is_trip(survey, trip.spots, village, shelter) }

  // Below the cut-off, the shelter is dry, and so is a way to it by the paths that are named.
  is_safe = any trip: Trip {
    is_trip(survey, trip.spots, village, shelter)
      and shown.paths == trip.spots.map(spot => name_of(survey.paths, spot)).deduped()
      and every reading: Reading {
        if reading < shown.cut_off.rank() {
          is_dry_off_path(survey, village, shelter, reading)
            and is_dry_trip(survey, trip.spots, reading)
        }
      }
  }

  // And it isn't cut off while any way is still open.
  is_safe and every trip: Trip, reading: Reading {
    if is_trip(survey, trip.spots, village, shelter)
        and is_dry_trip(survey, trip.spots, reading)
        and is_dry_off_path(survey, village, shelter, reading) {
      reading < shown.cut_off.rank()
    }
  }
}

spec fn Shelter.is_true_of(self, places: [Place], village: Village, survey: Survey) -> Bool {
  @place < places.size
    and places[@place].landmark.is_shelter
    and is_route_to(@route, places[@place].landmark, village, survey)
}

// Every shelter is listed, with its true cut-off, and nothing else is.
spec fn are_shelters_of(
  shelters: [Shelter],
  places: [Place],
  village: Village,
  survey: Survey,
) -> Bool {
  every shelter in shelters { shelter.is_true_of(places, village, survey) }
    and every index, place in places {
      if place.landmark.is_shelter {
        any shelter in shelters { shelter.place == index }
      }
    }
}
