// What it means for a card to be true of a survey, as claims state it. None of this runs.
part of card

pub spec fn Card.is_true_of(self, village: Village, survey: Survey) -> Bool {
  @village == village.name
    and are_places_of(@places, village, survey)
    and are_paths_of(@paths, survey)
}

// Every landmark is listed once, with the right outlook, in flooding order.
spec fn are_places_of(places: [Place], village: Village, survey: Survey) -> Bool {
  is_permutation(places.map(place => place.landmark), village.landmarks)
    and every place in places {
      cell = survey.frame.cell_at(place.landmark.point)
      survey.terrain.foretells(cell, place.landmark.elevation, place.outlook)
    }
    and every i in 1..places.size {
      places[i - 1].outlook.earliest.rank() <= places[i].outlook.earliest.rank()
    }
}

spec fn is_unknown(section: Section, terrain: Terrain) -> Bool {
  any cell in section.cells { not terrain.knows(cell, section.elevation) }
}

spec fn is_dry(section: Section, terrain: Terrain, reading: Reading) -> Bool {
  every cell in section.cells { terrain.is_dry(cell, section.elevation, reading) }
}

spec fn is_wet(section: Section, terrain: Terrain, reading: Reading) -> Bool {
  any cell in section.cells { terrain.is_wet(cell, section.elevation, reading) }
}

spec fn is_section_outlook(outlook: Outlook, section: Section, terrain: Terrain) -> Bool {
  (outlook.earliest is :unknown) == is_unknown(section, terrain) and every reading: Reading {
    (reading < outlook.earliest.rank()) == is_dry(section, terrain, reading)
      and (outlook.latest.rank() <= reading) == is_wet(section, terrain, reading)
  }
}

// A path is dry while all of it is, and it's unknown or wet if any of it is.
spec fn is_path_outlook(outlook: Outlook, path: Footpath, terrain: Terrain) -> Bool {
  (outlook.earliest is :unknown) == any section in path.sections { is_unknown(section, terrain) }
    and every reading: Reading {
      (reading < outlook.earliest.rank())
        == every section in path.sections { is_dry(section, terrain, reading) }
    }
    and every reading: Reading {
      (outlook.latest.rank() <= reading)
        == any section in path.sections { is_wet(section, terrain, reading) }
    }
}

spec fn are_rated(paths: [RatedPath], survey: Survey) -> Bool {
  paths.size == survey.paths.size and every i, rated in paths {
    identical(rated.path.value, survey.paths[i])
      and is_path_outlook(rated.outlook, survey.paths[i], survey.terrain)
  }
}

// Each entry is one of the survey's paths, with the right outlook, and they're in flooding order.
spec fn are_paths_of(entries: [PathEntry], survey: Survey) -> Bool {
  every entry in entries {
    any path in survey.paths {
      identical(entry.path.value, path) and is_path_outlook(entry.outlook, path, survey.terrain)
    }
  }
    and every i in 1..entries.size {
      entries[i - 1].outlook.earliest.rank() <= entries[i].outlook.earliest.rank()
    }
}
