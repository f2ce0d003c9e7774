// Decides what a village's card says.
part card_rules, proofs/card

import ./floodplain { Elevation, Floodplain, Terrain }
import ./frame { Point, center_of }
import ./gauge { Onset, earlier }
import ./grid { Cell }
import ./outlook { Outlook, worst }
import ./places { Footpath, Landmark, Section, Village }
import ./routes { End, Network, Spot, Step, Stop, Walk, has_walk, is_same_layout, is_walk, lasts }
import ./spots { cell_of, has_spot, is_same_visit }
import ./survey { Survey }
import ./window { Window }
import ./units { Reading }

pub data Place { landmark: Landmark, outlook: Outlook }

// `middle` is halfway along the part that's on the map.
pub data PathEntry { path: Frozen<Footpath>, outlook: Outlook, middle: Point }
data RatedPath { path: Frozen<Footpath>, outlook: Outlook }

// `place` is the shelter's position in the card's list. With no route, it counts as cut off.
pub data Shelter { place: Size, route: Route? }

pub data Route { paths: List<Text>, cut_off: Onset, weakest: Weakest }

// What goes under first. Among equals, it's the first of these.
pub type Weakest = path(Text) | shelter | village_join | shelter_join

// Places and paths are in flooding order, and the shelter that lasts longest is first.
pub data Card {
  village: Text,
  start: Point,
  window: Window,
  places: List<Place>,
  paths: List<PathEntry>,
  shelters: List<Shelter>,
}

// Returns what the staff should look at before they hand the card out.
pub fn Card.warnings(self) -> List<Text> {
  var warnings = List<Text>()
  for place in @places {
    if place.outlook.earliest is :unknown {
      warnings.push("the height of \"{place.landmark.name}\" is unknown, or it's off the grid")
    }
  }

  if @shelters.is_empty() { warnings.push("no shelter is listed") }
  for shelter in @shelters {
    if shelter.route is none {
      warnings.push(
        "no path joins the village's cell to the cell of \"{@places[shelter.place].landmark.name}\""
      )
    }
  }

  warnings
}

pub fn make_cards(survey: Survey, floodplain: Floodplain) -> List<Card> {
  proved require identical(floodplain.terrain, survey.terrain)
  claim result.size == survey.villages.size
  claim every i, card in result { card.is_true_of(survey.villages[i], survey) }

  paths = survey.paths.map(path => RatedPath {
    path: Frozen.of(path),
    outlook: path_outlook(path, floodplain),
  })

  network = Network(steps_of(survey, floodplain))
  hoped = network.hoped_for()
  survey.villages.map(village => make_card(village, survey, floodplain, network, hoped, paths))
}

fn path_outlook(path: Footpath, floodplain: Floodplain) -> Outlook {
  claim is_path_outlook(result, path, floodplain.terrain)

  worst(path.sections.map(section => section_outlook(section, floodplain)))
}

fn section_outlook(section: Section, floodplain: Floodplain) -> Outlook {
  claim is_section_outlook(result, section, floodplain.terrain)

  worst(section.cells.map(cell => floodplain.outlook(cell, section.elevation)))
}

fn steps_of(survey: Survey, floodplain: Floodplain) -> List<Step> {
  proved require identical(floodplain.terrain, survey.terrain)
  claim are_steps_of(result, survey)

  survey.stops.map(stop => {
    Section { cells, elevation, .. } = survey.paths[stop.spot.path].sections[stop.spot.section]
    cell = cells[stop.spot.position]
    Step { stop, cell, outlook: floodplain.outlook(cell, elevation), is_short: cells.size == 1 }
  })
}

fn make_card(
  village: Village,
  survey: Survey,
  floodplain: Floodplain,
  network: Network,
  hoped: Network,
  paths: [RatedPath],
) -> Card {
  proved require identical(floodplain.terrain, survey.terrain) and are_rated(paths, survey)
  proved require are_steps_of(network.steps, survey) and is_same_layout(hoped.steps, network.steps)
  claim result.is_true_of(village, survey)

  (frame, start) = (survey.frame, village.start)
  places = places_of(village, survey, floodplain)
  var shelters = List<Shelter>(), cells_to_show: List<Cell> = [frame.cell_at(village.point)]
  for index, place in places {
    invariant every shelter in shelters { shelter.is_true_of(places, village, survey) }
    invariant every done in 0..index {
      if places[done].landmark.is_shelter() {
        any shelter in shelters { shelter.place == done }
      }
    }

    cells_to_show.push(frame.cell_at(place.landmark.point))
    door = place.landmark.door else continue
    off_path = weakest_off_path(start, door, place.outlook, floodplain)
    escape = find_escape(network, hoped, start, door, off_path.outlook)
    if escape is some(found) {
      cells_to_show.extend(found.steps.map(id => network.steps[id].cell))
    }

    route = escape.map(found => describe(found, network, paths, off_path.part))
    proof route_is_true(
      route, escape, network.steps, door, off_path.outlook, village, place.landmark, survey,
    )
    shelters.push(Shelter { place: index, route })
  }

  shelters.sort_by(shelter => shelter.route.map(route => route.cut_off.rank()) else Int.min_value())
  window = Window.around(cells_to_show, frame)
  Card {
    village: village.name,
    start: village.point,
    window,
    places,
    paths: paths_in(window, network, paths),
    shelters: shelters.reversed(),
  }
}

data RatedPart { part: Weakest, outlook: Outlook }

// Whichever paths they take, people need the shelter to be dry, and the ground that a join crosses.
fn weakest_off_path(start: End, door: End, shelter: Outlook, floodplain: Floodplain) -> RatedPart {
  parts = [
    RatedPart { part: :shelter, outlook: shelter },
    RatedPart { part: :village_join, outlook: join_outlook(start, floodplain) },
    RatedPart { part: :shelter_join, outlook: join_outlook(door, floodplain) },
  ]
  parts.min_by(each => each.outlook.earliest.rank()) else panic("there are three")
}

fn join_outlook(end: End, floodplain: Floodplain) -> Outlook {
  worst(end.join_cells.map(cell => floodplain.outlook(cell, :on_ground)))
}

fn places_of(village: Village, survey: Survey, floodplain: Floodplain) -> List<Place> {
  proved require identical(floodplain.terrain, survey.terrain)
  claim are_places_of(result, village, survey)

  in_flooding_order(village.landmarks.map(landmark => Place {
    landmark,
    outlook: floodplain.outlook(survey.frame.cell_at(landmark.point), landmark.elevation),
  }))
}

fn paths_in(window: Window, network: Network, paths: [RatedPath]) -> List<PathEntry> {
  claim every entry in result {
    any rated in paths {
      identical(entry.path, rated.path) and entry.outlook == rated.outlook
    }
  }

  claim every i in 1..result.size {
    result[i - 1].outlook.earliest.rank() <= result[i].outlook.earliest.rank()
  }

  var entries = List<PathEntry>()
  for index, steps in network.steps
      .filter(step => window.has(step.cell))
      .group_by(step => step.stop.spot.path) {
    cells = steps.chunks_by(step => (step.stop.spot.section, step.stop.spot.position))
    middle = center_of(cells[cells.size / 2][0].cell)
    entries.push(PathEntry { path: paths[index].path, outlook: paths[index].outlook, middle })
  }

  entries.sorted_by(entry => entry.outlook.earliest.rank())
}

fn in_flooding_order(places: [Place]) -> List<Place> {
  claim is_permutation(result, places)
  claim every i in 1..result.size {
    result[i - 1].outlook.earliest.rank() <= result[i].outlook.earliest.rank()
  }

  places.sorted_by(place => place.outlook.earliest.rank())
}

data Escape { steps: List<Size>, cut_off: Onset }

// `hoped` is the network as it would be if its unknown steps were dry.
fn find_escape(
  network: Network,
  hoped: Network,
  start: End,
  door: End,
  off_path: Outlook,
) -> Escape? {
  proved require is_same_layout(hoped.steps, network.steps)
  claim is_best_escape(result, network.steps, start, door, off_path)

  // Below the cut-off, a path leads all the way there, and both it and what's off it are dry.
  claim if result is some(escape) {
    is_walk(network.steps, escape.steps, start, door) and every reading: Reading {
      if reading < escape.cut_off.rank() {
        off_path.state_at(reading) is :dry
          and every id in escape.steps { network.steps[id].outlook.state_at(reading) is :dry }
      }
    }
  }

  steps = try network.best_route(start, door)
  way = worst(network.relied_on(steps).map(id => network.steps[id].outlook))
  if way.earliest is :unknown {
    // Every way has a gap, so they're told apart by the parts that are known.
    likeliest = hoped.best_route(start, door) else panic("the same paths join them")
    return Escape { steps: likeliest, cut_off: :unknown }
  }

  Escape { steps, cut_off: earlier(way.earliest, off_path.earliest) }
}

fn describe(escape: Escape, network: Network, paths: [RatedPath], off_path: Weakest) -> Route {
  claim result.cut_off == escape.cut_off
  claim every survey: Survey {
    if are_rated(paths, survey) and are_steps_of(network.steps, survey) {
      result.paths == names_of(survey, escape.steps)
    }
  }

  var names: List<Text> = escape.steps.map(id => paths[network.steps[id].stop.spot.path].path.name)
  names.dedup()
  weakest = network.relied_on(escape.steps)
    .first_where(id => network.steps[id].outlook.earliest == escape.cut_off)
  Route {
    paths: names,
    cut_off: escape.cut_off,
    weakest: weakest.map(id => Weakest.path(paths[network.steps[id].stop.spot.path].path.name))
      else off_path,
  }
}
