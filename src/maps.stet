// Draws a village's maps, one for each of a few readings. Their colors are in style.html.
import markup
import ./canvas { Canvas, marker_radius, number }
import ./card { Card, Shelter }
import ./floodplain { Floodplain }
import ./frame { Point }
import ./gauge { Onset }
import ./outlook { State }
import ./survey { Survey }
import ./units { Reading }
import ./water_layer { Shade, WaterLayer }
import ./wording { meters, path_label }

const map_count = 4
const legend: Html = embed "legend.html"

// Returns a few readings, spread over those at which something changes in this village.
pub fn telling_readings(card: Card, highest: Reading) -> List<Reading> {
  var onsets: List<Onset> = card.places.map(place => place.outlook.earliest)
  onsets.extend(card.paths.map(entry => entry.outlook.earliest))
  onsets.extend(card.shelters.filter_map(shelter => shelter.route?.cut_off))
  var readings = List<Reading>()
  for onset in onsets {
    if onset is :at(reading) { readings.push_unique(reading) }
  }

  readings.sort()
  if readings.size < map_count {
    readings.push_unique(highest)
    return readings
  }

  List.filled_by(map_count, i => readings[i * (readings.size - 1) / (map_count - 1)])
}

pub fn draw(card: Card, survey: Survey, floodplain: Floodplain, readings: [Reading]) -> Html {
  canvas = Canvas { window: card.window, cell_size: survey.frame.cell_size }
  water = WaterLayer(floodplain, card.window)
  banks =
    survey.terrain.embankments.flat_map(bank => bank.lines.map(line => canvas.line(line))).join("")
  var figures = List<Html>()
  for reading in readings {
    figures.push("""
      <figure><figcaption>At <b>{meters(reading)}</b></figcaption>
      <svg class="map" viewBox="0 0 {number(canvas.width())} {number(canvas.height())}">
      {draw_water(canvas, water, reading)}<path class="bank" d="{banks}"/>
      {draw_paths(canvas, card, reading)}{draw_markers(canvas, card, reading)}{draw_scale(canvas)}
      </svg></figure>

      """)
  }

  "<section class='maps'><h2>Maps of {card.village}</h2>\n{legend}<div class='figures'>{figures}</div></section>"
}

// Dry land is the map's background.
fn draw_water(canvas: Canvas, water: WaterLayer, reading: Reading) -> Html {
  strips = water.strips(reading)
  shades: List<Shade> = [:land(:maybe_wet), :land(:unknown), :land(:wet), :river]
  var layers = List<Html>()
  for shade in shades {
    class = match shade {
      :river => "river"
      :land(state) => state.name
    }

    area = strips
      .filter(strip => strip.shade == shade)
      .map(strip => canvas.rectangle(strip.west, strip.north, strip.width, strip.height))
      .join("")
    layers.push("<path class='land {class}' d='{area}'/>\n")
  }

  Html.join(layers)
}

// A whole path is drawn in the state of its worst part, as the card's table lists it.
fn draw_paths(canvas: Canvas, card: Card, reading: Reading) -> Html {
  var lines = List<Html>()
  for entry in card.paths {
    line = entry.path.sections.map(section => canvas.line(section.points)).join("")
    lines.push("<path class='way {entry.outlook.state_at(reading).name}' d='{line}'/>\n")
  }

  Html.join(lines)
}

type Symbol = start | place | shelter | path
data Marker { symbol: Symbol, label: Text, point: Point, state: State }

// A shelter that's dry but cut off is of no more use than one that's under.
fn shelter_state(card: Card, shelter: Shelter, reading: Reading) -> State {
  claim if result is :dry {
    shelter.route is some(route) and reading < route.cut_off.rank()
  }

  claim if shelter.route is some(route)
      and card.places[shelter.place].outlook.state_at(reading) is :dry {
    (result is :dry) == (reading < route.cut_off.rank())
  }

  if card.places[shelter.place].outlook.state_at(reading) is :wet { return :wet }
  match shelter.route?.cut_off {
    none | some(:unknown) => :unknown
    some(cut_off) => if cut_off.rank() <= reading { :wet } else { :dry }
  }
}

fn markers_of(card: Card, reading: Reading) -> List<Marker> {
  var markers: List<Marker> = [
    Marker { symbol: :start, label: "", point: card.start, state: :unknown },
  ]
  for index, place in card.places {
    (symbol, state) = if card.shelters.first_where(each => each.place == index) is some(shelter) {
      (Symbol.shelter, shelter_state(card, shelter, reading))
    } else {
      (Symbol.place, place.outlook.state_at(reading))
    }

    markers.push(Marker { symbol, label: "{index + 1}", point: place.landmark.point, state })
  }

  for index, entry in card.paths {
    state = entry.outlook.state_at(reading)
    markers.push(Marker { symbol: :path, label: path_label(index), point: entry.middle, state })
  }

  markers
}

fn draw_markers(canvas: Canvas, card: Card, reading: Reading) -> Html {
  var taken = List<Point>(), leaders = "", symbols = List<Html>()
  for marker in markers_of(card, reading) {
    if not canvas.shows(marker.point) { continue }
    (point, spot) = (canvas.project(marker.point), canvas.free_spot(marker.point, taken))
    taken.push(spot)
    leaders.add("M{number(point.x)} {number(point.y)}L{number(spot.x)} {number(spot.y)}")
    symbols.push(draw_marker(marker, spot))
  }

  "<path class='leader' d='{leaders}'/>\n{symbols}"
}

fn draw_marker(marker: Marker, spot: Point) -> Html {
  (radius, side) = (number(marker_radius), number(2.0 * marker_radius))
  outline: Html = match marker.symbol {
    :start => "<path d='M0 -8L7 5H-7z'/>"
    :place => "<circle r='{radius}'/>"
    :shelter => "<rect x='-{radius}' y='-{radius}' width='{side}' height='{side}'/>"
    :path => ""
  }

  class = "{marker.symbol.name} {marker.state.name}"
  "<g class='{class}' transform='translate({number(spot.x)} {number(spot.y)})'>{outline}<text y='3.2'>{marker.label}</text></g>\n"
}

fn draw_scale(canvas: Canvas) -> Html {
  (distance, length) = canvas.scale_bar()
  "<g class='scale' transform='translate(8 {number(canvas.height() - 6.0)})'><path d='M0 -3V0H{number(length)}V-3'/><text x='3' y='-4'>{distance} m</text></g>"
}
