// Reads the maps of a written card as a viewer would see them, and compares them with the slow
// model.
import ./drawn { Home, Site, Trail }
import ./frame { Point }
import ./grid { Cell }
import ./model { Fate, Model, soonest, unknown }
import ./tables_check { between, letter, listed_paths }

// What a map shows of the grid. `scale` is the size of a cell on it.
data View { west: Int, north: Int, width: Int, height: Int, scale: F64 }

fn whole(number: F64) -> Int { number.round().to_int() else panic("it's finite") }

fn numbers_in(text: Str) -> List<F64> {
  text.split_in(ascii_set(" MLHVz")).list().filter_map(word => word.to_float())
}

// The scale bar gives the size of a cell, and the village's marker, which is the first, its place.
fn View.new(map: Str, home: Home, cell_size: Int) -> View {
  size = numbers_in(between(map, `viewBox="0 0 `, `"`))
  bar = numbers_in(between(map, "V0H", "'"))[0] / numbers_in(between(map, "y='-4'>", " m"))[0]
  (width, height) = (whole(size[0] / bar / F64(cell_size)), whole(size[1] / bar / F64(cell_size)))
  scale = max(size[0], size[1]) / F64(max(width, height))
  start = numbers_in(between(map, "'leader' d='", "'"))
  View {
    west: whole(home.point.x - start[0] / scale),
    north: whole(home.point.y - start[1] / scale),
    width,
    height,
    scale,
  }
}

fn View.shows(self, cell: Cell) -> Bool {
  0 <= cell.column - @west < @width and 0 <= cell.row - @north < @height
}

// Whether `x` and `y` are where `point` belongs, to the tenth that they're written to.
fn View.is_at(self, point: Point, x: F64, y: F64) -> Bool {
  ((point.x - F64(@west)) * @scale - x).abs() < 0.06
    and ((point.y - F64(@north)) * @scale - y).abs() < 0.06
}

fn state(fate: Fate, reading: Int) -> Str {
  if fate.sure <= reading { return "wet" }
  if fate.may == unknown { return "unknown" }
  if fate.may <= reading { "maybe_wet" } else { "dry" }
}

// Returns the readings of the maps.
pub fn check_maps(card: Str, home: Home, model: Model) -> List<Int> {
  // Without these, the shades and the classes would all look like dry land.
  expect card.contains(".land.wet \{") and card.contains("<pattern id=")

  card.split_text("<figure>").list()[1..].map(map => {
    reading = whole(100.0 * numbers_in(between(map, "At <b>", " m"))[0])
    expect model.drawn.lowest() <= reading <= model.drawn.highest()

    view = View(map, home, model.drawn.cell_size)
    expect model.sites_of(home).all(site => view.shows(site.cell) == model.drawn.has(site.cell))
    check_water(map, view, reading, model)
    check_paths(map, view, reading, listed_paths(card), model)
    check_lines(between(map, `"bank" d="`, `"`), view, model.drawn.banks.map(bank => bank.trail))
    check_markers(map, view, reading, home, listed_paths(card), model)
    reading
  })
}

// Returns the shade of each cell that isn't left as dry land. Later shapes cover earlier ones.
fn painted(map: Str, view: View) -> Map<Cell, Text> {
  var shades = Map<Cell, Text>()
  for layer in map.lines().filter(line => line.starts_with("<path class='land ")) {
    for box in numbers_in(between(layer, "d='", "'")).map(n => whole(n / view.scale)).chunks(5) {
      for row in box[1]..box[3] {
        for column in box[0]..box[2] {
          cell = Cell { column: view.west + column, row: view.north + row }
          shades[cell] = between(layer, "'land ", "'")
        }
      }
    }
  }

  shades
}

fn check_water(map: Str, view: View, reading: Int, model: Model) {
  shades = painted(map, view)
  size = max(view.width, view.height).ceil_div(150)
  shown = model.drawn.cells().filter(cell => view.shows(cell))
  expect shown.size == view.width * view.height

  for _, block in shown.group_by(
    cell => ((cell.column - view.west) / size, (cell.row - view.north) / size)
  ) {
    expected: Str = if block.any(cell => model.is_river(cell)) {
      "river"
    } else {
      state(soonest(block.map(cell => model.ground_fate(cell))), reading)
    }

    for cell in block {
      expect (cell, shades.get(cell) else "dry") == (cell, expected)
    }
  }
}

fn check_paths(map: Str, view: View, reading: Int, listed: [Text], model: Model) {
  crossing = model.pieces.filter(piece => view.shows(piece.post.cell)).map(piece => piece.path)
  expect Set.of(listed) == Set.of(crossing)

  ways = map.lines().filter(line => line.starts_with("<path class='way "))
  expect ways.map(way => between(way, "'way ", "'"))
    == listed.map(path => state(model.path_fate(path), reading))
  for i, way in ways {
    trails = model.drawn.lanes.filter(lane => lane.path == listed[i]).flat_map(lane => lane.trails)
    check_lines(between(way, "d='", "'"), view, trails)
  }
}

// Every leg that's in view is drawn, and nothing is drawn that isn't a leg.
fn check_lines(drawing: Str, view: View, trails: [Trail]) {
  var strokes = List<List<F64>>()
  for line in drawing.split('M') {
    numbers = numbers_in(line)
    for i in 4..=numbers.size by 2 { strokes.push(copy numbers[i - 4..i]) }
  }

  var next = 0
  for trail in trails {
    for i in 1..trail.corners.size {
      (a, b) = (trail.corners[i - 1], trail.corners[i])
      is_drawn = strokes.get(next) is some(stroke)
        and view.is_at(a, stroke[0], stroke[1])
        and view.is_at(b, stroke[2], stroke[3])
      is_in_view = max(a.x, b.x) > F64(view.west)
        and min(a.x, b.x) < F64(view.west + view.width)
        and max(a.y, b.y) > F64(view.north)
        and min(a.y, b.y) < F64(view.north + view.height)
      expect is_drawn == is_in_view
      if is_drawn { next += 1 }
    }
  }

  expect next == strokes.size
}

fn marker_class(site: Site, home: Home, reading: Int, model: Model) -> Text {
  own = state(model.fate(site.cell, site.floor), reading)
  if not site.is_shelter { return "place {own}" }
  cut_off = model.cut_off(home, site) else unknown
  if own == "wet" or unknown < cut_off <= reading { return "shelter wet" }
  if cut_off == unknown { "shelter unknown" } else { "shelter dry" }
}

// A leader line joins each marker to the point that it stands for.
fn check_markers(map: Str, view: View, reading: Int, home: Home, listed: [Text], model: Model) {
  markers = map.lines().filter(line => line.contains("<text y='3.2'>"))
  leaders = numbers_in(between(map, "'leader' d='", "'")).chunks(4).map(ends => copy ends)
  expect markers.map(marker => numbers_in(between(marker, "translate(", ")")))
    == leaders.map(ends => copy ends[2..])

  var expected: List<Text> = [" start unknown"]
  for i, site in model.sites_of(home) {
    if not view.shows(site.cell) { continue }
    expect view.is_at(site.point, leaders[expected.size][0], leaders[expected.size][1])
    expected.push("{i + 1} {marker_class(site, home, reading, model)}")
  }

  for i, path in listed {
    (x, y) = (leaders[expected.size][0], leaders[expected.size][1])
    expect model.pieces.any(piece => {
      center = Point { x: F64(piece.post.cell.column) + 0.5, y: F64(piece.post.cell.row) + 0.5 }
      piece.path == path and view.is_at(center, x, y)
    })

    expected.push("{letter(i)} path {state(model.path_fate(path), reading)}")
  }

  expect markers.map(
    marker => "{between(marker, "y='3.2'>", "<")} {between(marker, "class='", "'")}"
  ) == expected
}
