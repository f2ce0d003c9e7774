import ./sketches { sketch }

fn mark(onset: Onset) -> Text {
  match onset {
    :unknown => "?"
    :already => "~"
    :at(reading) => "{reading / 100}"
    :beyond => "^"
  }
}

// Draws the reading in meters at which each cell goes under.
fn draw(terrain: Terrain, pick: fn(Outlook) -> Onset) -> Text {
  floodplain = Floodplain(terrain)
  List
    .filled_by(terrain.heights.height(), row => {
      List
        .filled_by(terrain.heights.width, column => mark(pick(floodplain.ground_outlook(Cell {
          column,
          row,
        }))))
        .join("")
    })
    .join(" ")
}

fn earliest(terrain: Terrain) -> Text { draw(terrain, outlook => outlook.earliest) }
fn latest(terrain: Terrain) -> Text { draw(terrain, outlook => outlook.latest) }

test "low ground waits for a way in" { expect earliest(sketch(["A0352690"])) == "~~3556^^" }

test "each stretch floods its own side at its own level" {
  expect earliest(sketch(["A3A93B3"])) == "~3~^5~5"
  expect earliest(sketch(["AB3"])) == "~~5"
}

test "the stretch that comes second may be the first over the ridge" {
  expect earliest(sketch(["9B999", "90999", "90551", "94999", "9A999"])).contains(" ^2555 ")
}

test "unknown ground is never dry, and may let water through" {
  terrain = sketch(["A2?3", "9663"])
  expect earliest(terrain) == "~2?3 ^663"
  expect latest(terrain) == "~2^6 ^666"
}

test "a place with a height of its own still needs a way in" {
  floodplain = Floodplain(sketch(["A42?"]))
  hollow = Cell { column: 2, row: 0 }
  expect floodplain.outlook(hollow, :surveyed(6500)).earliest == :at(650)
  expect floodplain.outlook(hollow, :surveyed(500)).earliest == :at(400)
  expect floodplain.outlook(Cell { column: 3, row: 0 }, :surveyed(7000)).latest == :at(700)
}

test "a bridge without a height, and a place off the grid, are unknown" {
  var terrain = sketch(["A4"])
  river = Cell { column: 0, row: 0 }
  terrain.heights.set(river, 8500)
  floodplain = Floodplain(terrain)
  expect floodplain.outlook(river, :on_ground) == unknown_height
  expect floodplain.outlook(river, :surveyed(7000)).earliest == :at(700)
  expect floodplain.outlook(Cell { column: 2, row: 0 }, :surveyed(8900)) == unknown_height
}

// Returns a terrain of one row, with an embankment of each crest in its third cell.
fn banked(row: Str, crests: [Height?]) -> Terrain {
  cells: List<Cell> = [Cell { column: 2, row: 0 }]
  Terrain {
    ..sketch([row]),
    embankments: crests.map(crest => Embankment { name: "", crest, lines: [], cells }),
  }
}

test "an embankment protects what's behind it, but doesn't raise what's beside it" {
  expect earliest(banked("A2323", [6000])) == "~2366"
}

test "the lowest crest in a cell counts, even if it's below the ground" {
  expect earliest(banked("A2323", [7000, 5000, 6000])) == "~2355"
  expect earliest(banked("A2723", [4000])) == "~2444"
}

test "an embankment of unknown height may hold, or may be a breach" {
  expect earliest(banked("A2724", [none])) == "~2?24"
  expect latest(banked("A2724", [none])) == "~2^^^"
}

// A slow model, which lets water spread at each reading in turn. The gauge runs from 0 to `top` cm.
const side = 4
const top = 23

type Meters = Int where 0 <= it <= 9
type Place = Int where 0 <= it < side * side
type Rise = Int where 1 <= it <= 9

data ModelRiver { place: Place, lowest: Meters, rise: Rise }
data Model { ground: [Meters?; 16], crests: Map<Place, Meters?>, rivers: [ModelRiver; 2] }

fn cell_of(place: Int) -> Cell { Cell { column: place % side, row: place / side } }

fn is_beside(a: Int, b: Int) -> Bool {
  (a % side - b % side).abs() <= 1 and (a / side - b / side).abs() <= 1
}

fn Model.terrain(self) -> Terrain {
  var heights = Grid.filled<Height?>(side, side, none)
  for place, meters in @ground {
    if meters is some(known) { heights.set(cell_of(place), 1000 * known) }
  }

  var embankments = List<Embankment>()
  for place, meters in @crests {
    var crest: Height? = none
    if meters is some(known) { crest = 1000 * known }
    embankments.push(Embankment { name: "", crest, lines: [], cells: [cell_of(place)] })
  }

  stretches = @rivers.map(river => {
    low = gauge.Row { reading: 0, level: 1000 * river.lowest }
    high = gauge.Row { reading: top, level: 1000 * (river.lowest + river.rise) }
    Stretch { name: "", relation: Relation([low, high]), cells: [cell_of(river.place)] }
  })

  Terrain { heights, stretches, embankments, openings: [], roadbeds: [] }
}

// Thresholds round down, so a reading stands for everything short of the next centimeter.
fn ModelRiver.tops(self, meters: Int, reading: Int) -> Bool {
  if reading == top { return meters <= @lowest + @rise }
  meters * top < @lowest * top + @rise * (reading + 1)
}

fn Model.lets_through(self, place: Place, river: ModelRiver, reading: Int, is_leaky: Bool) -> Bool {
  if @rivers.any(other => other.place == place) {
    return place == river.place or not is_beside(place, river.place)
  }

  if @crests.get(place) is some(crest) {
    return if crest is some(meters) { river.tops(meters, reading) } else { is_leaky }
  }

  if @ground[place] is some(meters) { river.tops(meters, reading) } else { is_leaky }
}

fn Model.is_known(self, place: Place) -> Bool {
  @ground[place] is not none and @crests.get(place) is not some(none)
}

fn Model.wet_places(self, reading: Int, is_leaky: Bool) -> Set<Int> {
  var wet = Set<Int>()
  for river in @rivers {
    var reached: List<Place> = [river.place], next = 0
    while next < reached.size {
      from = reached[next]
      next += 1
      if @is_known(from) and @ground[from] is some(meters) {
        is_overtopped = @crests.get(from) is some(some(crest)) and river.tops(crest, reading)
        if is_overtopped or river.tops(meters, reading) { wet.add(from) }
      }

      if not @lets_through(from, river, reading, is_leaky) { continue }
      for to in 0..side * side {
        if is_beside(from, to) { reached.push_unique(to) }
      }
    }
  }

  wet
}

test "every cell matches the slow model at every reading" (model: Model) {
  floodplain = Floodplain(model.terrain())
  for reading in 0..=top {
    (surely_wet, maybe_wet) = (model.wet_places(reading, false), model.wet_places(reading, true))
    for place in 0..side * side {
      expected: outlook.State = if surely_wet.has(place)
          or model.rivers.any(river => river.place == place) {
        :wet
      } else if not model.is_known(place) {
        :unknown
      } else if maybe_wet.has(place) {
        :maybe_wet
      } else {
        :dry
      }

      expect floodplain.ground_outlook(cell_of(place)).state_at(reading) == expected
    }
  }
}
