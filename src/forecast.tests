import ./sketches { sketch }

fn mark(onset: Onset) -> Text {
  match onset {
    :unknown => "?"
    :already => "~"
    :at(reading) => "{reading / 100}"
    :beyond => "^"
  }
}

// Draws the reading in meters at which each cell goes under.
fn draw(terrain: Terrain, pick: fn(Outlook) -> Onset) -> Text {
  forecast = Forecast(terrain)
  List
    .filled_by(terrain.heights.height(), row => {
      List
        .filled_by(terrain.heights.width, column => mark(pick(forecast.ground_outlook(Cell {
          column,
          row,
        }))))
        .join("")
    })
    .join(" ")
}

fn earliest(terrain: Terrain) -> Text { draw(terrain, outlook => outlook.earliest) }
fn latest(terrain: Terrain) -> Text { draw(terrain, outlook => outlook.latest) }

test "low ground waits for a way in" { expect earliest(sketch(["A0352690"])) == "~~3556^^" }

test "each stretch floods its own side at its own level" {
  expect earliest(sketch(["A3A93B3"])) == "~3~^5~5"
  expect earliest(sketch(["AB3"])) == "~~5"
}

test "the stretch that comes second may be the first over the ridge" {
  expect earliest(sketch(["9B999", "90999", "90551", "94999", "9A999"])).contains(" ^2555 ")
}

test "unknown ground is never dry, and may let water through" {
  terrain = sketch(["A2?3", "9663"])
  expect earliest(terrain) == "~2?3 ^663"
  expect latest(terrain) == "~2^6 ^666"
}

test "a place with a height of its own still needs a way in" {
  forecast = Forecast(sketch(["A42?"]))
  hollow = Cell { column: 2, row: 0 }
  expect forecast.outlook(hollow, :surveyed(6500)).earliest == :at(650)
  expect forecast.outlook(hollow, :surveyed(500)).earliest == :at(400)
  expect forecast.outlook(Cell { column: 3, row: 0 }, :surveyed(7000)).latest == :at(700)
}

test "a bridge without a height, and a place off the grid, are unknown" {
  var terrain = sketch(["A4"])
  river = Cell { column: 0, row: 0 }
  terrain.heights.set(river, 8500)
  forecast = Forecast(terrain)
  expect forecast.outlook(river, :on_ground) == unknown_height
  expect forecast.outlook(river, :surveyed(7000)).earliest == :at(700)
  expect forecast.outlook(Cell { column: 2, row: 0 }, :surveyed(8900)) == unknown_height
}
