// Runs the command on surveys that are drawn at random, and compares it with the slow model.
// These tests run the real main on a simulated machine.
import random { Rng }
import server/scenarios
import /src/bulletin_check { expected_rows, some_prediction, statuses }
import /src/drawn { Drawn, decimal, scattered_survey, small_survey, survey_of }
import /src/main { Results, results_of }
import /src/maps_check { check_maps }
import /src/model { Model, When, already, not_reached, unknown }
import /src/tables_check { between, check_tables, rows_under }
import /src/thresholds_check { check_thresholds }

test "a drawn survey's thresholds match the slow model" (seed: u32) with scenarios {
  var rng = random.new(seed)
  drawn = small_survey(edit rng)
  check_thresholds(results_of(drawn.files()).thresholds, Model(drawn))
}

test "a drawn survey's cards match the slow model" (seed: u32) with scenarios {
  var rng = random.new(seed)
  drawn = small_survey(edit rng)
  (model, results) = (Model(drawn), results_of(drawn.files()))
  for home in drawn.homes { check_tables(results.cards[home.name], home, model) }
}

test "a drawn survey's stray banks, unknown places and missing ways to shelter are warned of" (
  seed: u32,
) with scenarios {
  var rng = random.new(seed)
  drawn = small_survey(edit rng)
  (model, warnings) = (Model(drawn), results_of(drawn.files()).stderr)
  expect warnings.count("shares a cell with a river")
    == drawn.banks.count(bank => bank.trail.cells.any(cell => model.is_river(cell)))
  expect warnings.count("is off the grid, so it's left out")
    == drawn.banks.count(bank => not bank.trail.cells.any(cell => drawn.has(cell)))
  for home in drawn.homes {
    sites = model.sites_of(home)
    expect warnings.contains("{home.name}: no shelter") == sites.all(site => not site.is_shelter)
    for site in sites {
      expect warnings.contains("{home.name}: the height of \"{site.name}\" is unknown")
        == (model.fate(site.cell, site.floor).may == unknown)
      expect warnings.contains("to the cell of \"{site.name}\"")
        == (site.is_shelter and model.cut_off(home, site) is none)
    }
  }
}

test "a drawn survey's maps match the slow model" (seed: u32) with scenarios {
  var rng = random.new(seed)
  drawn = small_survey(edit rng)
  asked = List.filled_by(rng.below(4), _ => rng.between(drawn.lowest(), drawn.highest()))
  options = asked.map(reading => "--map={decimal(reading, 2)}").join(" ")
  (model, results) = (Model(drawn), results_of(drawn.files(), options))
  for home in drawn.homes {
    readings = check_maps(results.cards[home.name], home, model)
    if asked.is_empty() {
      expect 1 <= readings.size <= 4
    } else {
      expect readings == asked.sorted()
    }
  }
}

test "a survey whose maps are drawn in blocks matches the slow model" with scenarios {
  var rng = random.new(each(0..6))
  (width, height) = (151 + rng.below(170), 3 + rng.below(3))
  drawn = survey_of(edit rng, width, height, 1)
  (model, results) = (Model(drawn), results_of(drawn.files()))
  check_thresholds(results.thresholds, model)
  for home in drawn.homes {
    expect check_maps(results.cards[home.name], home, model).size > 0
  }
}

// Returns the first reading at which a card's words, or a mark in thresholds.asc, stop promising
// that something is dry.
fn first_warning(words: Str, drawn: Drawn) -> When {
  if words == "9999" or words.contains(" up to ") { return not_reached }
  reading = words.cut(' ').0.replace(".", "").to_int() else return already
  if words == "-9999" or reading == drawn.lowest() { already } else { reading }
}

// The water here follows the heights as they're written, with no rounding.
test "nothing goes under before it's said to, whatever the unknown heights turn out to be" (
  seed: u32,
) with scenarios {
  var rng = random.new(seed)
  drawn = small_survey(edit rng)
  truth = Model.exact(drawn.completed(edit rng))
  results = results_of(drawn.files())
  marks = results.thresholds.words().list()[12..]
  for i, cell in drawn.cells() {
    expect first_warning(marks[i], drawn) <= max(truth.ground_fate(cell).may, already)
  }

  for home in drawn.homes {
    for heading in ["Shelters", "Places", "Paths"] {
      for row in rows_under(results.cards[home.name], heading) {
        [_, name, words, _] = row.split('|').list() else panic("a row has four cells")
        under = match drawn.sites.first_where(site => site.name == name) {
          none => truth.path_fate(name).may
          some(site) if heading == "Places" => truth.fate(site.cell, site.floor).may
          some(site) => truth.cut_off(home, site) else already
        }

        expect first_warning(words, drawn) <= max(under, already)
      }
    }
  }
}

// Returns the first warning that the command gives for each cell and each place.
fn first_warnings(drawn: Drawn) -> List<When> {
  results = results_of(drawn.files())
  var words: List<Text> = results.thresholds.words().list()[12..].map(mark => mark)
  cards =
    drawn.homes.map(home => rows_under(results.cards[home.name], "Places").join("\n")).join("\n")
  for site in drawn.sites { words.push(between(cards, "|{site.name}|", "|")) }
  words.map(each => first_warning(each, drawn))
}

fn check_nothing_is_later(more: Drawn, less: Drawn) {
  before = first_warnings(less)
  for i, after in first_warnings(more) { expect after <= before[i] }
}

test "listing a stretch that touches no other makes nothing flood later" (seed: u32)
    with scenarios {
  var rng = random.new(seed)
  drawn = small_survey(edit rng)
  check_nothing_is_later(drawn.with_lone_river(edit rng), drawn)
}

test "listing a path makes nothing flood later" (seed: u32) with scenarios {
  var rng = random.new(seed)
  drawn = small_survey(edit rng)
  check_nothing_is_later(drawn, Drawn { ..drawn, lanes: drawn.lanes.filter(_ => rng.chance(0.5)) })
}

// A change to the drawing could leave the tests above passing on surveys where nothing happens.
test "drawn surveys lead to everything that a card can say" with scenarios {
  var written = ""
  for seed in 0..100 {
    var rng = random.new(seed)
    written.add(results_of(small_survey(edit rng).files()).cards.values().join(""))
  }

  wanted: List<Text> = [
    "m or lower",
    "Dry up to",
    "Open up to",
    "Part goes under by",
    "Otherwise",
    "No mapped path",
    ", then Path",
    "Water cuts",
    "The height of Path",
    "The shelter itself",
    "s height is unknown",
    "'land maybe_wet' d='M",
    "'land unknown' d='M",
    "'way maybe_wet'",
    "'way dry'",
    "'place maybe_wet'",
    "'shelter dry'",
    "'shelter wet'",
    "'shelter unknown'",
  ]
  expect wanted.filter(words => not written.contains(words)) == []
}

// Runs the command with a random forecast, and returns its results once the bulletin is checked.
fn run_with_forecast(edit rng: Rng, drawn: Drawn, model: Model) -> Results {
  prediction = some_prediction(edit rng, drawn)
  results = results_of(drawn.files(), "--lead {prediction.lead}", prediction.file())
  cards = drawn.homes.map(home => results.cards[home.name])
  expect results.bulletin() == expected_rows(cards, model, prediction).join("\n")
  results
}

fn checked_bulletin(seed: u32) -> Text {
  var rng = random.new(seed)
  drawn = small_survey(edit rng)
  run_with_forecast(edit rng, drawn, Model(drawn)).bulletin()
}

test "a drawn survey's bulletin matches the slow model" (seed: u32) with scenarios {
  _ = checked_bulletin(seed)
}

test "drawn forecasts lead to every status" with scenarios {
  var printed = ""
  for seed in 0..100 { printed.add(checked_bulletin(u32(seed))) }

  expect statuses.filter(status => printed.count(",{status},") < 3) == []
}

// Runs the command on a survey with many joins, and returns its cards once all that it wrote has
// been checked.
fn checked_joins(seed: u32) -> Text {
  var rng = random.new(seed)
  drawn = scattered_survey(edit rng)
  model = Model(drawn)
  results = run_with_forecast(edit rng, drawn, model)
  check_thresholds(results.thresholds, model)
  for home in drawn.homes {
    check_tables(results.cards[home.name], home, model)
    _ = check_maps(results.cards[home.name], home, model)
  }

  results.cards.values().join("")
}

test "a survey with many joins matches the slow model" (seed: u32) with scenarios {
  _ = checked_joins(seed)
}

test "surveys with many joins lead to everything that a card can say of one" with scenarios {
  var written = ""
  for seed in 0..100 { written.add(checked_joins(u32(seed))) }

  wanted: List<Text> = [
    "covers the ground from the village",
    "covers the ground from the path",
    "height of the ground from the village",
    "height of the ground from the path",
    "Water cuts",
    "No mapped path",
  ]
  expect wanted.filter(words => not written.contains(words)) == []
}
