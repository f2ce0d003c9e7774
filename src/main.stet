import cli
import io
import system
import ./bulletin
import ./card { Card, make_cards }
import ./file_names
import ./floodplain { Floodplain }
import ./forecast { Forecast }
import ./maps
import ./page
import ./problem { Problem }
import ./survey { Survey }
import ./thresholds
import ./times { Lead }
import ./units { Reading }
import ./warnings
import ./wording { Gauge, meters }

// Writes a flood card for each village. SURVEY is the folder of ground heights and other inputs,
// and OUT is the folder for the results.
data Options {
  survey: cli.File,
  out: cli.File,
  gauge: GaugeName,  // the gauge that the readings come from, as forecasts name it
  // draw a map at this reading, in place of the ones chosen for each village
  maps: List<MapReading>,
  forecast: cli.File?,  // also print a bulletin for this CSV file of times and readings
  lead: Lead?,  // the time that people need to get to a shelter, which is 0 if it isn't given
} where lead is none or forecast is not none, "--lead needs --forecast"

type GaugeName = Text where not it.is_blank(), "can't be blank"

type MapReading = Text
  where units.parse_reading(it) is not none, "has to be in meters, to the centimeter"

Options is cli.Cli {
  survey as "SURVEY",
  out as "OUT",
  gauge as "--gauge NAME",
  maps as "--map METERS",
  forecast as "--forecast FILE",
  lead as "--lead MINUTES"
}

const bad_input: u8 = 1
const bad_command: u8 = 2
const not_written: u8 = 3

// Returns the cards that it saved.
fn save_results(survey: Survey, gauge: Gauge, map_readings: [Reading], out: Path) -> List<Card> {
  claim if succeeds {
    result.size == survey.villages.size
      and every i, card in result { card.is_true_of(survey.villages[i], survey) }
  }

  floodplain = Floodplain(survey.terrain)
  cards = make_cards(survey, floodplain)
  names = file_names.for_cards(survey.villages.map(village => village.name))
  io.make_folders(out)
  for i, card in cards {
    for warning in card.warnings() { warn("{card.village}: {warning}") }
    readings = if map_readings.is_empty() {
      maps.telling_readings(card, gauge.highest)
    } else {
      map_readings.sorted()
    }

    drawn = maps.draw(card, survey, floodplain, readings)
    io.save("{out}/{names[i]}", page.card_page(card, gauge, drawn).text())
  }

  io.save_with("{out}/{thresholds.file_name}", add => thresholds.write(survey, floodplain, add))
  links = List.filled_by(cards.size, i => (cards[i].village, names[i]))
  io.save("{out}/index.html", page.index_page(links, gauge).text())

  for name in io.list_names(out) {
    if file_names.is_card(name) and not names.has(name) {
      warn("{name} wasn't written by this run, so it may be out of date")
    }
  }

  cards
}

fn read_forecast(file: cli.File?, gauge: Gauge) -> Forecast? {
  given = try file
  forecast.parse(given.text(), io.read_text(given.path()), gauge.highest)
}

fn warn(message: Str) { say("warning: {message}") }

fn say(message: Str) { Log.line("river-cards: {system.unquoted_line(message)}") }

// Returns the exit code. It fails only if the survey or the forecast can't be read, and then it has
// written nothing.
fn run(options: Options) -> u8 {
  inputs = survey.load(name => io.read_text("{options.survey.path()}/{name}"))
  for warning in warnings.about(inputs) { warn(warning) }
  gauge = Gauge {
    name: options.gauge,
    lowest: inputs.lowest_reading(),
    highest: inputs.highest_reading(),
  }

  map_readings =
    options.maps.map(text => units.parse_reading(text) else panic("its type checks it"))
  if map_readings.any(reading => reading < gauge.lowest or reading > gauge.highest) {
    say(
      "--map has to be within the gauge table, from {meters(gauge.lowest)} to {meters(gauge.highest)}"
    )
    return bad_command
  }

  forecast = read_forecast(options.forecast, gauge)
  cards = save_results(inputs, gauge, map_readings, options.out.path()) catch e {
    say("the results are incomplete: {e}")
    return not_written
  }

  if forecast is some(given) {
    entries = bulletin.make_entries(cards, proof_only(inputs), given, options.lead else 0)
    io.write_stdout(bulletin.write(entries)) catch e {
      say("the bulletin is incomplete: {e}")
      return not_written
    }
  }

  0
}

fn main() -> u8 {
  // Files are only replaced whole, and never removed.
  claim never uses files except [files.read, io.make_folders, io.save, io.save_with]

  options = cli.read<Options>("river-cards") catch e { return cli.report(e) }
  run(options) catch e {
    match e {
      Problem(problem) => say(problem.describe())
      io.Error(error) => say("{error}")
    }

    bad_input
  }
}
