import cli
import io
import system
import ./forecast { Forecast }
import ./problem { Problem }
import ./survey { Survey }
import ./thresholds

// Writes a flood card for each village. SURVEY is the folder of ground heights and other inputs,
// and OUT is the folder for the results.
data Options { survey: cli.File, out: cli.File }

Options is cli.Cli { survey as "SURVEY", out as "OUT" }

const bad_input: u8 = 1
const not_written: u8 = 3

fn save_results(survey: Survey, out: Path) {
  forecast = Forecast(survey.terrain)
  io.make_folders(out)
  io.save_with("{out}/{thresholds.file_name}", add => thresholds.write(survey, forecast, add))
}

fn say(message: Str) { Log.line("river-cards: {system.unquoted_line(message)}") }

fn main() -> u8 {
  options = cli.read<Options>("river-cards") catch e { return cli.report(e) }
  inputs = survey.load(name => io.read_text("{options.survey.path()}/{name}")) catch e {
    match e {
      Problem(problem) => say(problem.describe())
      io.Error(error) => say("{error}")
    }

    return bad_input
  }

  for warning in inputs.warnings() { say("warning: {warning}") }
  save_results(inputs, options.out.path()) catch e {
    say("the results are incomplete: {e}")
    return not_written
  }

  0
}
