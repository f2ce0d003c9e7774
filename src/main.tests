// These tests run the real main on a simulated machine.
import server/scenarios { CommandResult, read_file, run_command, write_file }
import ./sample { survey_files }

fn with_survey(scene: fn()) {
  scenarios.run(main, autostart: false, () => {
    for (name, text) in survey_files { write_file("in/{name}", text) }
    scene()
  })
}

fn generate() -> CommandResult { run_command("in out") }

fn output(name: Str) -> Text { read_file("out/{name}") else panic("it wasn't written") }

test "each cell's threshold is written" with scenarios {
  with_survey(() => {
    expect generate() == CommandResult {}
    expect output("thresholds.asc") == """
      ncols 6
      nrows 3
      xllcorner 0
      yllcorner 0
      cellsize 100
      NODATA_value -9999
      8.00 8.50 8.70 10.00 10.25 -9999
      8.00 8.00 8.70 10.00 10.10 9999
      8.00 9.00 8.70 10.00 10.40 10.75

      """
  })
}

test "an embankment in the river's own cells is open, with a warning" with scenarios {
  with_survey(() => {
    write_file("in/embankments.csv", "name,crest,wkt\nBund,9.5,\"LINESTRING (90 0, 90 300)\"\n")
    expect generate().stderr.contains(`warning: "Bund" shares a cell with a river near (50 50)`)
    expect output("thresholds.asc").contains("8.00 8.50 8.70 8.70 10.25")
  })
}

test "a mistake in the survey is reported, and nothing is written" with scenarios {
  with_survey(() => {
    write_file("in/gauge.csv", "reading,Jamuna\n8,7.5\n12,7.4\n")
    expect generate() == CommandResult {
      exit_code: 1,
      stderr: "river-cards: gauge.csv, line 3: the level of \"jamuna\" falls as the gauge rises\n",
    }

    expect read_file("out/thresholds.asc") is none
  })
}

test "a missing survey, a wrong command and an unwritable folder each have an exit code"
    with scenarios {
  with_survey(() => {
    expect run_command("nowhere out").exit_code == 1
    expect run_command("in").exit_code == 2
    write_file("out", "a file")
    expect generate().exit_code == 3
  })
}
