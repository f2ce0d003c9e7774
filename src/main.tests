// These tests run the real main on a simulated machine. This file has the way to run it, and tests
// its options, its files and its failures. What it says of a survey is tested in cases/, by topic.
import server/scenarios {
  CommandResult, read_file, run_command, set_disk_fault, start_command, write_file,
}
import sim
import ./sample { Files, Plot, lowland, sample_files }
import ./tables_check { between, table_rows }

// Runs `scene` on a machine that has the program, and this survey in the folder `in`.
pub fn with_survey(files: Files, scene: fn()) {
  scenarios.run(main, autostart: false, () => {
    write_survey("in", files)
    scene()
  })
}

fn write_survey(folder: Str, files: Files) {
  for name, text in files { write_file("{folder}/{name}", text) }
}

pub fn generate(options: Str = "") -> CommandResult {
  run_command("in out --gauge Bahadurabad {options}".trim())
}

pub fn output(name: Str) -> Text { read_file("out/{name}") else panic("it wasn't written") }

// What a run that worked gave. `cards` has those that the index links to, by their villages.
pub data Results {
  stdout: Text = "",
  stderr: Text = "",
  thresholds: Text = "",
  cards: Map<Text, Text>,
}

// `forecast` is the text of a forecast's file.
pub fn results_of(files: Files, options: Str = "", forecast: Str? = none) -> Results {
  var results = Results { cards: Map() }
  with_survey(files, () => {
    if forecast is some(text) { write_file("f.csv", text) }
    run = generate(if forecast is none { "{options}" } else { "--forecast f.csv {options}" })
    expect run.exit_code == 0 and (run.stdout == "") == (forecast is none)

    links = output("index.html").lines().filter(line => line.ends_with("</a></li>"))
    results = Results {
      stdout: run.stdout,
      stderr: run.stderr,
      thresholds: output("thresholds.asc"),
      cards: Map.of(links, link => {
        (between(link, "'>", "</a>"), output(between(link, "href='./", "'")))
      }),
    }
  })

  results
}

const bulletin_heading =
  "village,status,leave_by,shelter,route,first_under,first_at,under,unknown,dry"

// Returns the rows below the heading.
pub fn Results.bulletin(self) -> Text {
  rows = @stdout.strip_prefix("{bulletin_heading}\n") else panic("it starts with its heading")
  rows.strip_suffix("\n") else panic("its last row is whole")
}

// `readings` are the rows of the forecast.
pub fn bulletin_of(plot: Plot, readings: Str, options: Str = "") -> Text {
  results_of(plot.files(), options, "time,reading\n{readings}\n").bulletin()
}

// The rows of Para's card, and the warnings about the survey, without those about the village.
pub data Outcome { rows: List<Text>, warnings: List<Text> }

pub fn outcome_of(plot: Plot) -> Outcome {
  results = results_of(plot.files())
  warnings: List<Text> =
    results.stderr.lines().map(line => line.trim_prefix("river-cards: warning: "))
  Outcome {
    rows: table_rows(results.cards["Para"]),
    warnings: warnings.filter(line => not line.starts_with("Para: ")),
  }
}

// Returns the card's first row, which is its best shelter's.
pub fn shelter_row(plot: Plot) -> Text { outcome_of(plot).rows[0] }

const result_names: List<Text> = ["card-char-para.html", "thresholds.asc", "index.html"]

fn result_files() -> List<Text> { result_names.map(name => output(name)) }

const rising_forecast = "time,reading\n2027-07-14 06:00,10.00\n2027-07-14 16:00,11.00\n"

test "a missing survey, a wrong command and an unwritable folder each have an exit code"
    with scenarios {
  with_survey(sample_files(), () => {
    expect run_command("nowhere out --gauge G").exit_code == 1
    expect run_command("in out").exit_code == 2
    write_file("out", "a file")
    expect generate().exit_code == 3
  })
}

test "a mistake in the survey is reported, and nothing is written" with scenarios {
  with_survey(sample_files(), () => {
    write_file("in/gauge.csv", "reading,Jamuna\n8,7.5\n12,7.4\n")
    expect generate() == CommandResult {
      exit_code: 1,
      stderr: "river-cards: gauge.csv, line 3: the level of \"jamuna\" falls as the gauge rises\n",
    }

    expect read_file("out/thresholds.asc") is none
  })
}

test "maps are drawn at the readings that are asked for" with scenarios {
  with_survey(sample_files(), () => {
    expect run_command("in out --gauge G --map 12 --map 8.25").exit_code == 0
    captions = output("card-char-para.html").lines().filter(line => line.contains("<figcaption>"))
    expect captions.size == 2 and captions[0].contains("8.25 m") and captions[1].contains("12.00 m")
  })
}

test "no map is drawn for a reading that the table doesn't cover" with scenarios {
  with_survey(sample_files(), () => {
    expect run_command("in out --gauge G --map {each("7.99", "12.01", "9.005", "high")}").exit_code
      == 2
    expect read_file("out/index.html") is none
  })
}

test "a mistake in --map is reported before one in the forecast" with scenarios {
  plot = lowland("Para,15,25", "Para,School,85,25,15,yes", `Road,13,"LINESTRING (15 25, 85 25)"`)
  with_survey(plot.files(), () => {
    write_file("f.csv", "time,reading\n2027-07-14 24:00,10.00\n")
    run = generate("--forecast f.csv --map 14.01")
    expect run.exit_code == 2 and run.stdout == "" and run.stderr.contains("--map")
  })
}

test "the lead has to be whole minutes within a day, and needs a forecast" with scenarios {
  options = each(
    "--lead 60",
    "--lead 0",
    "--forecast f.csv --lead -1",
    "--forecast f.csv --lead 1441",
    "--forecast f.csv --lead 1.5",
    "--forecast f.csv --lead 1h",
    "--forecast f.csv --lead=",
  )
  with_survey(sample_files(), () => {
    write_file("f.csv", rising_forecast)
    run = run_command("in out --gauge G {options}")
    expect run.exit_code == 2 and run.stdout == "" and run.stderr.contains("--lead")
    expect result_names.all(name => read_file("out/{name}") is none)
  })
}

test "a mistake in the forecast is reported, and nothing is written" with scenarios {
  (row, words) = each(("2027-07-15 06:00,12.01", "extend"), ("2027-07-14 16:00,10.50", "later"))
  with_survey(sample_files(), () => {
    write_file("f.csv", rising_forecast + row)
    run = run_command("in out --gauge G --forecast f.csv")
    expect run.exit_code == 1 and run.stdout == ""
    expect run.stderr.starts_with("river-cards: f.csv, line 4: ") and run.stderr.contains(words)
    expect result_names.all(name => read_file("out/{name}") is none)
  })
}

test "a forecast that can't be read is named, and nothing is written" with scenarios {
  with_survey(sample_files(), () => {
    write_file("latin.csv", concat([rising_forecast, [u8(0xe9)]]))
    write_file("folder/f.csv", rising_forecast)
    file = each("missing.csv", "latin.csv", "folder")
    run = run_command("in out --gauge G --forecast {file}")
    expect run.exit_code == 1 and run.stdout == "" and run.stderr.contains("\"{file}\"")
    expect result_names.all(name => read_file("out/{name}") is none)
  })
}

test "a forecast changes no file and no warning" with scenarios {
  with_survey(sample_files(), () => {
    without = generate()
    files = result_files()
    for name in result_names { write_file("out/{name}", "old") }

    write_file("f.csv", rising_forecast)
    row = "Char Para,leave,2027-07-13 07:00,School,School lane,Ghat,2027-07-14 06:00,3,1,1"
    expect run_command("in out --gauge Bahadurabad --forecast f.csv --lead 1440")
      == CommandResult { ..without, stdout: "{bulletin_heading}\n{row}\n" }
    expect result_files() == files
  })
}

test "an old card is pointed out, and left alone" with scenarios {
  with_survey(sample_files(), () => {
    write_file("out/card-old.html", "old")
    expect generate().stderr.contains("card-old.html wasn't written by this run")
    expect output("card-old.html") == "old"
  })
}

test "a disk that fails leaves each file whole, and the run says so" with scenarios {
  with_survey(sample_files(), () => {
    expect generate().exit_code == 0
    fresh = result_files()
    for name in result_names { write_file("out/{name}", "old") }

    set_disk_fault(each(:full, :error_after(each(0..6))))
    failed = generate()
    expect failed.exit_code == 3 and failed.stderr.contains("the results are incomplete")
    for i, file in result_files() { expect file == "old" or file == fresh[i] }
  })
}

test "a run that can't write its cards prints no bulletin" with scenarios {
  with_survey(sample_files(), () => {
    write_file("f.csv", rising_forecast)
    write_file("out/{each(result_names)}/kept", "a folder is in the way")
    run = run_command("in out --gauge G --forecast f.csv")
    expect run.exit_code == 3 and run.stdout == ""
  })
}

test "two runs at once leave each file as one of them wrote it" with scenarios {
  with_survey(sample_files(), () => {
    var other = sample_files()
    other["gauge.csv"] = other["gauge.csv"].replace("12,11.5", "13,11.5")
    write_survey("other", other)

    commands = ["in out --gauge A", "other out --gauge B"]
    alone = commands.map(command => {
      expect run_command(command).exit_code == 0
      result_files()
    })

    simulate(only: [], () => {
      // A run waits dozens of times, and the simulator's own delays could add up to the limit.
      sim.set_max_delay(20ms)
      for run in commands.map(command => start_command(command)) {
        expect run.wait_for_exit(10s) == 0
      }
    })

    for i, file in result_files() { expect file == alone[0][i] or file == alone[1][i] }
  })
}
