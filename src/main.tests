// These tests run the real main on a simulated machine.
import random { Rng }
import server/scenarios {
  CommandResult, read_file, run_command, set_disk_fault, start_command, write_file,
}
import sim
import ./bulletin_check { Prediction, expected_rows, some_prediction, statuses }
import ./drawn { Drawn, decimal, scattered_survey, small_survey, survey_of }
import ./maps_check { check_maps }
import ./model { Model, When, already, not_reached, unknown }
import ./sample { Files, Plot, buried_warning, gap_warning, lowland, sample_files }
import ./tables_check { between, check_tables, rows_under, table_rows }
import ./thresholds_check { check_thresholds }

// Runs `scene` on a machine that has the program, and this survey in the folder `in`.
fn with_survey(files: Files, scene: fn()) {
  scenarios.run(main, autostart: false, () => {
    write_survey("in", files)
    scene()
  })
}

fn write_survey(folder: Str, files: Files) {
  for name, text in files { write_file("{folder}/{name}", text) }
}

fn generate(options: Str = "") -> CommandResult {
  run_command("in out --gauge Bahadurabad {options}".trim())
}

fn output(name: Str) -> Text { read_file("out/{name}") else panic("it wasn't written") }

// What a run that worked gave. `cards` has those that the index links to, by their villages.
data Results { stdout: Text = "", stderr: Text = "", thresholds: Text = "", cards: Map<Text, Text> }

// `forecast` is the text of a forecast's file.
fn results_of(files: Files, options: Str = "", forecast: Str? = none) -> Results {
  var results = Results { cards: Map() }
  with_survey(files, () => {
    if forecast is some(text) { write_file("f.csv", text) }
    run = generate(if forecast is none { "{options}" } else { "--forecast f.csv {options}" })
    expect run.exit_code == 0 and (run.stdout == "") == (forecast is none)

    links = output("index.html").lines().filter(line => line.ends_with("</a></li>"))
    results = Results {
      stdout: run.stdout,
      stderr: run.stderr,
      thresholds: output("thresholds.asc"),
      cards: Map.of(links, link => {
        (between(link, "'>", "</a>"), output(between(link, "href='./", "'")))
      }),
    }
  })

  results
}

const bulletin_heading =
  "village,status,leave_by,shelter,route,first_under,first_at,under,unknown,dry"

// Returns the rows below the heading.
fn Results.bulletin(self) -> Text {
  rows = @stdout.strip_prefix("{bulletin_heading}\n") else panic("it starts with its heading")
  rows.strip_suffix("\n") else panic("its last row is whole")
}

// `readings` are the rows of the forecast.
fn bulletin_of(plot: Plot, readings: Str, options: Str = "") -> Text {
  results_of(plot.files(), options, "time,reading\n{readings}\n").bulletin()
}

// The rows of Para's card, and the warnings about the survey, without those about the village.
data Outcome { rows: List<Text>, warnings: List<Text> }

fn outcome_of(plot: Plot) -> Outcome {
  results = results_of(plot.files())
  warnings: List<Text> =
    results.stderr.lines().map(line => line.trim_prefix("river-cards: warning: "))
  Outcome {
    rows: table_rows(results.cards["Para"]),
    warnings: warnings.filter(line => not line.starts_with("Para: ")),
  }
}

test "each cell's threshold is written" with scenarios {
  with_survey(sample_files(), () => {
    expect generate().exit_code == 0
    expect output("thresholds.asc") == """
      ncols 6
      nrows 3
      xllcorner 0
      yllcorner 0
      cellsize 100
      NODATA_value -9999
      8.00 8.50 8.70 10.00 10.25 -9999
      8.00 8.00 8.70 10.00 10.10 9999
      8.00 9.00 8.70 10.00 10.40 10.75

      """
  })
}

test "an embankment in the river's own cells is open, with a warning" with scenarios {
  with_survey(sample_files(), () => {
    write_file("in/embankments.csv", "name,crest,wkt\nBund,9.5,\"LINESTRING (90 0, 90 300)\"\n")
    expect generate().stderr.contains(`warning: "Bund" shares a cell with a river near (50 50)`)
    expect output("thresholds.asc").contains("8.00 8.50 8.70 8.70 10.25")
  })
}

test "an embankment that's off the grid is pointed out" with scenarios {
  with_survey(sample_files(), () => {
    write_file("in/embankments.csv", "name,crest,wkt\nSluice,8,\"LINESTRING (2500 140, 2500 160)\"")
    expect generate().stderr.contains(`warning: "Sluice" is off the grid, so it's left out`)
  })
}

test "a mistake in the survey is reported, and nothing is written" with scenarios {
  with_survey(sample_files(), () => {
    write_file("in/gauge.csv", "reading,Jamuna\n8,7.5\n12,7.4\n")
    expect generate() == CommandResult {
      exit_code: 1,
      stderr: "river-cards: gauge.csv, line 3: the level of \"jamuna\" falls as the gauge rises\n",
    }

    expect read_file("out/thresholds.asc") is none
  })
}

test "a missing survey, a wrong command and an unwritable folder each have an exit code"
    with scenarios {
  with_survey(sample_files(), () => {
    expect run_command("nowhere out --gauge G").exit_code == 1
    expect run_command("in out").exit_code == 2
    write_file("out", "a file")
    expect generate().exit_code == 3
  })
}

test "the card lists shelters, places and paths" with scenarios {
  with_survey(sample_files(), () => {
    expect generate() == CommandResult {
      stderr: "river-cards: warning: Char Para: the height of \"Clinic\" is unknown, or it's off the grid\n",
    }

    card = output("card-char-para.html")
    expect card.contains("<b>Bahadurabad</b>")
    expect card.contains("whatever is listed\nat or below it goes under.")
    expect card.split_text("<th>Name</th><th>").list()[1..].map(rest => rest.cut('<').0)
      == ["Cut off at", "Goes under at", "Goes under at"]
    expect table_rows(card) == [
      "5|School|10.10 m|Go by School lane. Water cuts School lane first.",
      "1|Clinic|Unknown|Go by Clinic lane. The height of Clinic lane is unknown, so it may be cut at any reading.",
      "1|Clinic|Height unknown|May be under at any reading.",
      "2|Ghat|8.00 m or lower|",
      "3|Mosque|10.40 m|",
      "4|Market|10.52 m|",
      "5|School|Dry up to 12.00 m|",
      "A|Clinic lane|Height unknown|May be under at any reading. Part goes under by 10.10 m.",
      "B|School lane|10.10 m|",
    ]
    expect output("index.html").contains("./card-char-para.html")
  })
}

// At worst the embankment holds nothing back, and at best it holds everything back.
test "a threshold that a gap in the survey makes doubtful is given at its earliest" with scenarios {
  with_survey(sample_files(), () => {
    write_file("in/embankments.csv", "name,crest,wkt\nBund,,\"LINESTRING (250 0, 250 300)\"\n")
    expect run_command("in out --gauge G --map 10.09 --map 10.10").exit_code == 0
    expect output("thresholds.asc").contains("8.00 8.00 -9999 8.50 10.10 9999")

    card = output("card-char-para.html")
    expect table_rows(card)
      .has("3|Mosque|10.40 m|If water comes through where heights are unknown.")
    [_, before, after] = card.split_text("<figure>").list() else panic("there are two maps")
    expect before.contains("'land maybe_wet' d='M160.0 0.0H213.3V53.3H160.0z")
    expect before.contains("'way dry' d='M240.0 80.0L293.3 80.0'")
    expect after.contains("'way maybe_wet' d='M240.0 80.0L293.3 80.0'")
  })
}

test "a breach of unknown depth isn't closed by the old embankment in the grid" with scenarios {
  with_survey(sample_files(), () => {
    write_file("in/ground.asc", sample_files()["ground.asc"].replace(" 8.2 ", " 13 "))
    write_file(
      "in/embankments.csv",
      "name,crest,wkt\nBund,13,\"LINESTRING (250 0, 250 300)\"\nBreach,,\"LINESTRING (250 140, 250 160)\"",
    )
    write_file("in/paths.csv", "name,height,wkt\nBund road,,\"LINESTRING (250 50, 250 250)\"")
    expect generate().exit_code == 0

    rows = table_rows(output("card-char-para.html"))
    expect rows.has("3|Mosque|10.40 m|If water comes through where heights are unknown.")
    expect rows.has("A|Bund road|Height unknown|May be under at any reading.")
  })
}

test "a village off the grid has no dry way to its shelter" with scenarios {
  with_survey(sample_files(), () => {
    write_file("in/villages.csv", "name,x,y\nChar Para,9000,150\n")
    write_file("in/paths.csv", "name,height,wkt\nDyke,13,\"LINESTRING (9000 150, 550 150)\"\n")
    expect generate().exit_code == 0
    card = output("card-char-para.html")
    expect table_rows(card)[0].starts_with("5|School|Unknown|Go by Dyke.")
    expect not between(card, "<figure>", "</html>").contains("'shelter dry'")
  })
}

test "a shelter without a path, and a village without a shelter, are pointed out" with scenarios {
  with_survey(sample_files(), () => {
    write_file("in/villages.csv", "name,x,y\nChar Para,450,150\n<b>চর</b>,150,50\n")
    write_file("in/paths.csv", "name,height,wkt\n")
    warnings = generate().stderr
    expect warnings.contains(`Char Para: no path joins the village's cell to the cell of "School"`)
    expect warnings.contains("<b>চর</b>: no shelter is listed")
    expect table_rows(output("card-char-para.html"))
      .has("5|School|No mapped path|May be cut off at any reading.")
    expect output("card-b-চর-b.html").contains("<h1>&lt;b&gt;চর&lt;/b&gt;</h1>")
  })
}

test "an old card is pointed out, and left alone" with scenarios {
  with_survey(sample_files(), () => {
    write_file("out/card-old.html", "old")
    expect generate().stderr.contains("card-old.html wasn't written by this run")
    expect output("card-old.html") == "old"
  })
}

test "floodwater crosses a low canal, whatever its bed" with scenarios {
  plot = Plot {
    ground: List.filled(3, "7 9 9 9 {each("7", "15", "-9999")} 9 9"),
    rivers: """
      River,"LINESTRING (5 1, 5 29)"
      Canal,"LINESTRING (45 1, 45 29)"
      """,
    gauge: "reading,River,Canal\n8,8,7.5\n14,14,8.5",
    embankments: `Bank,11,"LINESTRING (25 -5, 25 35)"`,
    landmarks: "Para,House,65,15,,",
  }

  expect outcome_of(plot) == Outcome { rows: ["1|House|11.00 m|"], warnings: [] }
}

test "water stops at its own river's other stretches, even those that it doesn't touch"
    with scenarios {
  plot = Plot {
    ground: ["15 7 15 15", "15 7 15 15", "15 7 15 15", "15 7 15 15", "15 7 10 10"],
    rivers: """
      Upper,"LINESTRING (15 49, 15 41)"
      Middle,"LINESTRING (15 39, 15 31)"
      Lower,"LINESTRING (15 29, 15 1)"
      """,
    gauge: "reading,Upper,Middle,Lower\n8,9,8.5,8\n13,14,13.5,13",
    villages: "Para,35,5",
    landmarks: "Para,House,35,5,,",
  }

  // A low west bank lets the upper stretch's water go round the middle one.
  west = each("15", "7")
  expect outcome_of(Plot { ..plot, ground: plot.ground.map(row => west + row[2..]) })
    == Outcome { rows: ["1|House|10.00 m|"], warnings: [] }
}

test "a cutting lets water through a ridge, which keeps its height" with scenarios {
  (ridge, road, house, temple) = each(
    ("13", "9.5", "9.50 m|", "13.00 m|"),
    ("13", "13.5", "13.00 m|", "13.00 m|"),
    ("13", "", "13.00 m|", "13.00 m|"),
    ("13", "unknown", "13.00 m|", "13.00 m|"),
    (
      "-9999",
      "9.5",
      "9.00 m|If water comes through where heights are unknown. Otherwise 9.50 m.",
      "Height unknown|May be under at any reading.",
    ),
  )
  plot = Plot {
    ground: List.filled(3, "7 9 {ridge} {ridge} {ridge} 9 9"),
    landmarks: "Para,House,65,25,,\nPara,Temple,35,18,,",
    paths: "Cutting,{road},\"LINESTRING (15 15, 65 15)\"",
  }

  outcome = outcome_of(plot)
  expect outcome.rows[..2].map(row => row[2..]).sorted().join("\n")
    == "House|{house}\nTemple|{temple}"
  expect outcome.warnings == []
}

test "a low road ramps over an embankment" with scenarios {
  plot = Plot {
    ground: List.filled(3, "7 9 9 {each("9", "12")} 9 9 9"),
    embankments: `Bank,12,"LINESTRING (35 -5, 35 35)"`,
    landmarks: "Para,House,65,25,,",
    paths: `Road,9.5,"LINESTRING (15 15, 65 15)"`,
  }

  expect outcome_of(plot) == Outcome { rows: ["1|House|12.00 m|", "A|Road|9.50 m|"], warnings: [] }
}

test "a gap between two banks holds water, with a warning" with scenarios {
  plot = Plot {
    cell_size: 30,
    ground: List.filled(4, "7 9 9 9 9"),
    rivers: `River,"LINESTRING (15 1, 15 119)"`,
    embankments: """
      North bank,12,"LINESTRING (75 125, 75 85)"
      South bank,12,"LINESTRING (75 35, 75 -5)"
      """,
    villages: "Para,135,45",
    landmarks: "Para,House,135,45,,",
  }

  outcome = outcome_of(plot)
  expect outcome.rows == ["1|House|12.00 m|"]
  expect outcome.warnings == [
    gap_warning("North bank", "75 85", "South bank"),
    gap_warning("South bank", "75 35", "North bank"),
  ]
}

test "a gap between two roads is a dry way, with a warning" with scenarios {
  plot = Plot {
    cell_size: 30,
    ground: List.filled(3, "7 9 9 9 9 9"),
    rivers: `River,"LINESTRING (15 1, 15 89)"`,
    villages: "Para,45,45",
    landmarks: "Para,School,165,45,13,yes",
    paths: """
      West road,12,"LINESTRING (45 45, 91 45)"
      East road,12,"LINESTRING (119 45, 165 45)"
      """,
  }

  outcome = outcome_of(plot)
  expect outcome.rows[0].starts_with("1|School|12.00 m|Go by West road, then East road.")
  expect outcome.warnings == [
    gap_warning("West road", "91 45", "East road"),
    gap_warning("East road", "119 45", "West road"),
  ]
}

test "a ring bank that's drawn short is closed, with a warning" with scenarios {
  plot = Plot {
    cell_size: 30,
    ground: List.filled(7, "7 9 9 9 9 9 9 9"),
    rivers: `River,"LINESTRING (15 1, 15 209)"`,
    embankments: `Ring bank,12,"LINESTRING (75 115, 75 165, 195 165, 195 45, 75 45, 75 95)"`,
    villages: "Para,135,105",
    landmarks: "Para,House,135,105,,",
  }

  outcome = outcome_of(plot)
  expect outcome.rows == ["1|House|12.00 m|"]
  expect outcome.warnings == [
    gap_warning("Ring bank", "75 115", "Ring bank"),
    gap_warning("Ring bank", "75 95", "Ring bank"),
  ]
}

test "a sluice along a wide bank gets a warning, and one through it lets water in" with scenarios {
  (line, expected) = each(
    (
      "25 12, 25 18",
      Outcome { rows: ["1|House|12.00 m|"], warnings: [buried_warning("Sluice", "25 12")] },
    ),
    ("12 15, 45 15", Outcome { rows: ["1|House|9.50 m|"], warnings: [] }),
  )
  plot = Plot {
    ground: List.filled(3, "7 12 12.5 12 9 9 9"),
    embankments: """
      Bank,12.5,"LINESTRING (25 -5, 25 35)"
      Sluice,9.5,"LINESTRING ({line})"
      """,
    villages: "Para,55,15",
    landmarks: "Para,House,55,15,,",
  }

  expect outcome_of(plot) == expected
}

test "a sluice that stops on a wide bank's slope gets no warning" with scenarios {
  plot = Plot {
    ground: List.filled(3, "7 12 12.5 12 11 9 9"),
    embankments: """
      Bank,12.5,"LINESTRING (25 -5, 25 35)"
      Sluice,9.5,"LINESTRING (12 15, 35 15)"
      """,
    landmarks: "Para,House,65,15,,",
  }

  expect outcome_of(plot) == Outcome { rows: ["1|House|11.00 m|"], warnings: [] }
}

test "a gap whose ends each meet a spur gets no warning" with scenarios {
  plot = Plot {
    cell_size: 30,
    ground: List.filled(4, "7 9 9 9 9"),
    rivers: `River,"LINESTRING (15 1, 15 119)"`,
    embankments: """
      North bank,12,"LINESTRING (75 125, 75 85)"
      North spur,12,"LINESTRING (75 85, 45 110)"
      South bank,12,"LINESTRING (75 35, 75 -5)"
      South spur,12,"LINESTRING (75 35, 45 10)"
      """,
    villages: "Para,135,45",
    landmarks: "Para,House,135,45,,",
  }

  expect outcome_of(plot) == Outcome { rows: ["1|House|12.00 m|"], warnings: [] }
}

const result_names: List<Text> = ["card-char-para.html", "thresholds.asc", "index.html"]

fn result_files() -> List<Text> { result_names.map(name => output(name)) }

test "a disk that fails leaves each file whole, and the run says so" with scenarios {
  with_survey(sample_files(), () => {
    expect generate().exit_code == 0
    fresh = result_files()
    for name in result_names { write_file("out/{name}", "old") }

    set_disk_fault(each(:full, :error_after(each(0..6))))
    failed = generate()
    expect failed.exit_code == 3 and failed.stderr.contains("the results are incomplete")
    for i, file in result_files() { expect file == "old" or file == fresh[i] }
  })
}

test "two runs at once leave each file as one of them wrote it" with scenarios {
  with_survey(sample_files(), () => {
    var other = sample_files()
    other["gauge.csv"] = other["gauge.csv"].replace("12,11.5", "13,11.5")
    write_survey("other", other)

    commands = ["in out --gauge A", "other out --gauge B"]
    alone = commands.map(command => {
      expect run_command(command).exit_code == 0
      result_files()
    })

    simulate(only: [], () => {
      // A run waits dozens of times, and the simulator's own delays could add up to the limit.
      sim.set_max_delay(20ms)
      for run in commands.map(command => start_command(command)) {
        expect run.wait_for_exit(10s) == 0
      }
    })

    for i, file in result_files() { expect file == alone[0][i] or file == alone[1][i] }
  })
}

test "maps are drawn at the readings that are asked for" with scenarios {
  with_survey(sample_files(), () => {
    expect run_command("in out --gauge G --map 12 --map 8.25").exit_code == 0
    captions = output("card-char-para.html").lines().filter(line => line.contains("<figcaption>"))
    expect captions.size == 2 and captions[0].contains("8.25 m") and captions[1].contains("12.00 m")
  })
}

test "no map is drawn for a reading that the table doesn't cover" with scenarios {
  with_survey(sample_files(), () => {
    expect run_command("in out --gauge G --map {each("7.99", "12.01", "9.005", "high")}").exit_code
      == 2
    expect read_file("out/index.html") is none
  })
}

test "a drawn survey's thresholds match the slow model" (seed: u32) with scenarios {
  var rng = random.new(seed)
  drawn = small_survey(edit rng)
  check_thresholds(results_of(drawn.files()).thresholds, Model(drawn))
}

test "a drawn survey's cards match the slow model" (seed: u32) with scenarios {
  var rng = random.new(seed)
  drawn = small_survey(edit rng)
  (model, results) = (Model(drawn), results_of(drawn.files()))
  for home in drawn.homes { check_tables(results.cards[home.name], home, model) }
}

test "a drawn survey's stray banks, unknown places and missing ways to shelter are warned of" (
  seed: u32,
) with scenarios {
  var rng = random.new(seed)
  drawn = small_survey(edit rng)
  (model, warnings) = (Model(drawn), results_of(drawn.files()).stderr)
  expect warnings.count("shares a cell with a river")
    == drawn.banks.count(bank => bank.trail.cells.any(cell => model.is_river(cell)))
  expect warnings.count("is off the grid, so it's left out")
    == drawn.banks.count(bank => not bank.trail.cells.any(cell => drawn.has(cell)))
  for home in drawn.homes {
    sites = model.sites_of(home)
    expect warnings.contains("{home.name}: no shelter") == sites.all(site => not site.is_shelter)
    for site in sites {
      expect warnings.contains("{home.name}: the height of \"{site.name}\" is unknown")
        == (model.fate(site.cell, site.floor).may == unknown)
      expect warnings.contains("to the cell of \"{site.name}\"")
        == (site.is_shelter and model.cut_off(home, site) is none)
    }
  }
}

test "a drawn survey's maps match the slow model" (seed: u32) with scenarios {
  var rng = random.new(seed)
  drawn = small_survey(edit rng)
  asked = List.filled_by(rng.below(4), _ => rng.between(drawn.lowest(), drawn.highest()))
  options = asked.map(reading => "--map={decimal(reading, 2)}").join(" ")
  (model, results) = (Model(drawn), results_of(drawn.files(), options))
  for home in drawn.homes {
    readings = check_maps(results.cards[home.name], home, model)
    if asked.is_empty() {
      expect 1 <= readings.size <= 4
    } else {
      expect readings == asked.sorted()
    }
  }
}

test "a survey whose maps are drawn in blocks matches the slow model" with scenarios {
  var rng = random.new(each(0..6))
  (width, height) = (151 + rng.below(170), 3 + rng.below(3))
  drawn = survey_of(edit rng, width, height, 1)
  (model, results) = (Model(drawn), results_of(drawn.files()))
  check_thresholds(results.thresholds, model)
  for home in drawn.homes {
    expect check_maps(results.cards[home.name], home, model).size > 0
  }
}

// Returns the first reading at which a card's words, or a mark in thresholds.asc, stop promising
// that something is dry.
fn first_warning(words: Str, drawn: Drawn) -> When {
  if words == "9999" or words.contains(" up to ") { return not_reached }
  reading = words.cut(' ').0.replace(".", "").to_int() else return already
  if words == "-9999" or reading == drawn.lowest() { already } else { reading }
}

// The water here follows the heights as they're written, with no rounding.
test "nothing goes under before it's said to, whatever the unknown heights turn out to be" (
  seed: u32,
) with scenarios {
  var rng = random.new(seed)
  drawn = small_survey(edit rng)
  truth = Model.exact(drawn.completed(edit rng))
  results = results_of(drawn.files())
  marks = results.thresholds.words().list()[12..]
  for i, cell in drawn.cells() {
    expect first_warning(marks[i], drawn) <= max(truth.ground_fate(cell).may, already)
  }

  for home in drawn.homes {
    for heading in ["Shelters", "Places", "Paths"] {
      for row in rows_under(results.cards[home.name], heading) {
        [_, name, words, _] = row.split('|').list() else panic("a row has four cells")
        under = match drawn.sites.first_where(site => site.name == name) {
          none => truth.path_fate(name).may
          some(site) if heading == "Places" => truth.fate(site.cell, site.floor).may
          some(site) => truth.cut_off(home, site) else already
        }

        expect first_warning(words, drawn) <= max(under, already)
      }
    }
  }
}

// Returns the first warning that the command gives for each cell and each place.
fn first_warnings(drawn: Drawn) -> List<When> {
  results = results_of(drawn.files())
  var words: List<Text> = results.thresholds.words().list()[12..].map(mark => mark)
  cards =
    drawn.homes.map(home => rows_under(results.cards[home.name], "Places").join("\n")).join("\n")
  for site in drawn.sites { words.push(between(cards, "|{site.name}|", "|")) }
  words.map(each => first_warning(each, drawn))
}

fn check_nothing_is_later(more: Drawn, less: Drawn) {
  before = first_warnings(less)
  for i, after in first_warnings(more) { expect after <= before[i] }
}

test "listing a stretch that touches no other makes nothing flood later" (seed: u32)
    with scenarios {
  var rng = random.new(seed)
  drawn = small_survey(edit rng)
  check_nothing_is_later(drawn.with_lone_river(edit rng), drawn)
}

test "listing a path makes nothing flood later" (seed: u32) with scenarios {
  var rng = random.new(seed)
  drawn = small_survey(edit rng)
  check_nothing_is_later(drawn, Drawn { ..drawn, lanes: drawn.lanes.filter(_ => rng.chance(0.5)) })
}

// A change to the drawing could leave the tests above passing on surveys where nothing happens.
test "drawn surveys lead to everything that a card can say" with scenarios {
  var written = ""
  for seed in 0..100 {
    var rng = random.new(seed)
    written.add(results_of(small_survey(edit rng).files()).cards.values().join(""))
  }

  wanted: List<Text> = [
    "m or lower",
    "Dry up to",
    "Open up to",
    "Part goes under by",
    "Otherwise",
    "No mapped path",
    ", then Path",
    "Water cuts",
    "The height of Path",
    "The shelter itself",
    "s height is unknown",
    "'land maybe_wet' d='M",
    "'land unknown' d='M",
    "'way maybe_wet'",
    "'way dry'",
    "'place maybe_wet'",
    "'shelter dry'",
    "'shelter wet'",
    "'shelter unknown'",
  ]
  expect wanted.filter(words => not written.contains(words)) == []
}

test "the bulletin lists who has to leave first" with scenarios {
  villages = "Danga,55,5\nPara,55,15\nChar,55,25"
  landmarks = """
    Danga,College,95,5,15,yes
    Danga,Bazar,55,5,12,
    Para,School,95,15,13.5,yes
    Para,House,55,15,10.5,
    Para,Well,45,15,,
    Char,Madrasa,95,25,13,yes
    Char,Store,55,25,10.2,
    """
  paths = """
    High road,14.5,"LINESTRING (55 5, 95 5)"
    Lane,11,"LINESTRING (55 15, 75 15)"
    Road,12,"LINESTRING (75 15, 95 15)"
    Track,10.6,"LINESTRING (55 25, 95 25)"
    """
  readings = "2027-07-14 06:00,8.80\n2027-07-15 06:00,10.20\n2027-07-16 06:00,11.50"
  expected = """
    Char,leave,2027-07-15 13:23,Madrasa,Track,Store,2027-07-15 06:00,1,0,1
    Para,leave,2027-07-15 20:46,School,"Lane, then Road",Well,2027-07-14 09:25,2,0,1
    Danga,open,,College,High road,,,0,0,2
    """
  expect bulletin_of(lowland(villages, landmarks, paths), readings) == expected
}

test "the bulletin names no shelter that goes under at the peak" with scenarios {
  villages = "Para,55,5\nDanga,55,15\nChar,55,25\nBil,55,35"
  landmarks = """
    Para,Hall,35,5,12,yes
    Para,School,95,5,13.5,yes
    Danga,Office,35,15,12.01,yes
    Danga,College,95,15,13.5,yes
    Char,Madrasa,75,25,13,yes
    Char,Tower,95,25,15,yes
    Bil,Club,95,35,11.5,yes
    """
  paths = """
    Hall road,12.5,"LINESTRING (55 5, 35 5)"
    Lane,11,"LINESTRING (55 5, 95 5)"
    High road,12.5,"LINESTRING (55 15, 35 15)"
    Track,11,"LINESTRING (55 15, 95 15)"
    Dyke,11,"LINESTRING (55 25, 95 25)"
    Bil road,13,"LINESTRING (55 35, 95 35)"
    """
  readings = "2027-07-14 06:00,10.00\n2027-07-15 06:00,12.00\n2027-07-16 06:00,10.50"
  expected = """
    Bil,no shelter,,,,Club,2027-07-15 00:00,1,0,0
    Para,leave,2027-07-14 18:00,School,Lane,Hall,2027-07-15 06:00,1,0,1
    Char,leave,2027-07-14 18:00,Madrasa,Dyke,,,0,0,2
    Danga,open,,Office,High road,,,0,0,2
    """
  expect bulletin_of(lowland(villages, landmarks, paths), readings) == expected
}

test "the lead comes off a deadline, and nothing comes back when the river falls" with scenarios {
  villages = "Danga,55,5\nPara,55,15"
  landmarks = """
    Danga,College,95,5,15,yes
    Danga,Bazar,55,5,12,
    Para,School,95,15,15,yes
    Para,House,55,15,10.5,
    """
  paths = """
    High road,12.2,"LINESTRING (55 5, 95 5)"
    Lane,11,"LINESTRING (55 15, 95 15)"
    """
  readings = "2028-02-28 18:00,11.00\n2028-02-29 18:00,10.00\n2028-03-01 06:00,14.00"
  expected = """
    Para,cut off,,School,,House,2028-02-28 18:00,1,0,1
    Danga,leave,2028-02-29 23:06,College,High road,Bazar,2028-03-01 00:00,1,0,1
    """
  expect bulletin_of(lowland(villages, landmarks, paths), readings, "--lead 90") == expected
}

test "the bulletin promises nothing about what's unknown" with scenarios {
  villages = "Para,55,5\nDanga,55,15\nChar,55,25\nBil,55,35\nHat,55,45"
  landmarks = """
    Para,School,95,5,13,yes
    Para,Clinic,55,5,unknown,
    Danga,Office,35,15,13,yes
    Danga,College,95,15,13,yes
    Char,Madrasa,95,25,13,yes
    Bil,Club,95,35,unknown,yes
    Hat,Well,55,45,,
    """
  paths = """
    Lane,unknown,"LINESTRING (55 5, 95 5)"
    Track,unknown,"LINESTRING (55 15, 35 15)"
    High road,12,"LINESTRING (55 15, 95 15)"
    Bil road,13,"LINESTRING (55 35, 95 35)"
    """
  readings = "2027-07-14 06:00,10.00"
  expected = """
    Bil,no shelter,,,,,,0,1,0
    Hat,no shelter,,,,Well,2027-07-14 06:00,1,0,0
    Para,unknown,,School,,,,0,1,1
    Char,unknown,,Madrasa,,,,0,0,1
    Danga,open,,College,High road,,,0,0,2
    """
  expect bulletin_of(lowland(villages, landmarks, paths), readings) == expected
}

test "the bulletin takes the earlier threshold, and \"or lower\" as reached at the first row"
    with scenarios {
  villages = "Para,55,5\nChar,55,15"
  landmarks = """
    Para,School,95,5,13,yes
    Para,House,55,5,10.2,
    Char,Madrasa,95,15,13,yes
    Char,Well,55,15,,
    """
  paths = """
    Lane,10.5,"LINESTRING (55 5, 95 5)"
    Track,,"LINESTRING (55 15, 95 15)"
    """
  readings = "2027-07-14 06:00,8.00\n2027-07-14 16:00,11.00"
  expected = """
    Char,cut off,,Madrasa,,Well,2027-07-14 06:00,1,0,1
    Para,leave,2027-07-14 14:20,School,Lane,House,2027-07-14 13:20,1,0,1
    """
  plot = Plot {
    ..lowland(villages, landmarks, paths),
    gauge: "reading,River\n10,10\n14,14",
    embankments: `Bank,,"LINESTRING (25 -5, 25 65)"`,
  }

  expect bulletin_of(plot, readings) == expected
}

const rising_forecast = "time,reading\n2027-07-14 06:00,10.00\n2027-07-14 16:00,11.00\n"

test "a forecast changes no file and no warning" with scenarios {
  with_survey(sample_files(), () => {
    without = generate()
    files = result_files()
    for name in result_names { write_file("out/{name}", "old") }

    write_file("f.csv", rising_forecast)
    row = "Char Para,leave,2027-07-13 07:00,School,School lane,Ghat,2027-07-14 06:00,3,1,1"
    expect run_command("in out --gauge Bahadurabad --forecast f.csv --lead 1440")
      == CommandResult { ..without, stdout: "{bulletin_heading}\n{row}\n" }
    expect result_files() == files
  })
}

test "a mistake in the forecast is reported, and nothing is written" with scenarios {
  (row, words) = each(("2027-07-15 06:00,12.01", "extend"), ("2027-07-14 16:00,10.50", "later"))
  with_survey(sample_files(), () => {
    write_file("f.csv", rising_forecast + row)
    run = run_command("in out --gauge G --forecast f.csv")
    expect run.exit_code == 1 and run.stdout == ""
    expect run.stderr.starts_with("river-cards: f.csv, line 4: ") and run.stderr.contains(words)
    expect result_names.all(name => read_file("out/{name}") is none)
  })
}

test "a forecast that can't be read is named, and nothing is written" with scenarios {
  with_survey(sample_files(), () => {
    write_file("latin.csv", concat([rising_forecast, [u8(0xe9)]]))
    write_file("folder/f.csv", rising_forecast)
    file = each("missing.csv", "latin.csv", "folder")
    run = run_command("in out --gauge G --forecast {file}")
    expect run.exit_code == 1 and run.stdout == "" and run.stderr.contains("\"{file}\"")
    expect result_names.all(name => read_file("out/{name}") is none)
  })
}

test "the lead has to be whole minutes within a day, and needs a forecast" with scenarios {
  options = each(
    "--lead 60",
    "--lead 0",
    "--forecast f.csv --lead -1",
    "--forecast f.csv --lead 1441",
    "--forecast f.csv --lead 1.5",
    "--forecast f.csv --lead 1h",
    "--forecast f.csv --lead=",
  )
  with_survey(sample_files(), () => {
    write_file("f.csv", rising_forecast)
    run = run_command("in out --gauge G {options}")
    expect run.exit_code == 2 and run.stdout == "" and run.stderr.contains("--lead")
    expect result_names.all(name => read_file("out/{name}") is none)
  })
}

test "a run that can't write its cards prints no bulletin" with scenarios {
  with_survey(sample_files(), () => {
    write_file("f.csv", rising_forecast)
    write_file("out/{each(result_names)}/kept", "a folder is in the way")
    run = run_command("in out --gauge G --forecast f.csv")
    expect run.exit_code == 3 and run.stdout == ""
  })
}

// Runs the command with a random forecast, and returns its results once the bulletin is checked.
fn run_with_forecast(edit rng: Rng, drawn: Drawn, model: Model) -> Results {
  prediction = some_prediction(edit rng, drawn)
  results = results_of(drawn.files(), "--lead {prediction.lead}", prediction.file())
  cards = drawn.homes.map(home => results.cards[home.name])
  expect results.bulletin() == expected_rows(cards, model, prediction).join("\n")
  results
}

fn checked_bulletin(seed: u32) -> Text {
  var rng = random.new(seed)
  drawn = small_survey(edit rng)
  run_with_forecast(edit rng, drawn, Model(drawn)).bulletin()
}

test "a drawn survey's bulletin matches the slow model" (seed: u32) with scenarios {
  _ = checked_bulletin(seed)
}

test "drawn forecasts lead to every status" with scenarios {
  var printed = ""
  for seed in 0..100 { printed.add(checked_bulletin(u32(seed))) }

  expect statuses.filter(status => printed.count(",{status},") < 3) == []
}

// The village is 4 m north of a raised lane, and the school is 8 m east of its end. Cells are 2 m
// wide, and the ground is at 15 m, except for a ditch from the river along one column.
fn ditch_plot(column: Int, bed: Str) -> Plot {
  land = List.filled_by(14, each => if each == column { "{bed}" } else { "15" }).join(" ")
  Plot {
    cell_size: 2,
    ground: List.filled(5, land) + ["7 ".repeat(14)],
    rivers: `River,"LINESTRING (3 5, 3 1, 27 1)"`,
    villages: "Para,7,9",
    landmarks: "Para,School,25,5,15,yes",
    paths: `Lane,13,"LINESTRING (5 5, 17 5)"`,
  }
}

test "a shelter is cut off when the ground that a join crosses goes under" with scenarios {
  (column, stretch) = each(
    (3, "from the village to the path"),
    (8, "from the path to the shelter"),
    (9, "from the path to the shelter"),
    (12, "from the path to the shelter"),
  )
  (bed, words) = each(
    ("10", "10.00 m|Go by Lane. Water covers the ground {stretch} first."),
    ("13", "13.00 m|Go by Lane. Water cuts Lane first."),
    (
      "-9999",
      "Unknown|Go by Lane. The height of the ground {stretch} is unknown, so it may be under at any reading.",
    ),
  )
  expect outcome_of(ditch_plot(column, bed)).rows
    == ["1|School|{words}", "1|School|Dry up to 14.00 m|", "A|Lane|13.00 m|"]
}

test "ground that's under the path itself, or beside a join, cuts nothing off" with scenarios {
  expect outcome_of(ditch_plot(each(2, 4, 7, 13), each("10", "-9999"))).rows[0]
    == "1|School|13.00 m|Go by Lane. Water cuts Lane first."
}

test "the bulletin sends nobody across a canal by a join" with scenarios {
  plot = Plot { ..ditch_plot(10, "15"), rivers: `River,"LINESTRING (3 5, 3 1, 21 1, 21 11)"` }

  expect bulletin_of(plot, "2027-07-14 06:00,8.00") == "Para,unknown,,School,,,,0,0,1"
}

test "a route starts on the nearest path, though another in that cell lasts longer" with scenarios {
  plot = Plot {
    ground: ["7 15 15 15 15", "7 15 15 15 15", "7 9 15 9 9"],
    villages: "Para,25,12",
    landmarks: "Para,School,45,3,15,yes",
    paths: """
      Road,13,"LINESTRING (15 5, 45 5)"
      Ditch path,10,"LINESTRING (15 9, 35 9)"
      """,
  }

  expect outcome_of(plot).rows[0]
    == "1|School|10.00 m|Go by Ditch path, then Road. Water cuts Ditch path first."
}

// The land is high in the west and the east. Between them it falls toward the river in the south.
fn valley(villages: Str, landmarks: Str, paths: Str) -> Plot {
  heights: List<Text> = ["12.5", "12", "11.5", "11", "10.5"]
  slope = heights.map(height => "15 15 15 {height} {height} {height} {height} 15 15 15")
  Plot {
    ground: slope + ["7 ".repeat(10)],
    rivers: `River,"LINESTRING (1 5, 99 5)"`,
    villages,
    landmarks,
    paths,
  }
}

const day_of_rise = "2027-07-14 06:00,10.00\n2027-07-15 06:00,12.00"

test "a shelter is joined to the end of its path" with scenarios {
  villages = "Para,15,25"
  landmarks = """
    Para,School,83,25,,yes
    Para,Well,35,15,,
    """
  paths = `Lane,,"LINESTRING (15 25, 77 25)"`
  expected = "Para,leave,2027-07-14 18:00,School,Lane,Well,2027-07-14 12:00,1,0,1"
  expect bulletin_of(valley(villages, landmarks, paths), day_of_rise) == expected
}

test "villages and shelters are joined along a path's length" with scenarios {
  villages = """
    Danga,75,32
    Para,15,32
    """
  landmarks = """
    Danga,School,85,33,,yes
    Para,School,85,33,,yes
    """
  paths = """
    Lane,,"LINESTRING (5 27, 55 27)"
    Road,,"LINESTRING (55 27, 95 27)"
    """
  expected = """
    Para,leave,2027-07-14 17:00,School,"Lane, then Road",,,0,0,1
    Danga,open,,School,Road,,,0,0,1
    """
  expect bulletin_of(valley(villages, landmarks, paths), day_of_rise, "--lead 60") == expected
}

test "a join reaches 8 m, and serves nobody else in its cell" with scenarios {
  villages = """
    Para,15,25
    Char,15,25
    Danga,15,25
    """
  landmarks = """
    Para,School,83,25,,yes
    Char,Madrasa,83.1,25,,yes
    Danga,College,81,31,,yes
    """
  paths = `Lane,,"LINESTRING (15 25, 75 25)"`
  expected = """
    Char,unknown,,Madrasa,,,,0,0,1
    Danga,unknown,,College,,,,0,0,1
    Para,leave,2027-07-14 18:00,School,Lane,,,0,0,1
    """
  expect bulletin_of(valley(villages, landmarks, paths), day_of_rise) == expected
}

test "the nearest path is joined, or the first row among equals" with scenarios {
  villages = """
    Danga,15,36
    Char,15,35
    Para,15,34
    """
  landmarks = """
    Danga,School,85,35,,yes
    Char,School,85,35,,yes
    Para,School,85,35,,yes
    """
  paths = """
    Low lane,,"LINESTRING (5 29, 85 29, 85 35)"
    High road,,"LINESTRING (5 41, 85 41, 85 35)"
    """
  expected = """
    Char,leave,2027-07-14 18:00,School,Low lane,,,0,0,1
    Para,leave,2027-07-14 18:00,School,Low lane,,,0,0,1
    Danga,leave,2027-07-15 06:00,School,High road,,,0,0,1
    """
  expect bulletin_of(valley(villages, landmarks, paths), day_of_rise) == expected
}

test "a point that's off the grid, or has a path in its cell, isn't joined" with scenarios {
  villages = """
    Para,15,29
    Char,-3,21
    Danga,15,41
    """
  landmarks = """
    Para,School,85,25,,yes
    Char,School,85,25,,yes
    Danga,School,85,25,,yes
    """
  paths = """
    High road,,"LINESTRING (2 34, 85 34, 85 25)"
    Low lane,,"LINESTRING (2 21, 85 21, 85 25)"
    """
  expected = """
    Char,unknown,,School,,,,0,0,1
    Para,leave,2027-07-14 18:00,School,Low lane,,,0,0,1
    Danga,leave,2027-07-15 00:00,School,High road,,,0,0,1
    """
  expect bulletin_of(valley(villages, landmarks, paths), day_of_rise) == expected
}

test "a join doesn't link one path to another" with scenarios {
  villages = """
    Para,75,25
    Char,83,25
    Danga,87,25
    """
  landmarks = """
    Para,College,92,45,,yes
    Char,College,92,45,,yes
    Danga,College,92,45,,yes
    """
  paths = """
    West road,,"LINESTRING (15 25, 78 25)"
    East road,,"LINESTRING (92 25, 92 45)"
    """
  expected = """
    Para,unknown,,College,,,,0,0,1
    Char,unknown,,College,,,,0,0,1
    Danga,open,,College,East road,,,0,0,1
    """
  expect bulletin_of(valley(villages, landmarks, paths), day_of_rise) == expected
}

test "a join crosses several small cells, to a better shelter" with scenarios {
  villages = "Para,6,10"
  landmarks = """
    Para,Hall,30,10,,yes
    Para,School,37.5,22,,yes
    """
  paths = """
    Lane,,"LINESTRING (6 10, 30 10)"
    High road,,"LINESTRING (6 10, 6 22, 30 22)"
    """
  expected = "Para,open,,School,High road,,,0,0,2"
  plot = Plot {
    ..valley(villages, landmarks, paths),
    cell_size: 4,
    rivers: `River,"LINESTRING (1 2, 39 2)"`,
  }

  expect bulletin_of(plot, day_of_rise) == expected
}

test "a shelter is cut off within the first minute, and a joined one after it" with scenarios {
  villages = """
    Danga,15,35
    Para,15,25
    """
  landmarks = """
    Danga,College,83,35,,yes
    Para,School,75,25,,yes
    """
  paths = """
    Lane,,"LINESTRING (15 25, 77 25)"
    Road,,"LINESTRING (15 35, 77 35)"
    """
  expected = """
    Para,cut off,,School,,,,0,0,1
    Danga,leave,2027-07-14 06:30,College,Road,,,0,0,1
    """
  readings = "2027-07-14 06:00,10.99\n2027-07-14 07:00,12.00"
  expect bulletin_of(valley(villages, landmarks, paths), readings) == expected
}

test "only a shelter that still has no route is warned of, and a join gets no row" with scenarios {
  plot = valley(
    "Para,15,25",
    "Para,School,83,25,,yes\nPara,Madrasa,83.1,25,,yes",
    `Lane,,"LINESTRING (15 25, 75 25)"`,
  )
  results = results_of(plot.files())
  expect results.stderr
    == "river-cards: warning: Para: no path joins the village's cell to the cell of \"Madrasa\"\n"
  expect table_rows(results.cards["Para"]) == [
    "1|School|11.00 m|Go by Lane. Water cuts Lane first.",
    "2|Madrasa|No mapped path|May be cut off at any reading.",
    "1|School|Dry up to 14.00 m|",
    "2|Madrasa|Dry up to 14.00 m|",
    "A|Lane|11.00 m|",
  ]
}

// Runs the command on a survey with many joins, and returns its cards once all that it wrote has
// been checked.
fn checked_joins(seed: u32) -> Text {
  var rng = random.new(seed)
  drawn = scattered_survey(edit rng)
  model = Model(drawn)
  results = run_with_forecast(edit rng, drawn, model)
  check_thresholds(results.thresholds, model)
  for home in drawn.homes {
    check_tables(results.cards[home.name], home, model)
    _ = check_maps(results.cards[home.name], home, model)
  }

  results.cards.values().join("")
}

test "a survey with many joins matches the slow model" (seed: u32) with scenarios {
  _ = checked_joins(seed)
}

test "surveys with many joins lead to everything that a card can say of one" with scenarios {
  var written = ""
  for seed in 0..100 { written.add(checked_joins(u32(seed))) }

  wanted: List<Text> = [
    "covers the ground from the village",
    "covers the ground from the path",
    "height of the ground from the village",
    "height of the ground from the path",
    "Water cuts",
    "No mapped path",
  ]
  expect wanted.filter(words => not written.contains(words)) == []
}

const rise_from_dry = "2027-07-14 06:00,8.00\n2027-07-15 06:00,12.00"

test "a sluice at a bend lets water in" with scenarios {
  plot = Plot {
    ..lowland("Para,45,55", "Para,School,65,55,,yes", `Lane,,"LINESTRING (45 55, 65 55)"`),
    embankments: """
      West,13,"LINESTRING (3 78, 53 28)"
      Sluice,9.5,"LINESTRING (53 28, 57 28)"
      East,13,"LINESTRING (57 28, 107 78)"
      """,
  }

  expect bulletin_of(plot, rise_from_dry) == "Para,no shelter,,,,School,2027-07-14 15:00,1,0,0"
}

test "a sluice beside a spur lets water in" with scenarios {
  plot = Plot {
    ..lowland("Para,5,85", "Para,School,25,85,,yes", `Lane,,"LINESTRING (5 85, 25 85)"`),
    ground: List.filled(10, "9 ".repeat(10)),
    rivers: "River,POINT (85 5)",
    embankments: """
      West,13,"LINESTRING (-15 -1, 41 41)"
      Sluice,9.5,"LINESTRING (41 41, 45 44)"
      East,13,"LINESTRING (45 44, 113 95)"
      Spur,13,"LINESTRING (49 47, 37 63)"
      """,
  }

  expect bulletin_of(plot, rise_from_dry) == "Para,no shelter,,,,School,2027-07-14 15:00,1,0,0"
}

test "the last steps to a shelter count, in the cell where its road stops" with scenarios {
  plot = Plot {
    ground: List.filled(6, "9 9 9 9 9 9 9 9 15 15"),
    rivers: `River,"LINESTRING (75 41, 75 59)"`,
    villages: "Para,15,25\nDanga,15,45",
    landmarks: "Para,School,80.5,25,15,yes\nDanga,College,80.5,45,15,yes",
    paths: """
      Road,13,"LINESTRING (15 25, 73 25)"
      Dyke,13,"LINESTRING (15 45, 73 45)"
      """,
  }

  expected = """
    Danga,unknown,,College,,,,0,0,1
    Para,leave,2027-07-14 12:00,School,Road,,,0,0,1
    """
  expect bulletin_of(plot, rise_from_dry) == expected
}

const lane_and_road = "Danga,37,7\nPara,15,25"
const shared_school = "Danga,School,77,55,15,yes\nPara,School,77,55,15,yes"

test "a route can't skip the low footbridge that's its only link" with scenarios {
  paths = """
    Lane,13,"LINESTRING (15 25, 46 25)"
    Bridge,9.5,"LINESTRING (46 25, 52 25)"
    Road,13,"LINESTRING (32 1, 52 25, 77 55)"
    """
  expected = "Para,cut off,,School,,,,0,0,1\nDanga,open,,School,Road,,,0,0,1"
  expect bulletin_of(lowland(lane_and_road, shared_school, paths), day_of_rise) == expected
}

test "a route can't skip a footbridge of unknown height" with scenarios {
  paths = """
    Lane,13,"LINESTRING (15 25, 46 25)"
    Bridge,unknown,"LINESTRING (46 25, 52 25)"
    South road,13,"LINESTRING (32 1, 52 25)"
    North road,13,"LINESTRING (52 25, 77 55)"
    """
  expected = """
    Para,unknown,,School,,,,0,0,1
    Danga,open,,School,"South road, then North road",,,0,0,1
    """
  expect bulletin_of(lowland(lane_and_road, shared_school, paths), day_of_rise) == expected
}

// Returns the card's first row, which is its best shelter's.
fn shelter_row(plot: Plot) -> Text { outcome_of(plot).rows[0] }

// The lane and the road also share the cell to the west, so the steps aren't counted at the change.
test "low steps beside a junction don't cut a route whose lines share a second cell"
    with scenarios {
  paths = """
    Lane,13,"LINESTRING (15 25, 52 25)"
    Road,13,"LINESTRING (32 1, 52 25, 77 55)"
    Steps,9.5,"LINESTRING (52 25, 57 21)"
    """
  plot = lowland("Para,15,25", "Para,School,77,55,15,yes", paths)
  expect shelter_row(plot) == "1|School|13.00 m|Go by Lane, then Road. Water cuts Lane first."
}

test "a gap beside a short footbridge doesn't let a route avoid it" with scenarios {
  paths = """
    Lane,13,"LINESTRING (15 25, 52 25)"
    Bridge,9.5,"LINESTRING (52 25, 56 25)"
    Road,13,"LINESTRING (56 22, 56 55)"
    """
  plot = lowland("Para,15,25", "Para,School,56,55,15,yes", paths)
  outcome = outcome_of(plot)
  expect outcome.warnings == [gap_warning("Road", "56 22", "Lane")]
  expect outcome.rows[0].starts_with("1|School|9.50 m|")
}

test "of two roads that last as long, the shorter in meters is named" with scenarios {
  round = `Round road,13,"LINESTRING (15 25, 315 25, 315 275)"`
  straight = `Straight road,13,"LINESTRING (15 25, 315 275)"`
  paths = each("{round}\n{straight}", "{straight}\n{round}")
  plot = Plot {
    ..lowland("Para,15,25", "Para,School,315,275,15,yes", paths),
    ground: List.filled(28, "9 ".repeat(32)),
  }

  expect bulletin_of(plot, day_of_rise) == "Para,open,,School,Straight road,,,0,0,1"
}

test "a washed-out piece that's drawn over its road cuts it" with scenarios {
  paths = """
    Road,13,"LINESTRING (15 25, 85 25)"
    Road,9,"LINESTRING (35 25, 65 25)"
    """
  landmarks = "Danga,School,85,25,15,yes\nPara,School,85,25,15,yes"
  expected = """
    Para,leave,2027-07-14 12:00,School,Road,,,0,0,1
    Danga,open,,School,Road,,,0,0,1
    """
  expect bulletin_of(lowland("Danga,75,25\nPara,15,25", landmarks, paths), rise_from_dry)
    == expected
}

test "a bridge that's drawn over its longer, lower lane carries the route" with scenarios {
  lane = "Lane,,\"LINESTRING (15 25, 85 25)\"\n"
  plot = Plot {
    ground: List.filled(6, "11.5 ".repeat(10)),
    rivers: `River,"LINESTRING (55 1, 55 59)"`,
    villages: "Para,15,25",
    landmarks: "Para,School,85,25,15,yes",
    paths: lane.repeat(each(1, 2)) + `Bridge,12.5,"LINESTRING (45 25, 65 25)"`,
  }

  expected = `Para,leave,2027-07-15 00:00,School,"Lane, then Bridge, then Lane",,,0,0,1`
  expect bulletin_of(plot, day_of_rise) == expected
}

test "a short, crooked washout cuts both roads under it, though one changes rows there"
    with scenarios {
  paths = """
    Road,13,"MULTILINESTRING ((15 25, 49.4 25), (49.4 25, 85 25))"
    Bus road,13,"LINESTRING (5 55, 35 25, 65 25, 95 55)"
    Washout,9.5,"LINESTRING (48.5 25.7, 52 24.4)"
    """
  plot = lowland("Para,15,25", "Para,School,85,25,15,yes", paths)
  expect shelter_row(plot) == "1|School|9.50 m|Go by Road. Water cuts Washout first."
}

test "a washed-out lane doesn't cut the road that it leads from" with scenarios {
  paths = """
    Road,13,"LINESTRING (15 25, 85 25)"
    Lane,13,"LINESTRING (17 25, 77 55)"
    Washout,{each("9", "unknown")},"LINESTRING (17 25, 57 45)"
    """
  plot = lowland("Para,15,25", "Para,School,85,25,15,yes", paths)
  expect shelter_row(plot) == "1|School|13.00 m|Go by Road. Water cuts Road first."
}
