// Reads the tables of a written card, and compares them with the slow model.
import ./drawn { Home, Site, decimal }
import ./model { Access, Fate, Model, Piece, Ways, When, already, last_way, not_reached, unknown }

pub fn between(text: Str, start: Str, end: Str) -> Str {
  rest = text.cut_text(start).1 else panic("there's no {start} in {text}")
  rest.cut_text(end).0
}

// Returns the rows of a card's tables, with | between their cells.
pub fn table_rows(html: Str) -> List<Text> {
  html.lines().filter(line => line.starts_with("<tr")).map(line => {
    line.split_text("<td").list()[1..].map(cell => (cell.cut('>').1 else "").cut('<').0).join("|")
  })
}

pub fn rows_under(card: Str, heading: Str) -> List<Text> {
  table_rows(between(card, "<h2>{heading}", "<h2>"))
}

// Returns the names of the paths that a card lists, in order.
pub fn listed_paths(card: Str) -> List<Text> {
  rows_under(card, "Paths").map(row => between(row, "|", "|"))
}

pub fn letter(index: Int) -> Str { "ABCDE"[index..index + 1] }

fn Model.goes_under(self, when: When) -> Text {
  if when == unknown { return "Height unknown" }
  if when == already { return "{decimal(@drawn.lowest(), 2)} m or lower" }
  if when == not_reached { return "Dry up to {decimal(@drawn.highest(), 2)} m" }
  "{decimal(when, 2)} m"
}

fn Model.note(self, fate: Fate) -> Text {
  if fate.may == fate.sure { return "" }
  (doubt, sure) = if fate.may == unknown {
    ("May be under at any reading.", "Part goes under by")
  } else {
    ("If water comes through where heights are unknown.", "Otherwise")
  }

  if fate.sure == not_reached { doubt } else { "{doubt} {sure} {@goes_under(fate.sure)}." }
}

fn Model.row(self, label: Str, name: Str, fate: Fate) -> Text {
  "{label}|{name}|{@goes_under(fate.may)}|{@note(fate)}"
}

pub fn check_tables(card: Str, home: Home, model: Model) {
  expect between(card, "<h1>", "</h1>") == home.name
  expect card.contains("nothing about readings above {decimal(model.drawn.highest(), 2)} m.")

  sites = model.sites_of(home)
  expect rows_under(card, "Places") == List.filled_by(sites.size, i => {
    model.row("{i + 1}", sites[i].name, model.fate(sites[i].cell, sites[i].floor))
  })

  listed = listed_paths(card)
  paths = Set.of(model.drawn.lanes.map(lane => lane.path))
    .keys()
    .filter(path => listed.has(path))
    .sorted_by(path => model.path_fate(path).may)
  expect rows_under(card, "Paths")
    == List.filled_by(paths.size, i => model.row(letter(i), paths[i], model.path_fate(paths[i])))

  var shelters = List<Site>()
  for row in rows_under(card, "Shelters") {
    [label, name, reading, note] = row.split('|').list() else panic("a row has four cells")
    shelter = sites[(label.to_int() else panic("it's a number")) - 1]
    expect name == shelter.name
    check_shelter(reading, note, home, shelter, model)
    shelters.push(shelter)
  }

  expect shelters.map(site => site.name).sorted()
    == sites.filter(site => site.is_shelter).map(site => site.name).sorted()
  expect shelters.map(site => -(model.cut_off(home, site) else unknown)).is_sorted()

  // Whatever is unknown is highlighted, and nothing else is.
  for line in card.lines().filter(each => each.starts_with("<tr")) {
    expect line.starts_with("<tr class='unknown'>") == line.contains("at any reading")
  }
}

// Routes may tie, so this checks that the card's route is as good as any, and not which it is.
fn check_shelter(reading: Str, note: Str, home: Home, shelter: Site, model: Model) {
  cut_off = model.cut_off(home, shelter) else {
    expect (reading, note) == ("No mapped path", "May be cut off at any reading.")
    return
  }

  expect reading
    == if cut_off == unknown { "Unknown" } else { model.goes_under(cut_off).replace("Dry", "Open") }

  (pieces, paths) = (model.pieces, between(note, "Go by ", ".").split_text(", then ").list())
  (start, door) = (model.access(home.cell, home.point), model.access(shelter.cell, shelter.point))
  (way, met) = check_way(paths, pieces, start, door)
  causes: List<Text> = if cut_off == way {
    met.filter(piece => piece.fate.may == cut_off).map(piece => path_cause(piece.path, cut_off))
  } else if cut_off == model.fate(shelter.cell, shelter.floor).may {
    [own_cause(cut_off)]
  } else if cut_off == start.ground {
    [ground_cause("from the village to the path", cut_off)]
  } else {
    [ground_cause("from the path to the shelter", cut_off)]
  }

  expect causes.has(note.cut('.').1 else "")

  // If every way has a gap, this is the one to take should the gaps turn out to be dry.
  if way == unknown {
    dry = Fate { may: not_reached, sure: not_reached }
    hoped = pieces.map(piece => if piece.fate.may == unknown {
      Piece { ..piece, fate: dry }
    } else {
      piece
    })

    _ = check_way(paths, hoped, start, door)
  }
}

// Someone who takes the paths in turn gets there, on pieces that last as long as any way. Returns
// how long that is, and the pieces that they may meet.
fn check_way(paths: [Str], pieces: [Piece], start: Access, door: Access) -> (When, List<Piece>) {
  way = last_way(pieces, start, door) else panic("there's a cut-off")
  ways = Ways(pieces, way)
  var starts = ways.ends(start), walked = List<Int>(), met = List<Piece>()
  for path in paths {
    walked = ways.walk(starts, path).keys()
    starts = walked.flat_map(id => ways.next_to(id))
    cells = Set.of(walked.map(id => pieces[id].post.cell))
    met.append(walked.flat_map(id => pieces[id].post.above + [id]).map(id => pieces[id]))
    met.append(pieces.filter(piece => piece.is_short and cells.has(piece.post.cell)))
  }

  expect ways.ends(door).any(id => walked.has(id))
  (way, met)
}

fn path_cause(path: Str, cut_off: When) -> Text {
  if cut_off == not_reached { return "" }
  if cut_off != unknown { return " Water cuts {path} first." }
  " The height of {path} is unknown, so it may be cut at any reading."
}

fn ground_cause(stretch: Str, cut_off: When) -> Text {
  if cut_off != unknown { return " Water covers the ground {stretch} first." }
  " The height of the ground {stretch} is unknown, so it may be under at any reading."
}

fn own_cause(cut_off: When) -> Text {
  if cut_off != unknown { return " The shelter itself goes under then." }
  " The shelter&#39;s height is unknown, so it may be under at any reading."
}
