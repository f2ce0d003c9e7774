// Lays out the cards as HTML pages that need no other files, to print or to open on a phone.
import markup
import ./card { Card, Shelter }
import ./outlook { Outlook }
import ./wording { Gauge, meters, path_label }

const style: Html = embed "style.html"

fn document(title: Str, body: Html) -> Html {
  """
    <!doctype html>
    <html lang="en">
    <meta charset="utf-8">
    <meta name="viewport" content="width=device-width, initial-scale=1">
    <title>{title}</title>
    {style}{body}
    </html>

    """
}

pub fn card_page(card: Card, gauge: Gauge, maps: Html) -> Html {
  places = List.filled_by(card.places.size, i => {
    threshold_row("{i + 1}", card.places[i].landmark.name, card.places[i].outlook, gauge)
  })

  paths = List.filled_by(card.paths.size, i => {
    threshold_row(path_label(i), card.paths[i].path.name, card.paths[i].outlook, gauge)
  })

  shelters = card.shelters.map(shelter => shelter_row(card, shelter, gauge))
  body: Html = """
    <h1>{card.village}</h1>
    <p>Flood card for the <b>{gauge.name}</b> gauge. Find the forecast reading: whatever is listed
    at or below it goes under. <b>Leave for a shelter before it is cut off.</b></p>
    {section("Shelters", "Cut off at", shelters, "No shelter is listed for this village.")}
    {section("Places, in flooding order", "Goes under at", places, "No places are listed.")}
    {section("Paths, by their first part to flood", "Goes under at", paths, "No paths are mapped here.")}
    <footer>A way to a shelter may use only part of a path, so it can stay open after another part
    floods. This card says nothing about readings above {meters(gauge.highest)}. Heavy rain, waves or
    a broken embankment can bring water sooner.</footer>
    {maps}
    """
  document("{card.village}: flood card", body)
}

fn section(title: Str, reading_heading: Str, rows: [Html], if_empty: Str) -> Html {
  if rows.is_empty() { return "<h2>{title}</h2>\n<p>{if_empty}</p>" }
  """
    <h2>{title}</h2>
    <table>
    <thead><tr><th>Map</th><th>Name</th><th>{reading_heading}</th><th>Notes</th></tr></thead>
    {Html.join(rows)}</table>
    """
}

fn row(label: Str, name: Str, reading: Str, note: Str, is_unknown: Bool) -> Html {
  class = if is_unknown { "unknown" } else { "known" }
  cells: Html =
    "<td class='name'>{name}</td><td class='reading'>{reading}</td><td class='note'>{note}</td>"
  "<tr class='{class}'><td class='label'>{label}</td>{cells}</tr>\n"
}

fn threshold_row(label: Str, name: Str, outlook: Outlook, gauge: Gauge) -> Html {
  row(
    label,
    name,
    gauge.goes_under(outlook.earliest),
    gauge.doubt(outlook),
    outlook.earliest is :unknown,
  )
}

fn shelter_row(card: Card, shelter: Shelter, gauge: Gauge) -> Html {
  label = "{shelter.place + 1}"
  name = card.places[shelter.place].landmark.name
  route = shelter.route
    else return row(label, name, "No mapped path", "May be cut off at any reading.", true)
  cause = match (route.cut_off, route.weakest) {
    (:beyond, _) => ""
    (:unknown, :path(path)) => " The height of {path} is unknown, so it may be cut at any reading."
    (:unknown, :shelter) => " The shelter's height is unknown, so it may be under at any reading."
    (:unknown, :village_join) => " The height of the ground from the village to the path is unknown, so it may be under at any reading."
    (:unknown, :shelter_join) => " The height of the ground from the path to the shelter is unknown, so it may be under at any reading."
    (_, :path(path)) => " Water cuts {path} first."
    (_, :shelter) => " The shelter itself goes under then."
    (_, :village_join) => " Water covers the ground from the village to the path first."
    (_, :shelter_join) => " Water covers the ground from the path to the shelter first."
  }

  way = "Go by {route.paths.join(", then ")}.{cause}"
  row(label, name, gauge.cut_off(route.cut_off), way, route.cut_off is :unknown)
}

// `links` has each village's name and the name of its card's file.
pub fn index_page(links: [(Text, Text)], gauge: Gauge) -> Html {
  title = "Flood cards for the {gauge.name} gauge"
  var items = List<Html>()
  for (village, file) in links { items.push("<li><a href='./{file}'>{village}</a></li>\n") }
  document(title, "<h1>{title}</h1>\n<ul>\n{items}</ul>")
}
