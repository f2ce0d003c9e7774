// The bulletin, which says what a forecast means for each village.
import ./card { Card }
import ./hydrograph { Hydrograph }
import ./plan { Plan, make_plan }
import ./times { Lead, Time }

pub data Entry { village: Text, plan: Plan, places: Tally }

// What becomes of a village's places. `first` is the first of known height to go under.
data Tally { first: Flooding?, under: Size, unknown: Size, dry: Size }
data Flooding { place: Text, time: Time }

// The most urgent village is first, and ties keep the cards' order.
pub fn make_entries(cards: [Card], river: Hydrograph, lead: Lead) -> List<Entry> {
  entries = cards.map(card => Entry {
    village: card.village,
    plan: make_plan(card, river, lead),
    places: tally(card, river),
  })

  entries.sorted_by(entry => (Int(entry.plan.status), entry.plan.leave_by else 0))
}

fn tally(card: Card, river: Hydrograph) -> Tally {
  floodings = card.places.filter_map(place => {
    if place.outlook.earliest is :unknown { return none }
    Flooding { place: place.landmark.name, time: try river.time_of(place.outlook.earliest) }
  })

  Tally {
    first: floodings.first(),
    under: floodings.size,
    unknown: card.places.count(place => place.outlook.earliest is :unknown),
    dry: card.places.count(place => river.spares(place.outlook.earliest)),
  }
}

const heading = "village,status,leave_by,shelter,route,first_under,first_at,under,unknown,dry\n"

pub fn write(entries: [Entry]) -> Text { heading + entries.map(entry => entry.line()).join("") }

fn Entry.line(self) -> Text {
  fields: List<Text> = [
    @village,
    @plan.status.words,
    @plan.leave_by.map(time => times.write(time)) else "",
    @plan.shelter else "",
    @plan.route.join(", then "),
    @places.first?.place else "",
    @places.first.map(first => times.write(first.time)) else "",
    "{@places.under}",
    "{@places.unknown}",
    "{@places.dry}",
  ]
  "{fields.map(field => quoted(field)).join(",")}\n"
}

// The csv library would also quote a name that starts with a byte-order mark.
fn quoted(field: Str) -> Text {
  if not field.bytes.any(byte => byte is ',' | '"' | '\n' | '\r') { return field }
  "\"{field.replace("\"", "\"\"")}\""
}

test "a field is quoted only for a comma, a quotation mark or a line break" {
  plain = each("", "চর para", "=1; 'a'\t", "\u{feff}Para")
  expect quoted(plain) == plain
  special = each("a,b", "a\nb", "a\rb")
  expect quoted(special) == "\"{special}\""
  expect quoted(`"Old" ghat`) == `"""Old"" ghat"`
}
