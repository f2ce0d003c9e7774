// The bulletin, which says what a forecast means for each village.
import ./card { Card }
import ./forecast { Forecast }
import ./plan { Plan, make_plan, plan_is_safe }
import ./survey { Survey }
import ./times { Lead, Time }

pub data Entry { village: Text, plan: Plan, places: Tally }

// What becomes of a village's places. `first` is the first of known height to go under.
data Tally { first: Flooding?, under: Size, unknown: Size, dry: Size }
data Flooding { place: Text, time: Time }

// The most urgent village is first, and ties keep the cards' order.
pub fn make_entries(
  cards: [Card],
  survey: ProofOnly<Survey>,
  forecast: Forecast,
  lead: Lead,
) -> List<Entry> {
  proved require cards.size == survey.villages.size
  proved require every i, card in cards { card.is_true_of(survey.villages[i], survey) }

  // Every village has exactly one entry, and nobody is sent into the water.
  claim is_permutation(
    result.map(entry => entry.village),
    survey.villages.map(village => village.name),
  )
  claim every entry in result {
    any i, village in survey.villages {
      entry.village == village.name
        and entry.plan.is_safe_for(village, survey, forecast, lead)
        and entry.plan.follows_from(cards[i], forecast, lead)
        and entry.places == tally(cards[i], forecast)
    }
  }

  claim every i in 1..result.size { is_as_urgent(result[i - 1].plan, result[i].plan) }

  entries = cards.map(card => Entry {
    village: card.village,
    plan: make_plan(card, forecast, lead),
    places: tally(card, forecast),
  })

  prove every i, entry in entries {
    entry.plan.is_safe_for(survey.villages[i], survey, forecast, lead)
  } by {
    plan_is_safe(entry.plan, cards[i], survey.villages[i], survey, forecast, lead)
  }

  prove entries.map(entry => entry.village) == survey.villages.map(village => village.name)
  entries.sorted_by(entry => (Int(entry.plan.status), entry.plan.leave_by else 0))
}

spec fn is_as_urgent(a: Plan, b: Plan) -> Bool {
  if a.leave_by is some(first) and b.leave_by is some(second) { return first <= second }
  Int(a.status) <= Int(b.status)
}

fn tally(card: Card, forecast: Forecast) -> Tally {
  // A place counts as dry only if its height is known, and its threshold is above every reading.
  claim result.dry == card.places.count(place => {
    place.outlook.earliest is not :unknown and forecast.peak < place.outlook.earliest.rank()
  })

  claim result.under + result.unknown + result.dry == card.places.size

  floodings = card.places.filter_map(place => {
    if place.outlook.earliest is :unknown { return none }
    Flooding { place: place.landmark.name, time: try forecast.time_of(place.outlook.earliest) }
  })

  Tally {
    first: floodings.first(),
    under: floodings.size,
    unknown: card.places.count(place => place.outlook.earliest is :unknown),
    dry: card.places.count(place => forecast.spares(place.outlook.earliest)),
  }
}

const heading = "village,status,leave_by,shelter,route,first_under,first_at,under,unknown,dry\n"

pub fn write(entries: [Entry]) -> Text { heading + entries.map(entry => entry.line()).join("") }

fn Entry.line(self) -> Text {
  fields: List<Text> = [
    @village,
    @plan.status.words,
    @plan.leave_by.map(time => times.write(time)) else "",
    @plan.shelter else "",
    @plan.route.join(", then "),
    @places.first?.place else "",
    @places.first.map(first => times.write(first.time)) else "",
    "{@places.under}",
    "{@places.unknown}",
    "{@places.dry}",
  ]
  "{fields.map(field => quoted(field)).join(",")}\n"
}

// The csv library would also quote a name that starts with a byte-order mark.
fn quoted(field: Str) -> Text {
  if not field.bytes.any(byte => byte is ',' | '"' | '\n' | '\r') { return field }
  "\"{field.replace("\"", "\"\"")}\""
}

test "a field is quoted only for a comma, a quotation mark or a line break" {
  plain = each("", "চর para", "=1; 'a'\t", "\u{feff}Para")
  expect quoted(plain) == plain
  special = each("a,b", "a\nb", "a\rb")
  expect quoted(special) == "\"{special}\""
  expect quoted(`"Old" ghat`) == `"""Old"" ghat"`
}
