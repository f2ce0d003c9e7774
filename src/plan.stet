// Decides where a village's people should go during a forecast, and by when.
part plan_rules, proofs/plan

import ./card {
  Card, Shelter, Trip, is_dry_off_path, is_dry_trip, is_route_to, is_trip, names_of,
  place_is_landmark,
}
import ./gauge { Onset }
import ./forecast { Forecast, Instant }
import ./places { Landmark, Village }
import ./survey { Survey }
import ./times { Lead }
import ./units { Reading }

// These are in the bulletin's order.
pub table Status | words: Str {
  no_shelter     | "no shelter"
  cut_off        | "cut off"
  unknown        | "unknown"
  leave          | "leave"
  open           | "open"
}

// `leave_by` is a Time less the lead, so it may be before 1900.
pub data Plan {
  status: Status,
  shelter: Text? = none,
  route: List<Text> = [],
  leave_by: Int? = none,
}

pub fn make_plan(card: Card, forecast: Forecast, lead: Lead) -> Plan {
  claim result.follows_from(card, forecast, lead)

  chosen = choose_shelter(card, forecast) else return Plan { status: :no_shelter }
  shelter = card.places[chosen.place].landmark.name
  route = chosen.route else return Plan { status: :unknown, shelter }
  if route.cut_off is :unknown { return Plan { status: :unknown, shelter } }

  match forecast.time_of(route.cut_off) {
    none => Plan { status: :open, shelter, route: route.paths }
    some(time) if time == forecast.start() => Plan { status: :cut_off, shelter }
    some(time) => Plan { status: :leave, shelter, route: route.paths, leave_by: time - lead }
  }
}

// The card's order is no guide here. Its first shelter may go under, and it breaks ties
// differently.
fn choose_shelter(card: Card, forecast: Forecast) -> Shelter? {
  claim (result is none)
    == every shelter in card.shelters { not stays_dry(shelter, card, forecast) }
  claim if result is some(chosen) {
    card.shelters.has(chosen) and is_best(chosen, card, forecast)
  }

  card.shelters
    .filter(shelter => forecast.spares(card.places[shelter.place].outlook.earliest))
    .max_by(shelter => (cut_off_of(shelter).rank(), -card.places[shelter.place].landmark.row))
}

fn cut_off_of(shelter: Shelter) -> Onset { shelter.route?.cut_off else :unknown }
