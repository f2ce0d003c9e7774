// Why a plan that follows from a true card is safe.
part of plan

proof fn shelter_is_dry(
  chosen: Shelter,
  card: Card,
  village: Village,
  survey: Survey,
  forecast: Forecast,
) {
  require card.is_true_of(village, survey) and stays_dry(chosen, card, forecast)
  claim is_dry_throughout(card.places[chosen.place].landmark, survey, forecast)
}

proof fn way_is_dry(
  plan: Plan,
  chosen: Shelter,
  landmark: Landmark,
  village: Village,
  survey: Survey,
  forecast: Forecast,
  lead: Lead,
) {
  require is_route_to(chosen.route, landmark, village, survey)
  require plan.suits(chosen, forecast, lead) and plan.status is :leave | :open
  claim plan.has_dry_way(village, landmark, survey, forecast, lead)

  prove every at: Instant, reading: Reading {
    if forecast.reaches(at, reading) and plan.allows_travel(at, lead) { reading < reach_of(chosen) }
  }
}

pub proof fn plan_is_safe(
  plan: Plan,
  card: Card,
  village: Village,
  survey: Survey,
  forecast: Forecast,
  lead: Lead,
) {
  require card.is_true_of(village, survey) and plan.follows_from(card, forecast, lead)
  claim plan.is_safe_for(village, survey, forecast, lead)

  prove every chosen in card.shelters {
    if stays_dry(chosen, card, forecast)
        and plan.shelter == card.places[chosen.place].landmark.name
        and plan.suits(chosen, forecast, lead) {
      plan.is_safe_for(village, survey, forecast, lead)
    }
  } by {
    place_is_landmark(card, village, survey, chosen.place)

    // A safe plan has two halves: the shelter, and the way to it.
    shelter_is_dry(chosen, card, village, survey, forecast)
    if plan.status is :leave | :open {
      way_is_dry(plan, chosen, card.places[chosen.place].landmark, village, survey, forecast, lead)
    }
  }
}
