// What it means for a plan to be right and safe, as claims state it. None of this runs.
part of plan

// Whether the shelter's own threshold is above every reading.
spec fn stays_dry(shelter: Shelter, card: Card, forecast: Forecast) -> Bool {
  shelter.place < card.places.size and every row in forecast.rows {
    row.reading < card.places[shelter.place].outlook.earliest.rank()
  }
}

spec fn reach_of(shelter: Shelter) -> Int {
  if shelter.route is some(route) { route.cut_off.rank() } else { Onset.unknown.rank() }
}

// Of those that stay dry, it has the highest cut-off, and is the survey's first among equals.
spec fn is_best(chosen: Shelter, card: Card, forecast: Forecast) -> Bool {
  stays_dry(chosen, card, forecast) and every other in card.shelters {
    if stays_dry(other, card, forecast) {
      reach_of(other) < reach_of(chosen)
        or (reach_of(other) == reach_of(chosen)
          and card.places[chosen.place].landmark.row <= card.places[other.place].landmark.row)
    }
  }
}

// Whether the status, the route and the time to leave are the right ones for this shelter.
spec fn Plan.suits(self, shelter: Shelter, forecast: Forecast, lead: Lead) -> Bool {
  route = shelter.route else return @status is :unknown
  match @status {
    :no_shelter => false
    :unknown => route.cut_off is :unknown
    :cut_off =>
      route.cut_off is not :unknown and forecast.first_reaches(route.cut_off, forecast.rows[0].time)
    :leave => @route == route.paths
      and @leave_by is some(time)
      and time + lead > forecast.rows[0].time
      and forecast.first_reaches(route.cut_off, time + lead)
    :open => @route == route.paths
      and every row in forecast.rows { row.reading < route.cut_off.rank() }
  }
}

pub spec fn Plan.follows_from(self, card: Card, forecast: Forecast, lead: Lead) -> Bool {
  if @status is not :leave and @leave_by is not none { return false }
  if @status is not :leave | :open and not @route.is_empty() { return false }
  if @status is :no_shelter {
    return @shelter is none
      and every shelter in card.shelters { not stays_dry(shelter, card, forecast) }
  }

  any chosen in card.shelters {
    is_best(chosen, card, forecast)
      and @shelter == card.places[chosen.place].landmark.name
      and @suits(chosen, forecast, lead)
  }
}

// The rest is about the survey and the water, and makes no use of a card or its thresholds.

spec fn is_dry_throughout(shelter: Landmark, survey: Survey, forecast: Forecast) -> Bool {
  every at: Instant, reading: Reading {
    if forecast.reaches(at, reading) {
      survey.terrain.is_dry(survey.frame.cell_at(shelter.point), shelter.elevation, reading)
    }
  }
}

// Whether people who follow the plan may still be on their way at that moment.
spec fn Plan.allows_travel(self, at: Instant, lead: Lead) -> Bool {
  if @leave_by is some(time) { at.is_before(time + lead) } else { true }
}

spec fn Plan.has_dry_way(
  self,
  village: Village,
  shelter: Landmark,
  survey: Survey,
  forecast: Forecast,
  lead: Lead,
) -> Bool {
  any trip: Trip {
    is_trip(survey, trip.stops, village, shelter)
      and @route == names_of(survey, trip.stops)
      and every at: Instant, reading: Reading {
        if forecast.reaches(at, reading) and @allows_travel(at, lead) {
          is_dry_trip(survey, trip.stops, reading)
            and is_dry_off_path(survey, village, shelter, reading)
        }
      }
  }
}

// Whoever follows the plan meets no water, at the shelter or on the way.
pub spec fn Plan.is_safe_for(
  self,
  village: Village,
  survey: Survey,
  forecast: Forecast,
  lead: Lead,
) -> Bool {
  name = @shelter else return @status is :no_shelter
  any shelter in village.landmarks {
    shelter.is_shelter()
      and shelter.name == name
      and is_dry_throughout(shelter, survey, forecast)
      and if @status is :leave | :open { @has_dry_way(village, shelter, survey, forecast, lead) }
  }
}
