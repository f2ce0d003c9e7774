// Draws a random forecast, and works out its bulletin from the slow model, a minute at a time. It
// must share no code with the program.
import random { Rng }
import ./drawn { Drawn, Home, Site, decimal }
import ./model { Model, When, already, unknown }
import ./tables_check { between, rows_under }

// Minutes count from 10:00 on one day, and readings are in centimeters.
pub data Prediction { minutes: List<Int>, readings: List<Int>, lead: Int }

pub fn some_prediction(edit rng: Rng, drawn: Drawn) -> Prediction {
  var minutes: List<Int> = [0]
  for i in 0..rng.below(6) {
    longest = if rng.chance(0.3) { 3 } else { 90 }
    minutes.push(minutes[i] + 1 + rng.below(longest))
  }

  var readings = minutes.map(_ => rng.between(drawn.lowest() - 3, drawn.highest()))
  if rng.chance(0.6) { readings[0] = drawn.lowest() - rng.below(3) }
  Prediction { minutes, readings, lead: rng.below(600) }
}

fn clock(minute: Int) -> Text {
  "2027-07-14 {((600 + minute) / 60).zero_pad(2)}:{((600 + minute) % 60).zero_pad(2)}"
}

pub fn Prediction.file(self) -> Text {
  rows = List.filled_by(@minutes.size, i => "{clock(@minutes[i])},{decimal(@readings[i], 2)}\n")
  "time,reading\n{rows.join("")}"
}

// Returns how far the reading is above `when` at a whole minute, times some positive number.
fn Prediction.excess(self, minute: Int, when: When) -> Int {
  i = @minutes.find_where(each => each >= minute) else panic("it's in the forecast")
  if i == 0 { return @readings[0] - when }
  (@readings[i - 1] - when) * (@minutes[i] - minute)
    + (@readings[i] - when) * (minute - @minutes[i - 1])
}

// Times round down, so a minute stands for everything short of the next.
fn Prediction.minute_of(self, when: When) -> Int? {
  if when == unknown or when == already { return 0 }
  last = @minutes[@minutes.size - 1]
  for minute in 0..=last {
    if @excess(minute, when) >= 0 or (minute < last and @excess(minute + 1, when) > 0) {
      return minute
    }
  }

  none
}

data Advice { status: Text, leave_by: Int? = none, shelter: Text = "", route: Text = "" }

// Routes may tie, so they're taken from the written card, which has its own check.
fn advise(home: Home, card: Str, model: Model, prediction: Prediction) -> Advice {
  var best: (Site, When)? = none
  for site in model.drawn.sites {
    if site.village != home.name or not site.is_shelter { continue }
    if prediction.minute_of(model.fate(site.cell, site.floor).may) is not none { continue }
    when = model.cut_off(home, site) else unknown
    if best is some((_, highest)) and when <= highest { continue }
    best = (site, when)
  }

  (chosen, cut_off) = best else return Advice { status: "no shelter" }
  shelter = chosen.name
  if cut_off == unknown { return Advice { status: "unknown", shelter } }
  note = between(rows_under(card, "Shelters").join("\n"), "|{shelter}|", "\n")
  paths = between(note, "Go by ", ".")
  route = if paths.contains(",") { "\"{paths}\"" } else { "{paths}" }
  minute = prediction.minute_of(cut_off) else return Advice { status: "open", shelter, route }
  if minute == 0 { return Advice { status: "cut off", shelter } }
  Advice { status: "leave", leave_by: minute - prediction.lead, shelter, route }
}

fn place_fields(home: Home, model: Model, prediction: Prediction) -> Text {
  var first = ",", under = 0, unmeasured = 0, dry = 0
  for site in model.sites_of(home) {
    when = model.fate(site.cell, site.floor).may
    if when == unknown {
      unmeasured += 1
    } else if prediction.minute_of(when) is some(minute) {
      if under == 0 { first = "{site.name},{clock(minute)}" }
      under += 1
    } else {
      dry += 1
    }
  }

  "{first},{under},{unmeasured},{dry}"
}

pub const statuses: List<Text> = ["no shelter", "cut off", "unknown", "leave", "open"]

// `cards` has the written card of each of the model's villages.
pub fn expected_rows(cards: [Text], model: Model, prediction: Prediction) -> List<Text> {
  var rows = List<(Advice, Text)>()
  for i, home in model.drawn.homes {
    advice = advise(home, cards[i], model, prediction)
    leave_by = advice.leave_by.map(minute => clock(minute)) else ""
    places = place_fields(home, model, prediction)
    rows.push(
      (advice, "{home.name},{advice.status},{leave_by},{advice.shelter},{advice.route},{places}")
    )
  }

  rows.sort_by(row => row.0.leave_by else 0)
  statuses.flat_map(status => rows.filter(row => row.0.status == status).map(row => row.1))
}
