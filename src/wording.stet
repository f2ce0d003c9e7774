// How a card puts a threshold into words.
import ./gauge { Onset }
import ./outlook { Outlook }
import ./units { Reading, in_meters }

// `lowest` and `highest` are the ends of the gauge table. Nothing is known beyond them.
pub data Gauge { name: Text, lowest: Reading, highest: Reading }

pub fn meters(reading: Reading) -> Text { "{in_meters(reading)} m" }

pub fn Gauge.goes_under(self, onset: Onset) -> Text {
  match onset {
    :unknown => "Height unknown"
    :already => "{meters(@lowest)} or lower"
    :at(reading) => meters(reading)
    :beyond => "Dry up to {meters(@highest)}"
  }
}

pub fn Gauge.cut_off(self, onset: Onset) -> Text {
  match onset {
    :unknown => "Unknown"
    :already | :at(_) => @goes_under(onset)
    :beyond => "Open up to {meters(@highest)}"
  }
}

// Says what gaps in the survey mean for a threshold, or is empty if they make no difference.
pub fn Gauge.doubt(self, outlook: Outlook) -> Text {
  match (outlook.earliest, outlook.latest) {
    (:unknown, :beyond) => "May be under at any reading."
    (:unknown, latest) => "May be under at any reading. Part goes under by {@goes_under(latest)}."
    (earliest, latest) if earliest == latest => ""
    (_, :beyond) => "If water comes through where heights are unknown."
    (_, latest) =>
      "If water comes through where heights are unknown. Otherwise {@goes_under(latest)}."
  }
}

// Paths are lettered A to Z and then AA, so that their labels differ from the landmarks' numbers.
pub fn path_label(index: Size) -> Text {
  letter = "{Char(u8(Int('A') + index % 26))}"
  if index < 26 { letter } else { path_label(index / 26 - 1) + letter }
}

expect [0, 25, 26, 702].map(index => path_label(index)) == ["A", "Z", "AA", "AAA"]

test "a doubtful threshold says why" {
  river = Gauge { name: "", lowest: 800, highest: 1200 }
  expect river.doubt(Outlook { earliest: :at(900), latest: :at(900) }) == ""
  expect river.doubt(Outlook { earliest: :already, latest: :at(950) })
    .ends_with("Otherwise 9.50 m.")
  expect river.doubt(Outlook { earliest: :unknown, latest: :at(950) }).ends_with("under by 9.50 m.")
}
