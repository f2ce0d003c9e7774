// Times, which are written as 2027-07-14 06:00 and kept as whole minutes. They have no zone.
import time { Date, TimeOfDay }

const minutes_per_day = 24 * 60

// Minutes since 1900 began, up to the end of the last year that has four digits.
pub type Time = Int where 0 <= it < 2_958_464 * minutes_per_day

// The minutes that people need to get to a shelter.
pub type Lead = Int where 0 <= it <= minutes_per_day

const first_day = Date { year: 1900, month: 1, day: 1 }

pub fn parse(text: Str) -> Time? {
  (day, some(clock)) = text.cut(' ') else return none
  if clock.size != "06:00".size { return none }
  days = time.days_between(first_day, try Date.parse(day))
  TimeOfDay { hour, minute, .. } = try TimeOfDay.parse(clock)
  Time.of(days * minutes_per_day + hour * 60 + minute)
}

// `minutes` is a Time, or one less a lead, which may be on the last day of 1899.
pub fn write(minutes: Int) -> Text {
  day = Date.from_day_number(first_day.day_number() + minutes.floor_div(minutes_per_day))
  since_midnight = minutes.floor_mod(minutes_per_day)
  "{day} {(since_midnight / 60).zero_pad(2)}:{(since_midnight % 60).zero_pad(2)}"
}

test "a time is read back as it's written" (minutes: Time) {
  expect parse(write(minutes)) == minutes
}

test "times run from 1900 to 9999, with leap days" {
  expect parse("1900-01-01 00:00") == 0
  expect parse("1900-03-01 01:05") == (31 + 28) * 1440 + 65
  text = each("2000-02-29 00:00", "2028-02-29 23:59", "9999-12-31 23:59")
  expect parse(text).map(minutes => write(minutes)) == text
}

test "what isn't a real time, written in full, is refused" {
  text = each(
    "",
    "2027-07-14",
    "2027-07-14T06:00",
    "2027-07-14  6:00",
    "2027-07-14 6:00",
    "2027-7-14 06:00",
    "2027-07-14 06:00:00",
    "2027-07-14 06:00Z",
    "2027-07-14 24:00",
    "2027-07-14 06:60",
    "2027-07-14 +6:00",
    "2027-02-29 06:00",
    "1900-02-29 06:00",
    "2027-13-01 06:00",
    "1899-12-31 23:59",
    "10000-01-01 00:00",
  )
  expect parse(text) is none
}

expect write(-1) == "1899-12-31 23:59" and write(-1440) == "1899-12-31 00:00"
