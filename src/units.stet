// Heights and gauge readings. Both are written in meters, and kept as whole numbers.

// No ground, river or gauge on Earth is further than this from its datum.
const max_meters = 9000

// Millimeters above the survey's datum.
pub type Height = Int where -1000 * max_meters <= it <= 1000 * max_meters

// Centimeters on the gauge.
pub type Reading = Int where -100 * max_meters <= it <= 100 * max_meters

type Millimeters = Decimal(3)
type Centimeters = Decimal(2)

// Reads the height of something that water covers. Parts of a millimeter round down, so that it
// never floods late.
pub fn parse_height(meters: Str) -> Height? { parse_millimeters(meters, :floor) }

// Reads a river's level. Parts of a millimeter round up, for the same reason.
pub fn parse_level(meters: Str) -> Height? { parse_millimeters(meters, :ceiling) }

fn parse_millimeters(meters: Str, rounding: Round) -> Height? {
  rounded =
    Millimeters.read(meters) else try Millimeters.from_float(try meters.to_float(), rounding)
  Height.of(rounded.units)
}

// Returns none unless it's a whole number of centimeters.
pub fn parse_reading(meters: Str) -> Reading? { Reading.of((try Centimeters.read(meters)).units) }

pub fn in_meters(reading: Reading) -> Text { Centimeters.units(reading).text() }

test "decimals are read exactly" {
  expect parse_height("10.2") == 10_200
  expect parse_level("1.1") == 1100
  expect parse_height("1.5e1") == 15_000
  expect parse_reading("19.50") == 1950
}

test "ground rounds down and water rounds up" {
  expect parse_height("10.199999809265136719") == 10_199
  expect parse_level("10.1991") == 10_200
  expect parse_height("-0.0001") == -1
}

test "what isn't a height or a reading is refused" {
  text = each("", "ten", "nan", "inf", "9000.01", "-9999", "1e30", "1,5")
  expect parse_height(text) is none and parse_level(text) is none and parse_reading(text) is none
  expect parse_reading("9.505") is none
}

test "a reading is read back as it's written" (reading: Reading) {
  expect parse_reading(in_meters(reading)) == reading
}

expect in_meters(-5) == "-0.05"
