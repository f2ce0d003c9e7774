// When something goes under, given that parts of the survey may be unknown.
import ./gauge { Onset, earlier }
import ./units { Reading }

pub data Outlook {
  earliest: Onset,  // if water runs freely wherever a height is unknown
  latest: Onset,    // if it's stopped there
} where earliest.rank() <= latest.rank()

pub const unknown_height = Outlook { earliest: :unknown, latest: :beyond }
pub const always_dry = Outlook { earliest: :beyond, latest: :beyond }
pub const always_wet = Outlook { earliest: :already, latest: :already }

pub type State = dry | maybe_wet | unknown | wet

pub fn Outlook.state_at(self, reading: Reading) -> State {
  claim (result is :dry) == (@earliest is not :unknown and reading < @earliest.rank())
  claim (result is :wet) == (@latest.rank() <= reading)

  if @latest.rank() <= reading { return :wet }
  if @earliest is :unknown { return :unknown }
  if @earliest.rank() <= reading { :maybe_wet } else { :dry }
}

pub proof fn wet_stays_wet(outlook: Outlook, low: Reading, high: Reading) {
  require low <= high

  claim if outlook.state_at(low) is :wet { outlook.state_at(high) is :wet }
  claim if outlook.state_at(low) is not :dry { outlook.state_at(high) is not :dry }
}

// The outlook of a whole that's under as soon as any of its parts is, such as a path.
pub fn worst(parts: [Outlook]) -> Outlook {
  claim every part in parts {
    result.earliest.rank() <= part.earliest.rank() and result.latest.rank() <= part.latest.rank()
  }

  claim result.earliest is :beyond or any part in parts { part.earliest == result.earliest }
  claim result.latest is :beyond or any part in parts { part.latest == result.latest }
  claim if parts.any(part => part.earliest is :unknown) { result.earliest is :unknown }

  var whole = always_dry
  for part in parts {
    whole = Outlook {
      earliest: earlier(whole.earliest, part.earliest),
      latest: earlier(whole.latest, part.latest),
    }
  }

  whole
}

test "ground behind a gap in the survey may be wet before it's sure to be" {
  outlook = Outlook { earliest: :at(900), latest: :at(950) }
  expect outlook.state_at(899) == :dry
  expect outlook.state_at(each(900, 949)) == :maybe_wet
  expect outlook.state_at(950) == :wet
}

test "a path with one unknown part is unknown until another part is under" {
  path = worst([always_dry, unknown_height, Outlook { earliest: :at(900), latest: :at(900) }])
  expect path.state_at(899) == :unknown and path.state_at(900) == :wet
}
