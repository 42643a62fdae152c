// Checks that a loop of measured height differences closes, and spreads its error along it.
import json { Json }
import time
import ./units { Height, Millimeters, Name }

pub type Meters = Int where 1 <= it <= 10_000

// One measured difference, from the end of the leg before. A turning point has no name.
pub data Leg { to: Name? = none, rise: Height, length: Meters }

pub Leg is Json {
  rise as "rise_mm"
  length as "length_m"
}

pub data Loop { id: Name, date: time.Date, marker: Name, legs: List<Leg> }
pub Loop is Json

// The error that's allowed in a loop of 1 km. It grows with the square root of the length.
pub type Tolerance = Millimeters where 0 <= it <= 100

pub type Fault = not_a_loop | misclosed(error: Millimeters, allowed: Millimeters)

pub spec fn error_of(legs: [Leg]) -> Int { legs.sum(leg => leg.rise.units) }

pub spec fn length_of(legs: [Leg]) -> Int { legs.sum(leg => leg.length) }

// This is |error| <= tolerance * sqrt(length / 1 km), squared so that it's exact.
pub spec fn closes(survey: Loop, tolerance: Tolerance) -> Bool {
  error = error_of(survey.legs)
  survey.legs.size >= 2
    and survey.legs[survey.legs.size - 1].to == survey.marker
    and error * error * 1000 <= tolerance.units * tolerance.units * length_of(survey.legs)
}

// Whether `adjusted` takes the leg's share of the error out of it, to within less than a unit.
spec fn takes_its_share(leg: Leg, adjusted: Millimeters, error: Int, length: Int) -> Bool {
  -length < (leg.rise.units - adjusted.units) * length - error * leg.length < length
}

// Returns each leg's adjusted rise, or fails with the reason to reject the loop.
pub fn Loop.adjust(self, tolerance: Tolerance) -> List<Millimeters> {
  claim succeeds == closes(self, tolerance)
  claim if succeeds {
    result.size == @legs.size and result.sum(rise => rise.units) == 0
  }

  claim if succeeds {
    every i, leg in @legs {
      takes_its_share(leg, result[i], error_of(@legs), length_of(@legs))
    }
  }

  if @legs.size < 2 or @legs[@legs.size - 1].to != @marker { fail Fault.not_a_loop }

  error = @legs.sum(leg => leg.rise.units)
  length = @legs.sum(leg => leg.length)
  allowed = allowed_error(tolerance, length)
  if error.abs() > allowed {
    fail Fault.misclosed(error: Millimeters.units(error), allowed: Millimeters.units(allowed))
  }

  spread(@legs, error, length)
}

// Returns the largest error, in units, that a loop of this many meters may have.
fn allowed_error(tolerance: Tolerance, length: Int) -> Int {
  require length >= 0
  claim result >= 0
  claim result * result * 1000 <= tolerance.units * tolerance.units * length
  claim tolerance.units * tolerance.units * length < (result + 1) * (result + 1) * 1000

  (tolerance.units * tolerance.units * length / 1000).isqrt()
}

// What rounding leaves of one leg's share is carried to the next, so no unit is lost. The carry
// starts at a half, which rounds each point's correction to the nearest unit.
fn spread(legs: [Leg], error: Int, length: Int) -> List<Millimeters> {
  proved require error == error_of(legs) and length == length_of(legs) and length > 0
  claim result.size == legs.size and result.sum(rise => rise.units) == 0
  claim every i, leg in legs { takes_its_share(leg, result[i], error, length) }

  var rises = List<Millimeters>(), carry = length / 2
  for at, leg in legs {
    invariant rises.size == at and 0 <= carry < length
    invariant (error_of(legs[..at]) - rises.sum(rise => rise.units)) * length + carry
      == error * length_of(legs[..at]) + length / 2
    invariant every i in 0..at { takes_its_share(legs[i], rises[i], error, length) }

    due = error * leg.length + carry
    rises.push(Millimeters.units(leg.rise.units - due.floor_div(length)))
    carry = due.floor_mod(length)
  }

  rises
}
