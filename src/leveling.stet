// Checks that a loop of measured height differences closes, and spreads its error along it.
import json { Json }
import time
import ./units { Height, Millimeters, Name }

pub type Meters = Int where 1 <= it <= 10_000

// One measured difference, from the end of the leg before. A turning point has no name.
pub data Leg { to: Name? = none, rise: Height, length: Meters }

pub Leg is Json {
  rise as "rise_mm"
  length as "length_m"
}

// `loop` is a keyword, so a variable that holds one is called `upload`.
pub data Loop { id: Name, date: time.Date, marker: Name, legs: List<Leg> }
pub Loop is Json

// Whether a leg goes to the point. A loop doesn't measure its own marker.
pub spec fn Loop.visits(self, point: Name) -> Bool {
  opaque
  point != @marker and any leg in @legs { leg.to == point }
}

// The error that's allowed in a loop of 1 km. It grows with the square root of the length.
pub type Tolerance = Millimeters where 0 <= it <= 100

pub type Fault =
  | not_a_loop
  | misclosed(error: Millimeters, allowed: Millimeters)
  | run_misclosed(error: Millimeters, allowed: Millimeters, last_leg: Int)  // counted from 1

pub spec fn error_of(legs: [Leg]) -> Int { legs.sum(leg => leg.rise.units) }

pub spec fn length_of(legs: [Leg]) -> Int { legs.sum(leg => leg.length) }

// This is |error| <= tolerance * sqrt(length / 1 km), squared so that it's exact.
spec fn is_within(legs: [Leg], tolerance: Tolerance) -> Bool {
  error = error_of(legs)
  error * error * 1000 <= tolerance.units * tolerance.units * length_of(legs)
}

// Whether the legs from `first` through `last` start at the marker, and end when they next reach
// it.
spec fn is_run(legs: [Leg], marker: Name, first: Int, last: Int) -> Bool {
  0 <= first <= last < legs.size
    and (first == 0 or legs[first - 1].to == marker)
    and legs[last].to == marker
    and every at in first..last { legs[at].to != marker }
}

spec fn closes_each_run(legs: [Leg], marker: Name, tolerance: Tolerance) -> Bool {
  opaque
  every last in 0..legs.size {
    every first in 0..=last {
      if is_run(legs, marker, first, last) { is_within(legs[first..last + 1], tolerance) }
    }
  }
}

pub spec fn closes(upload: Loop, tolerance: Tolerance) -> Bool {
  upload.legs.size >= 2
    and upload.legs[upload.legs.size - 1].to == upload.marker
    and is_within(upload.legs, tolerance)
    and closes_each_run(upload.legs, upload.marker, tolerance)
}

// Whether `adjusted` takes the leg's share of the error out of it, to within less than a unit.
spec fn takes_its_share(leg: Leg, adjusted: Millimeters, error: Int, length: Int) -> Bool {
  -length < (leg.rise.units - adjusted.units) * length - error * leg.length < length
}

// How many units above the marker the loop is after `count` legs, once the share of the error for
// the distance walked has been taken out. That share is rounded to the nearest unit, and a half up.
pub spec fn height_after(legs: [Leg], count: Int) -> Int {
  opaque
  length = length_of(legs)
  if not (0 <= count <= legs.size and length > 0) { return 0 }
  walked = legs[..count]
  error_of(walked) - (error_of(legs) * length_of(walked) + length / 2).floor_div(length)
}

// Each point is moved by its exact share of the error, to within half a unit.
pub proof fn a_point_takes_only_its_share(legs: [Leg], count: Int) {
  require 0 < count <= legs.size

  spec moved = error_of(legs[..count]) - height_after(legs, count)
  spec length = length_of(legs)
  claim -length <= 2 * (moved * length - error_of(legs) * length_of(legs[..count])) <= length
}

// Returns each leg's adjusted rise, or fails with the reason to reject the loop.
pub fn Loop.adjust(self, tolerance: Tolerance) -> List<Millimeters> {
  claim succeeds == closes(self, tolerance)
  claim if succeeds {
    result.size == @legs.size and result.sum(rise => rise.units) == 0
  }

  claim if succeeds {
    every i, leg in @legs {
      takes_its_share(leg, result[i], error_of(@legs), length_of(@legs))
    }
  }

  // **No error is dumped on one pier.** Each point is moved only by its share, however many legs
  // were rounded on the way to it.
  claim if succeeds {
    every count in 0..=@legs.size {
      result[..count].sum(rise => rise.units) == height_after(@legs, count)
    }
  }

  if @legs.size < 2 or @legs[@legs.size - 1].to != @marker { fail Fault.not_a_loop }
  if miss(@legs, tolerance) is some((error, allowed)) { fail Fault.misclosed(error, allowed) }
  check_runs(@legs, @marker, tolerance)

  spread(@legs, @legs.sum(leg => leg.rise.units), @legs.sum(leg => leg.length))
}

// Fails at the first run that misses. The whole loop's error can't show that, since two runs may
// miss in opposite directions.
fn check_runs(legs: [Leg], marker: Name, tolerance: Tolerance) {
  claim succeeds == closes_each_run(legs, marker, tolerance)

  var start = 0
  for at, leg in legs {
    invariant 0 <= start <= at and (start == 0 or legs[start - 1].to == marker)
    invariant every i in start..at { legs[i].to != marker }
    invariant every last in 0..at {
      every first in 0..=last {
        if is_run(legs, marker, first, last) { is_within(legs[first..last + 1], tolerance) }
      }
    }

    if leg.to != marker { continue }
    if miss(legs[start..at + 1], tolerance) is some((error, allowed)) {
      fail Fault.run_misclosed(error, allowed, last_leg: at + 1)
    }

    start = at + 1
  }
}

// Returns the legs' error and the most that's allowed, if they don't close.
fn miss(legs: [Leg], tolerance: Tolerance) -> (Millimeters, Millimeters)? {
  claim (result is none) == is_within(legs, tolerance)

  error = legs.sum(leg => leg.rise.units)
  allowed = allowed_error(tolerance, legs.sum(leg => leg.length))
  if error.abs() > allowed { (Millimeters.units(error), Millimeters.units(allowed)) } else { none }
}

// Returns the largest error, in units, that a loop of this many meters may have.
fn allowed_error(tolerance: Tolerance, length: Int) -> Int {
  require length >= 0
  claim result >= 0
  claim result * result * 1000 <= tolerance.units * tolerance.units * length
  claim tolerance.units * tolerance.units * length < (result + 1) * (result + 1) * 1000

  (tolerance.units * tolerance.units * length / 1000).isqrt()
}

// What rounding leaves of one leg's share is carried to the next, so no unit is lost. The carry
// starts at a half, which rounds each point's correction to the nearest unit.
fn spread(legs: [Leg], error: Int, length: Int) -> List<Millimeters> {
  proved require error == error_of(legs) and length == length_of(legs) and length > 0
  claim result.size == legs.size and result.sum(rise => rise.units) == 0
  claim every i, leg in legs { takes_its_share(leg, result[i], error, length) }
  claim every count in 0..=legs.size {
    result[..count].sum(rise => rise.units) == height_after(legs, count)
  }

  var rises = List<Millimeters>(), carry = length / 2
  for at, leg in legs {
    invariant rises.size == at and 0 <= carry < length
    invariant (error_of(legs[..at]) - rises.sum(rise => rise.units)) * length + carry
      == error * length_of(legs[..at]) + length / 2
    invariant every i in 0..at { takes_its_share(legs[i], rises[i], error, length) }
    invariant every count in 0..=at {
      rises[..count].sum(rise => rise.units) == height_after(legs, count)
    }

    due = error * leg.length + carry
    rises.push(Millimeters.units(leg.rise.units - due.floor_div(length)))
    carry = due.floor_mod(length)

    spec taken_out = error_of(legs[..at + 1]) - rises.sum(rise => rise.units)
    prove taken_out * length + carry == error * length_of(legs[..at + 1]) + length / 2
    prove taken_out == (error * length_of(legs[..at + 1]) + length / 2).floor_div(length)
    prove rises.sum(rise => rise.units) == height_after(legs, at + 1)
  }

  rises
}
