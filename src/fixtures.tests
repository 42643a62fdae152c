// Helpers that the tests of several modules share.
import time
import ./history { History, Reading }
import ./leveling { Leg, Loop }
import ./markers { Marker, Revision }
import ./units { Height, Millimeters, Name }

// Returns the date that's this many days after 2026-01-01.
pub fn day(number: Int) -> time.Date {
  time.Date { year: 2026, month: 1, day: 1 }.plus_days(number) else panic("that's a date")
}

// Makes the one marker, BM1, which is at height 0 until it's found to have moved by `shift`.
pub fn bm1(shift: Height = 0, on: Int = 0) -> Map<Name, Marker> {
  first = Revision { number: 1, kind: :survey, surveyed: day(0), height: 0 }
  marker = Marker.of([first, Revision { ..first, number: 2, surveyed: day(on), height: shift }])
    else panic("the surveys are consistent")
  Map.of_pairs([(Name("BM1"), marker)])
}

// Makes the history of a pier that had sunk by each amount on each day.
pub fn history_of(sinking: [(Int, Millimeters)]) -> History {
  readings = sinking.map(((on, sunk)) => {
    Reading { date: day(on), loop_id: "L1", marker: "BM1", above_marker: -sunk }
  })

  History.of(readings, bm1())
}

// Makes a loop that reads each point at its height above the marker, and closes exactly.
pub fn closed_loop(id: Name, date: time.Date, marker: Name, points: [(Name?, Height)]) -> Loop {
  var legs = List<Leg>(), reached: Height = 0
  for (to, height) in points {
    legs.push(Leg { to, rise: height - reached, length: 50 })
    reached = height
  }

  legs.push(Leg { to: marker, rise: -reached, length: 50 })
  Loop { id, date, marker, legs }
}

// Makes the loop miss its starting height by `error` more, on its last leg.
pub fn with_miss(take upload: Loop, error: Height) -> Loop {
  upload.legs[upload.legs.size - 1].rise += error
  upload
}
