// Helpers that the tests of several modules share.
import time
import ./history { History, Reading }
import ./markers { Marker, Revision }
import ./units { Millimeters, Name }

// Returns the date that's this many days after 2026-01-01.
pub fn day(number: Int) -> time.Date {
  time.Date { year: 2026, month: 1, day: 1 }.plus_days(number) else panic("that's a date")
}

// Makes the history of a pier that had sunk by each amount on each day.
pub fn history_of(sinking: [(Int, Millimeters)]) -> History {
  marker = Marker.of([Revision { number: 1, kind: :survey, surveyed: day(0), height: 0 }])
    else panic("one survey is consistent")
  readings = sinking.map(((on, sunk)) => {
    Reading { date: day(on), loop_id: "L1", marker: "BM1", above_marker: -sunk }
  })

  History.of(readings, Map.of_pairs([(Name("BM1"), marker)]))
}
