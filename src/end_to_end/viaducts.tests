// The viaducts that tests of several subjects start from.
import json
import time { Date }
import server/scenarios { Peers }
import ../fixtures { closed_loop, day }
import ../leveling { Leg, Loop }
import ../screening { Pier }
import ../units { Height, Millimeters, Name }
import ./fake_servers { Servers, publish }

with Peers = Servers {}

pub fn in_2026(month: Int, on: Int) -> Date { Date { year: 2026, month, day: on } }

// Starts another viaduct, with piers P1 and up that all have these loads, and no loops. BM1 is the
// only marker, and was surveyed once.
pub fn serve_piers(count: Size, loads: [Date], bm1_surveyed: Date = day(0)) {
  Peers.piers = List.filled_by(count, at => Pier { id: "P{at + 1}", loads })
  Peers.loops = []
  Peers.revisions = Map()
  publish("BM1", bm1_surveyed, 10_000)
}

// ## The usual viaduct

// Makes a loop from BM1 to P1, to P2 and back, in which P2 has sunk by `sunk`.
pub fn usual_loop(on: Int, sunk: Int) -> Loop {
  p2_sunk = Millimeters.units(sunk * 100)
  legs: List<Leg> = [
    Leg { to: "P1", rise: 800, length: 100 },
    Leg { to: "P2", rise: 50 - p2_sunk, length: 50 },
    Leg { to: "BM1", rise: p2_sunk - 850, length: 100 },
  ]
  Loop { id: "L{on}", date: day(on), marker: "BM1", legs }
}

pub const usual_piers: List<Pier> = [
  Pier { id: "P1", loads: [day(200)] },
  Pier { id: "P2", loads: [day(200)] },
]

// P1 holds still, and P2 sinks by 1 mm every 30 days. The last loop is on 2027-02-25.
pub const usual_loops: List<Loop> = List.filled_by(8, month => usual_loop(210 + 30 * month, month))

pub const usual_report = """
  1 of 2 piers stable on 2027-03-01. Loops: 8 accepted, 0 rejected.
  Figures are in mm, and sinking is positive.

  Pier  Verdict  Last load   Surveys  Last survey  Sunk  Range  Per 30d  Vs prev  Vs next
  P1    stable   2026-07-20        8  2027-02-25   0.00   0.00     0.00        -    -7.00
  P2    moving   2026-07-20        8  2027-02-25   7.00   3.00     1.00     7.00        -

  """

// ## A viaduct that's surveyed monthly

// The date that it's usually reported on.
pub const july_20 = "2026-07-20"

pub fn monthly_loop(id: Name, month: Int, marker: Name) -> Loop {
  closed_loop(id, in_2026(month, 1), marker, [("P1", 500), ("P2", 600)])
}

// Makes a loop in July that reads only P1.
pub fn july_loop(id: Name, on: Int, height: Height) -> Loop {
  closed_loop(id, in_2026(7, on), "BM1", [("P1", height)])
}

pub fn unreadable_l8() -> Text {
  json.encode(july_loop("L8", 10, 495)).replace(":495.00", `:"x"`)
}

// L1 to L7 find both piers still from January to July, so the recent period starts on 1 April.
pub fn serve_monthly() {
  serve_piers(2, [])
  publish("BM2", day(0), 10_000)
  Peers.loops = List.filled_by(7, at => monthly_loop("L{at + 1}", at + 1, "BM1"))
}

// As `serve_monthly`, with a load on both piers before the first loop. Their span is ready.
pub fn serve_ready_span() {
  serve_monthly()
  for edit pier in Peers.piers { pier.loads = [day(-31)] }
}

// ## A viaduct whose piers settle after a load

// The date that it's usually reported on.
pub const june_20 = "2026-06-20"

// How far a pier is below 500 mm above BM1 in each of the loops L1 to L6.
pub type Sinking = [Millimeters; 6]

pub const flat: Sinking = [0; 6]
pub const settling: Sinking = [2, 5, 6, 7.5, 8, 8.4]
pub const settling_more: Sinking = [5, 12.5, 15, 18.75, 20, 21]
pub const settling_most: Sinking = [7.2, 18, 21.6, 27, 28.8, 30.24]

// Returns the date that's this many days after 2025-01-01, when every pier was loaded.
pub fn after_load(days: Int) -> Date { day(days - 365) }

pub fn serve_sinking(piers: [Sinking]) {
  serve_piers(piers.size, [after_load(0)], bm1_surveyed: after_load(0))
  for number, days in [25, 100, 150, 300, 400, 525] {
    var points = List<(Name?, Height)>()
    for at, sunk in piers { points.push((Peers.piers[at].id, 500 - sunk[number])) }
    Peers.loops.push(closed_loop("L{number + 1}", after_load(days), "BM1", points))
  }
}

// The report with --track, for the piers `flat`, `settling` and `settling_more`.
pub const ready_report = """
  3 of 3 piers stable on 2026-06-20. Loops: 6 accepted, 0 rejected.
  2 of 2 spans ready for track.
  Figures are in mm, and sinking is positive.

  Pier  Verdict  Last load   Surveys  Last survey   Sunk  Range  Per 30d  Vs prev  Vs next  To come  Done  Scatter
  P1    stable   2025-01-01        6  2026-06-10    0.00   0.00     0.00        -    -6.40     0.00    99     0.00
  P2    stable   2025-01-01        6  2026-06-10    6.40   0.40     0.10     6.40    -9.60     1.60    84     0.00
  P3    stable   2025-01-01        6  2026-06-10   16.00   1.00     0.24     9.60        -     4.00    84     0.00

  From  To  Verdict  Apart
  P1    P2  ready    -1.60
  P2    P3  ready    -2.40

  Ready stretches:
  P1 to P3

  """
