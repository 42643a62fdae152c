import ./fixtures { day }
import ./leveling { Leg }
import ./markers { Revision }
import ./units { Height }

const criteria = Criteria {
  min_observations: 2,
  min_days: 10,
  steady_days: 10,
  max_movement: 1,
  max_age: 10,
}

// Makes a loop from BM1 to P1, to P2 and back, which is 750 m long.
fn round(id: Name, on: Int, rises: [Height; 3]) -> Loop {
  legs: List<Leg> = [
    Leg { to: "P1", rise: rises[0], length: 250 },
    Leg { to: "P2", rise: rises[1], length: 250 },
    Leg { to: "BM1", rise: rises[2], length: 250 },
  ]
  Loop { id, date: day(on), marker: "BM1", legs }
}

// Reports on day 20. Every marker was surveyed on day 0, and the piers have no loads.
fn report_of(loops: [Loop]) -> Report {
  marker = Marker.of([Revision { number: 1, kind: :survey, surveyed: day(0), height: 5000 }])
    else panic("one survey is consistent")
  piers: List<Pier> = [Pier { id: "P1", loads: [] }, Pier { id: "P2", loads: [] }]
  build(
    Surveys { piers, loops },
    Map.of(loops, each => (each.marker, marker)),
    day(20),
    4,
    criteria,
  )
}

fn heights(pier: PierReport) -> List<Millimeters> {
  pier.history.observations.map(each => each.height)
}

test "adjusted loops become each pier's history, trend and difference" {
  report = report_of([round("L2", 15, [100.1, 47.1, -146.9]), round("L1", 0, [100, 50, -150])])
  [p1, p2] = report.piers else panic("there are two piers")
  expect heights(p1) == [5100, 5100] and heights(p2) == [5150, 5147]
  expect p1.assessment.verdict == :stable and p2.assessment.verdict == :moving
  expect p2.settlement == 3 and p2.rate == 6
  expect (p1.versus_previous, p1.versus_next) == (none, -3)
  expect (p2.versus_previous, p2.versus_next) == (3, none)
  expect report.accepted_loops == 2 and report.stable_piers() == 1
}

test "a rejected loop is listed, and gives no observations" {
  report = report_of([
    round("open", 1, [100, 50, -140]),
    round("early", -1, [100, 50, -150]),
    round("late", 21, [100, 50, -150]),
    round("twice", 2, [100, 50, -150]),
    round("twice", 2, [101, 50, -151]),
  ])
  expect report.rejections == [
    Rejection { loop_id: "open", reason: :faulty(:misclosed(10, 3.46)) },
    Rejection { loop_id: "early", reason: :no_marker_height("BM1") },
    Rejection { loop_id: "late", reason: :after_report_date },
    Rejection { loop_id: "twice", reason: :conflicting_uploads },
  ]
  expect report.accepted_loops == 0 and report.piers.all(pier => heights(pier).is_empty())
}

test "a loop that's uploaded twice is used once" {
  report = report_of([round("L1", 20, [100, 50, -150]), round("L1", 20, [100, 50, -150])])
  expect report.accepted_loops == 1 and report.rejections.is_empty()
  expect heights(report.piers[0]) == [5100]
}

test "a turning point is passed over, and a point with an unknown name is listed" {
  var survey = round("L1", 0, [100, 50, -150])
  survey.legs[0].to = each(none, Name("p1"))
  report = report_of([survey])
  expect heights(report.piers[0]).is_empty() and heights(report.piers[1]) == [5150]
  expect report.unknown_points == survey.legs[..1].filter_map(leg => leg.to)
}

test "a pier isn't observed by a loop that uses it as the marker" {
  legs: List<Leg> = [
    Leg { to: "P2", rise: 50, length: 33 },
    Leg { to: "P1", rise: -50, length: 33 },
  ]
  report = report_of([Loop { id: "L1", date: day(0), marker: "P1", legs }])
  expect heights(report.piers[0]).is_empty() and heights(report.piers[1]) == [5050]
}
