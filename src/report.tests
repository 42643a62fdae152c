import ./fixtures { closed_loop, day }
import ./leveling { Leg, Loop }
import ./markers { Revision }
import ./units { Height }

const criteria = Criteria {
  min_surveys: 2,
  min_days: 10,
  steady_days: 10,
  max_movement: 1,
  max_age: 10,
}

const piers: List<Pier> = [Pier { id: "P1", loads: [] }, Pier { id: "P2", loads: [] }]

// Makes a loop from BM1 to P1, to P2 and back, which is 750 m long.
fn loop_of(id: Name, on: Int, rises: [Height; 3]) -> Loop {
  legs: List<Leg> = [
    Leg { to: "P1", rise: rises[0], length: 250 },
    Leg { to: "P2", rise: rises[1], length: 250 },
    Leg { to: "BM1", rise: rises[2], length: 250 },
  ]
  Loop { id, date: day(on), marker: "BM1", legs }
}

// Reports on day 20. Every marker was surveyed on day 0, and the piers have no loads.
fn report_of(loops: [Loop], unreadable: [Rejection] = []) -> Report {
  marker = Marker.of([Revision { number: 1, kind: :survey, surveyed: day(0), height: 5000 }])
    else panic("one survey is consistent")
  build(
    Viaduct { piers, loops, unreadable },
    Map.of(loops, each => (each.marker, marker)),
    day(20),
    4,
    criteria,
  )
}

fn heights(pier: PierReport) -> List<Millimeters> {
  pier.history.observations.map(each => each.height)
}

test "adjusted loops become each pier's history, trend and difference" {
  report = report_of([loop_of("L2", 15, [100.1, 47.1, -146.9]), loop_of("L1", 0, [100, 50, -150])])
  [p1, p2] = report.piers else panic("there are two piers")
  expect heights(p1) == [5100, 5100] and heights(p2) == [5150, 5147]
  expect p1.assessment.verdict == :stable and p2.assessment.verdict == :moving
  expect p2.sunk == 3 and p2.trend == 6
  expect (p1.versus_previous, p1.versus_next) == (none, -3)
  expect (p2.versus_previous, p2.versus_next) == (3, none)
  expect report.accepted_loops == 2 and report.stable_piers() == 1
}

test "a rejected loop is listed, and gives no observations" {
  report = report_of([
    loop_of("open", 1, [100, 50, -140]),
    loop_of("early", -1, [100, 50, -150]),
    loop_of("late", 21, [100, 50, -150]),
    loop_of("twice", 2, [100, 50, -150]),
    loop_of("twice", 2, [101, 50, -151]),
  ])
  expect report.rejections == [
    Rejection { loop_id: "open", reason: :faulty(:misclosed(10, 3.46)) },
    Rejection { loop_id: "early", reason: :no_marker_height("BM1") },
    Rejection { loop_id: "late", reason: :after_report_date },
    Rejection { loop_id: "twice", reason: :conflicting_uploads },
  ]
  expect report.accepted_loops == 0 and report.piers.all(pier => heights(pier).is_empty())
}

test "a loop that's uploaded twice is used once" {
  report = report_of([loop_of("L1", 20, [100, 50, -150]), loop_of("L1", 20, [100, 50, -150])])
  expect report.accepted_loops == 1 and report.rejections.is_empty()
  expect heights(report.piers[0]) == [5100]
}

test "a turning point is passed over, and a point with an unknown name is listed" {
  var upload = loop_of("L1", 0, [100, 50, -150])
  upload.legs[0].to = each(none, Name("p1"))
  report = report_of([upload])
  expect heights(report.piers[0]).is_empty() and heights(report.piers[1]) == [5150]
  expect report.ignored_points == upload.legs[..1].filter_map(leg => leg.to)
}

test "a loop may pass another loop's marker, which isn't an ignored point" {
  var passing = loop_of("L1", 0, [100, 50, -150]), from_bm2 = loop_of("L2", 0, [100, 50, -150])
  passing.legs[0].to = "BM2"
  from_bm2.marker = "BM2"
  from_bm2.legs[2].to = "BM2"
  expect report_of([passing]).ignored_points == ["BM2"]
  expect report_of([passing, from_bm2]).ignored_points.is_empty()
}

test "no pier is observed by a loop that uses one as the marker" {
  legs: List<Leg> = [
    Leg { to: "P2", rise: 50, length: 33 },
    Leg { to: "P1", rise: -50, length: 33 },
  ]
  report = report_of([Loop { id: "L1", date: day(0), marker: "P1", legs }])
  expect report.piers.all(pier => heights(pier).is_empty())
  expect report.rejections == [Rejection { loop_id: "L1", reason: :marker_is_a_pier("P1") }]
}

// P1 and P2 are measured from each of BM1's two surveys, and once from BM2.
fn report_with(bm1: [Revision]) -> Report {
  var from_bm2 = Loop { ..loop_of("L2", 5, [200, 50, -250]), marker: "BM2" }
  from_bm2.legs[2].to = "BM2"
  loops: List<Loop> = [
    loop_of("L1", 0, [100, 50, -150]),
    from_bm2,
    loop_of("L3", 15, [100, 49, -149]),
  ]
  bm2 = Revision { number: 1, kind: :survey, surveyed: day(0), height: 4900 }
  var markers = Map<Name, Marker>()
  markers["BM1"] = Marker.of(bm1) else panic("the revisions are consistent")
  markers["BM2"] = Marker.of([bm2]) else panic("one survey is consistent")
  build(Viaduct { piers, loops }, markers, day(20), 4, criteria)
}

test "a correction gives the report that the right figure would have" (heights: [Height; 3]) {
  right: List<Revision> = [
    Revision { number: 1, kind: :survey, surveyed: day(0), height: heights[0] },
    Revision { number: 2, kind: :survey, surveyed: day(10), height: heights[1] },
  ]
  mistyped = each(0, 1)
  var corrected = right + [Revision { ..right[mistyped], number: 3, kind: :clerical }]
  corrected[mistyped].height = heights[2]

  expect report_with(right).accepted_loops == 3
  expect report_with(corrected) == report_with(right)
}

// With so few days and crews, a pier is often read twice in a day, by one loop or by two.
type SmallDay = Int where 0 <= it <= 6
type Crew = a | b | c
type Point = p1 | p2 | turning

table name_of(point: Point) -> Name? {
  :p1      => "P1"
  :p2      => "P2"
  :turning => none
}

// A loop that closes exactly. Each stop is so many units above BM1.
data Outing { on: SmallDay, crew: Crew, stops: [(Point, i16); 3] }

fn Outing.to_loop(self, number: Int) -> Loop {
  points: List<(Name?, Height)> =
    @stops.map(((point, units)) => (name_of(point), Millimeters.units(units)))
  closed_loop("{@crew.name}{number}", day(@on), "BM1", points)
}

// The model's heights, by day. There are fewer than ten loops, so ids sort by crew and then number.
fn first_heights(outings: [Outing], pier: Point) -> Map<Int, Int> {
  var firsts = Map<Int, Int>()
  for crew in Crew.all {
    for outing in outings.filter(each => each.crew == crew) {
      for (point, units) in outing.stops {
        if point == pier and not firsts.has(outing.on) { firsts[outing.on] = units }
      }
    }
  }

  firsts
}

fn model_height(firsts: Map<Int, Int>, on: Int) -> Int {
  if firsts.has(on) { return firsts[on] }
  before = firsts.keys().filter(other => other < on).max() else panic("it was read before")
  after = firsts.keys().filter(other => other > on).min() else panic("it was read after")
  change = F64((firsts[after] - firsts[before]) * (on - before)) / F64(after - before)
  firsts[before] + (change.round().to_int() else panic("it's small"))
}

fn model_difference(pier: Map<Int, Int>, neighbor: Map<Int, Int>) -> Millimeters? {
  start = max(try pier.keys().min(), try neighbor.keys().min())
  end = min(try pier.keys().max(), try neighbor.keys().max())
  if start >= end { return none }

  pier_sank = model_height(pier, start) - model_height(pier, end)
  neighbor_sank = model_height(neighbor, start) - model_height(neighbor, end)
  Millimeters.units(pier_sank - neighbor_sank)
}

test "differences match a model that has only each day's first reading" (drawn: [Outing?; 8]) {
  outings = drawn.filter_map(each => each)
  report = report_of(List.filled_by(outings.size, at => outings[at].to_loop(at)))
  (p1, p2) = (first_heights(outings, :p1), first_heights(outings, :p2))
  expect report.piers[0].versus_next == model_difference(p1, p2)
  expect report.piers[1].versus_previous == model_difference(p2, p1)
}

// ## Uploads that may be rejected

type Flaw = sound | misclosed | open_ended | too_early | too_late | unreadable

// There are few ids and heights, so uploads often share an id, and some of those are the same.
data Draft { crew: Crew, flaw: Flaw, is_higher: Bool, is_from_a_pier: Bool }

fn Draft.marker(self) -> Name {
  if @is_from_a_pier { "P2" } else { "BM1" }
}

fn Draft.to_loop(self) -> Loop {
  rise: Height = if @is_higher { 101 } else { 100 }
  var upload = loop_of("{@crew.name}", 20, [rise, 50, -50 - rise])
  upload.marker = @marker()
  if @is_from_a_pier { upload.legs[1].to = none }  // or it would pass its marker 150 mm out
  upload.legs[2].to = @marker()
  match @flaw {
    :sound | :unreadable => {}
    :misclosed => upload.legs[2].rise += 10
    :open_ended => upload.legs[2].to = none
    :too_early => upload.date = day(-1)
    :too_late => upload.date = day(21)
  }

  upload
}

table reason_for(flaw: Flaw, marker: Str) -> screening.Reason? {
  :sound or :unreadable | "P2" => :marker_is_a_pier("P2")
  :sound or :unreadable | _    => none
  :misclosed            | _    => :faulty(:misclosed(10, 3.46))
  :open_ended           | _    => :faulty(:not_a_loop)
  :too_early            | _    => :no_marker_height(Name(marker))
  :too_late             | _    => :after_report_date
}

test "each id is counted once, and is rejected for the right reason" (drawn: [Draft?; 5]) {
  drafts = drawn.filter_map(each => each)
  loops = drafts.filter(each => each.flaw != :unreadable).map(each => each.to_loop())
  unreadable = drafts
    .filter(each => each.flaw == :unreadable)
    .map(each => Rejection { loop_id: "{each.crew.name}", reason: :unreadable("") })
  report = report_of(loops, unreadable)

  var rejections = copy unreadable, used = List<Millimeters>()
  for crew in Crew.all {
    with_id = drafts.filter(each => each.crew == crew)
    draft = with_id.first_where(each => each.flaw != :unreadable) else continue
    if with_id.any(other => other != draft) {
      rejections.push(Rejection { loop_id: "{crew.name}", reason: :conflicting_uploads })
    } else if reason_for(draft.flaw, draft.marker()) is some(reason) {
      rejections.push(Rejection { loop_id: "{crew.name}", reason })
    } else {
      used.push(if draft.is_higher { 5101 } else { 5100 })
    }
  }

  expect report.rejections.sorted_by(each => each.loop_id else "?")
    == rejections.sorted_by(each => each.loop_id else "?")
  expect report.accepted_loops == used.size and heights(report.piers[0]) == used
}

// ## Verdicts on a small viaduct

// Dates are 5 days apart and heights 0.5 mm, so that ties are common, and so is every verdict.
type Fifth = Int where 0 <= it <= 5
type Halves = Int where 0 <= it <= 3
type LoopNumber = Int where 0 <= it <= 5
type Station = bm1 | bm2 | p1

// A loop that finds each pier that it reads to have sunk by so much.
data Trip { number: LoopNumber, on: Fifth, from: Station, sunk: [Halves?; 2], is_misclosed: Bool }

// Each station's surveys after day 0 find it to have sunk by so much.
data SmallViaduct { trips: [Trip?; 4], marker_surveys: [[Halves?; 5]; 3] }

fn below(height: Height, halves: Halves) -> Height { height - Millimeters.units(50 * halves) }

fn Station.id(self) -> Name { "{@name.upper_ascii()}" }

fn Trip.to_loop(self, id: Name) -> Loop {
  var points = List<(Name?, Height)>()
  for at, sunk in @sunk {
    if sunk is some(halves) { points.push((piers[at].id, below(100, halves))) }
  }

  var upload = closed_loop(id, day(5 * @on), @from.id(), points)
  if @is_misclosed { upload.legs[0].rise += 10 }
  upload
}

// Both piers are also read on days 0 and 10, which by itself makes them stable.
fn SmallViaduct.report(self, id_of: fn(LoopNumber) -> Name) -> Report {
  first = Trip { number: 0, on: 0, from: :bm1, sunk: [0, 0], is_misclosed: false }
  trips = [first, Trip { ..first, number: 1, on: 2 }] + @trips.filter_map(each => each)
  var markers = Map<Name, Marker>()
  for station in Station.all {
    var revisions: List<Revision> = [
      Revision { number: 0, kind: :survey, surveyed: day(0), height: 5000 },
    ]
    for at, sunk in @marker_surveys[Int(station)] {
      height = below(5000, sunk else continue)
      revisions.push(Revision { number: at + 1, kind: :survey, surveyed: day(5 * at + 5), height })
    }

    markers[station.id()] = Marker.of(revisions) else panic("the revisions are consistent")
  }

  loops = trips.map(trip => trip.to_loop(id_of(trip.number)))
  build(Viaduct { piers, loops }, markers, day(20), 4, criteria)
}

fn verdicts(report: Report) -> List<stability.Verdict> {
  report.piers.map(pier => pier.assessment.verdict)
}

test "renaming loops changes no verdict" (viaduct: SmallViaduct, prefixes: [Crew; 6]) {
  named = verdicts(viaduct.report(number => "L{number}"))
  expect verdicts(viaduct.report(number => "L{9 - number}")) == named
  expect verdicts(viaduct.report(number => "{prefixes[number].name}{number}")) == named
}
