import ./fixtures { day }
import ./markers { Kind, Revision }

fn marker_of(revisions: [(Kind, Int, Height)]) -> Marker {
  var numbered = List<Revision>()
  for number, (kind, surveyed, height) in revisions {
    numbered.push(Revision { number, kind, surveyed: day(surveyed), height })
  }

  Marker.of(numbered) else panic("the revisions are consistent")
}

fn reading(on: Int, marker: Name, above_marker: Millimeters) -> Reading {
  Reading { date: day(on), loop_id: "L{on}", marker, above_marker }
}

fn sinking(readings: [Reading], bm1: [(Kind, Int, Height)]) -> List<Millimeters> {
  known: [(Name, Marker)] = [("BM1", marker_of(bm1)), ("BM2", marker_of([(:survey, 0, 900)]))]
  History.of(readings, Map.of_pairs(known)).observations.map(each => each.sunk)
}

test "sinking is measured from the oldest reading" {
  readings = [reading(20, "BM1", 97), reading(0, "BM1", 100), reading(10, "BM1", 100.5)]
  expect sinking(readings, [(:survey, 0, 500)]) == [0, -0.5, 3]
  expect sinking([], [(:survey, 0, 500)]).is_empty()
}

test "a clerical correction moves nothing" (corrected: Height) {
  readings = [reading(0, "BM1", 100), reading(10, "BM1", 99)]
  expect sinking(readings, [(:survey, 0, 500), (:clerical, 0, corrected)]) == [0, 1]
}

test "a pier that sinks along with its marker is found out by the next survey" {
  readings = [reading(0, "BM1", 100), reading(10, "BM1", 100), reading(20, "BM1", 100)]
  expect sinking(readings, [(:survey, 0, 500), (:survey, 15, 496)]) == [0, 0, 4]
}

test "a correction takes away the false step that a mistyped height put in" {
  readings = [reading(0, "BM1", 100), reading(10, "BM2", -300)]
  expect sinking(readings, [(:survey, 0, 509)]) == [0, 9]
  expect sinking(readings, [(:survey, 0, 509), (:clerical, 0, 500)]) == [0, 0]
}

test "a marker's move is the furthest that it went after the last reading from it, up to the date" {
  bm1 = marker_of([(:survey, 0, 500), (:survey, 5, 499), (:survey, 15, 496), (:survey, 25, 503)])
  known = Map.of_pairs([(Name("BM1"), bm1), (Name("BM2"), marker_of([(:survey, 0, 900)]))])
  from_bm1 = History.of([reading(0, "BM1", 100), reading(10, "BM1", 100)], known)
  expect [10, 14, 15, 24, 25].map(on => from_bm1.marker_move(known, day(0), day(on)))
    == [0, 0, 3, 3, 4]

  // A later loop from another marker doesn't clear it, until its own loop is before the start.
  from_both = History.of([reading(10, "BM1", 100), reading(11, "BM2", -301)], known)
  expect [10, 11].map(start => from_both.marker_move(known, day(start), day(20))) == [3, 0]
}

test "of two loops on the last day, both markers count, whichever id sorts last" {
  bm1 = marker_of([(:survey, 0, 500), (:survey, 15, 496)])
  known = Map.of_pairs([(Name("BM1"), bm1), (Name("BM2"), marker_of([(:survey, 0, 900)]))])
  moves = [Name("A"), Name("Z")].map(loop_id => {
    readings = [Reading { ..reading(10, "BM1", 100), loop_id }, reading(10, "BM2", -300)]
    History.of(readings, known).marker_move(known, day(0), day(20))
  })

  expect moves == [4, 4]
}
