import ./fixtures { day }

fn revision(number: Int, kind: Kind, surveyed: Int, height: Height) -> Revision {
  Revision { number, kind, surveyed: day(surveyed), height }
}

fn heights(revisions: [Revision], days: [Int]) -> List<Height?> {
  marker = Marker.of(revisions) else panic("the revisions are consistent")
  days.map(number => marker.height_on(day(number)))
}

test "a survey holds from its own day until the next" {
  surveys = [revision(1, :survey, 10, 500), revision(2, :survey, 20, 497)]
  expect heights(surveys, [9, 10, 19, 20, 9000]) == [none, 500, 500, 497, 497]
  expect heights([], [10]) == [none]
}

test "a correction reaches back over its own survey's time, and no further" {
  revisions = [
    revision(1, :survey, 10, 5000),
    revision(2, :survey, 20, 497),
    revision(3, :clerical, 10, 500),
  ]
  expect heights(revisions, [9, 10, 19, 20]) == [none, 500, 500, 497]
}

test "the highest number wins, in whatever order the revisions come" {
  revisions = [
    revision(2, :clerical, 10, 501),
    revision(3, :clerical, 10, 502),
    revision(1, :survey, 10, 500),
    revision(1, :survey, 10, 500),
  ]
  expect heights(revisions, [10]) == [502]
  expect heights(revisions.reversed(), [10]) == [502]
}

test "revisions that contradict each other make no marker" {
  expect Marker.of([revision(1, :survey, 10, 500), revision(2, :clerical, 15, 501)]) is none
  expect Marker.of([revision(1, :survey, 10, 500), revision(1, :clerical, 10, 501)]) is none
}
