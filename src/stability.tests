import ./fixtures { bm1, day, history_of }

const criteria = Criteria {
  min_surveys: 3,
  min_days: 6,
  steady_days: 3,
  max_movement: 1,
  max_age: 2,
}

fn verdict(
  sinking: [(Int, Millimeters)],
  loads: [Int],
  report_date: Int,
  shift: Millimeters = 0,
) -> Verdict {
  markers = bm1(shift, report_date)
  assess(
    history_of(sinking),
    loads.map(load => day(load)),
    [],
    markers,
    day(report_date),
    criteria,
  ).verdict
}

const settled: List<(Int, Millimeters)> = [(1, 0), (4, 8), (7, 9)]

test "a pier that just meets every criterion is stable" {
  expect verdict(settled, [0], 9) == :stable
  expect verdict(settled, [], 9) == :stable
}

test "a pier that just misses one is not" {
  expect verdict([(1, 0), (7, 0)], [0], 9) == :too_few_surveys
  expect verdict([(2, 0), (4, 8), (7, 9)], [0], 9) == :watched_too_briefly
  expect verdict([(1, 0), (4, 8), (7, 9.01)], [0], 9) == :moving
  expect verdict(settled, [0], 10) == :overdue
  expect verdict([], [0], 9) == :too_few_surveys
}

test "only observations after the last load count, wherever it's listed" {
  expect verdict(settled, [1], 9) == :too_few_surveys
  expect verdict(settled, [0, 5, 0], 9) == :too_few_surveys
  expect verdict(settled, [0, 90_000], 9) == :too_few_surveys
}

test "several readings on one day are one observation" {
  expect verdict([(1, 0), (7, 0), (7, 0), (7, 0)], [0], 9) == :too_few_surveys
}

test "rising, swinging back and disagreeing on a day are all movement" {
  expect verdict([(1, 0), (4, 8), (7, 6)], [0], 9) == :moving
  expect verdict([(1, 0), (4, 8), (5, 10), (7, 8)], [0], 9) == :moving
  expect verdict([(1, 0), (4, 8), (7, 6), (7, 10)], [0], 9) == :moving
}

test "a marker's later shift counts against what the pier has left of its limit" {
  expect verdict([(1, 0), (4, 8), (7, 8.5)], [0], 9, shift: each(0.5, -0.5)) == :stable
  expect verdict([(1, 0), (4, 8), (7, 8.5)], [0], 9, shift: each(0.51, -0.51)) == :marker_moved
}

test "a gap in the surveys doesn't hide movement" {
  expect verdict([(1, 0), (6, 8), (7, 8)], [0], 9) == :moving
}

test "a recent period of no days still reaches back to the survey before the last" {
  at_once = Criteria { ..criteria, steady_days: 0 }
  expect assess(history_of(settled), [], [], bm1(), day(9), at_once).verdict == :stable
  expect assess(history_of([(1, 0), (4, 8), (7, 9.01)]), [], [], bm1(), day(9), at_once).verdict
    == :moving
}

type SmallDay = Int where 0 <= it <= 12
type SmallStep = Int where 0 <= it <= 2

// Each of the first 13 days may have a reading, so that stable piers are common.
test "matches a simple model" (steps: [SmallStep?; 13], load: SmallDay, wait: SmallStep) {
  var sinking = List<(Int, Millimeters)>()
  for on, step in steps {
    if step is some(amount) { sinking.push((on, Millimeters.units(amount * 100))) }
  }

  since = sinking.filter(((on, _)) => on > load)
  last = since.last()?.0 else 0
  is_steady = since.any(((start, _)) => {
    window = since.filter(((on, _)) => on >= start)
    last - start >= 3 and window.all(a => window.all(b => a.1 - b.1 <= 1))
  })

  is_stable = since.size >= 3 and last - since[0].0 >= 6 and is_steady and 12 + wait - last <= 2
  expect (verdict(sinking, [load], 12 + wait) == :stable) == is_stable
}
