import ./fixtures { history_of }

fn trend_of(sinking: [(Int, Millimeters)]) -> Millimeters? {
  trend(history_of(sinking).observations)
}

test "the trend is for 30 days, and is negative for a pier that's rising" {
  expect trend_of([(0, 0), (10, 1), (45, 4.5)]) == 3
  expect trend_of([(0, 0), (60, -1)]) == -0.5
}

test "the trend follows all of the observations, and not just the ends" {
  expect trend_of([(0, 0), (30, 3), (60, 0), (90, 0)]) == -0.3
}

test "one day gives no trend" {
  expect trend_of([]) is none
  expect trend_of([(5, 0), (5, 1)]) is none
}

test "a half is rounded away from zero" {
  expect trend_of([(0, 0), (60, 0.01)]) == 0.01
  expect trend_of([(0, 0), (60, -0.01)]) == -0.01
}

test "a day's first observation stands for it in Sunk" {
  expect sunk(history_of([(0, 0), (0, 0.2), (9, 4), (9, 4.2)])) == 4
  expect sunk(history_of([])) is none
}

test "neighbors are compared over the time that they share" {
  older = history_of([(0, 0), (100, 20), (200, 21)])
  expect difference(older, history_of([(100, 0), (200, 4)])) == -3

  // The older pier had sunk by 10 on day 50, and by 20.5 on day 150.
  expect difference(older, history_of([(50, 0), (150, 4)])) == 6.5
}

test "piers that share no time have no difference" {
  older = history_of([(0, 0), (100, 20)])
  expect difference(older, history_of([(100, 0), (200, 4)])) is none
  expect difference(older, history_of([(150, 0), (200, 4)])) is none
  expect difference(older, history_of([])) is none
}

test "each of two neighbors sees the opposite difference" (a: List<(u8, i16)>, b: List<(u8, i16)>) {
  left = history_of(a.map(((on, units)) => (Int(on), Millimeters.units(units))))
  right = history_of(b.map(((on, units)) => (Int(on), Millimeters.units(units))))
  expect difference(left, right) == difference(right, left).map(amount => -amount)
}
