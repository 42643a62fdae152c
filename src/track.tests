import ./fixtures { day, history_of }
import ./stability { Assessment, Verdict }

const limits = Limits { max_scatter: 1, min_done: 75, max_to_come: 15, max_apart: 5 }

fn forecast(to_come: Millimeters, done: Percent = 90, scatter: Millimeters = 0) -> Forecast {
  Forecast { to_come, done, scatter }
}

// Checks the verdict between two stable piers, whichever comes first and whether they sink or rise.
fn expect_verdict(a: Forecast, b: Forecast, verdict: SpanVerdict) {
  rising_a = Forecast { ..a, to_come: -a.to_come }
  rising_b = Forecast { ..b, to_come: -b.to_come }
  for (first, second) in [(a, b), (b, a), (rising_a, rising_b), (rising_b, rising_a)] {
    expect judge(true, first, second, limits) == verdict
  }
}

test "a figure may be at its limit, but not past it" {
  expect_verdict(forecast(15, 75, 1), forecast(10), :ready)
  expect_verdict(forecast(15, 75, 1.01), forecast(10), :poor_fit)
  expect_verdict(forecast(15, 74, 1), forecast(10), :too_early)
  expect_verdict(forecast(15.01, 75, 1), forecast(11), :too_much_to_come)
  expect_verdict(forecast(15, 75, 1), forecast(9.99), :uneven)
}

test "it's only too early if one pier has both over 2 mm to come and too little done" {
  expect_verdict(forecast(2, 0), forecast(4), :ready)
  expect_verdict(forecast(2.01, 74), forecast(4), :too_early)
}

test "a pier that rises beside one that sinks is uneven by both amounts" {
  expect_verdict(forecast(2.5), forecast(-2.5), :ready)
  expect_verdict(forecast(2.5), forecast(-2.51), :uneven)
}

test "the first verdict that applies is given" {
  expect judge(false, none, forecast(20, 10, 2), limits) == :pier_not_stable
  expect judge(true, none, forecast(20, 10), limits) == :poor_fit
  expect judge(true, forecast(0), none, limits) == :poor_fit
  expect_verdict(forecast(0, scatter: 2), forecast(20, 10), :poor_fit)
  expect_verdict(forecast(3, 10), forecast(20), :too_early)
  expect_verdict(forecast(0), forecast(20), :too_much_to_come)
}

// Makes a pier that's on the curve for H = 100, and has a tenth of `total` to come.
fn pier(id: Name, verdict: Verdict, total: Int = 0) -> PierReport {
  PierReport {
    id,
    last_load: day(0),
    history: history_of([100, 300, 400, 900].map(on => {
      (on, Millimeters.units(100 * total * on / (on + 100)))
    })),
    assessment: Assessment { verdict, survey_days: [], recent: [], range: none },
    sunk: none,
    trend: none,
    versus_previous: none,
    versus_next: none,
  }
}

test "a span has an Apart if both piers have forecasts, whatever their verdicts" {
  unstable = each(Verdict.all.filter(verdict => verdict != :stable))
  reloaded = PierReport { ..pier("D", :stable), last_load: day(100) }
  piers = [pier("A", :stable, 10), pier("B", unstable, 40), pier("C", :stable, 20), reloaded]
  expect Track.of(piers, limits).spans == [
    Span { from: "A", to: "B", verdict: :pier_not_stable, apart: -3 },
    Span { from: "B", to: "C", verdict: :pier_not_stable, apart: 2 },
    Span { from: "C", to: "D", verdict: :poor_fit, apart: none },
  ]
}

test "two stretches may end at neighboring piers" {
  piers = [pier("A", :stable), pier("B", :stable), pier("C", :stable, 60), pier("D", :stable, 60)]
  expect Track.of(piers, limits).ready_stretches
    == [Stretch { first: 0, last: 1 }, Stretch { first: 2, last: 3 }]
}

test "the stretches are the runs of two or more stable piers" (are_stable: List<Bool>) {
  track = Track.of(
    are_stable.map(is_stable => pier("P", if is_stable { :stable } else { :moving })),
    limits,
  )
  runs =
    range_of(are_stable.size).split_where(at => not are_stable[at]).filter(run => run.size >= 2)
  expect track.ready_stretches
    == runs.map(run => Stretch { first: run[0], last: run[run.size - 1] })
  expect track.ready_spans() == runs.sum(run => run.size - 1)
  expect track.is_all_ready() == (are_stable.size >= 2 and not are_stable.has(false))
}

fn range_of(size: Size) -> List<Int> { List.filled_by(size, at => at) }
