// Forecasts how much further a pier will sink under its present load, by fitting a curve to its
// readings: sunk = A + B × t / (t + H), where t is the days since the load.
import time { Date, days_between }
import ./history { History }
import ./units { Millimeters }

const surveys_for_a_forecast = 4

// The choices of H, which is the days that a pier takes to do half of its sinking.
const half_times: [Int] = [5, 7, 10, 15, 20, 30, 45, 70, 100, 150, 200, 300, 450, 700, 1000]

// Floats are only trusted to this fraction, so that their noise can't break a tie or spoil a half.
const precision = 1e-12

pub type Percent = Int where 0 <= it <= 100

pub data Forecast {
  to_come: Millimeters,  // negative for a pier that's rising
  done: Percent,
  scatter: Millimeters,
}

// All that a forecast may know of a reading. It has the height and not `sunk`, which is measured
// from a reading that may be from before the load.
type Sample = (Date, Millimeters)

// The curve that fits best for one H. Its figures are in units of 0.01 mm.
data Curve { half_time: Int, to_come: F64, squared_misses: F64 }

// The dates and heights of the readings that are dated after the load, or of all if there's none.
pub spec fn readings_since(history: History, last_load: Date?) -> [(Date, Millimeters)] {
  history.observations
    .filter(each => if last_load is some(load) { each.date() > load } else { true })
    .map(each => (each.date(), each.height))
}

spec fn covers_four_days(samples: [Sample]) -> Bool {
  any a in samples {
    any b in samples {
      any c in samples {
        any d in samples { a.0 < b.0 < c.0 < d.0 }
      }
    }
  }
}

pub fn Forecast.of(history: History, last_load: Date?) -> Forecast? {
  // There's one just when the pier has had four surveys since the load.
  claim (result is not none) == covers_four_days(readings_since(history, last_load))

  days = history.survey_days(last_load)
  prove if days.size >= 4 { covers_four_days(readings_since(history, last_load)) } by {
    prove days[0] < days[1] < days[2] < days[3]
  }

  if days.size < surveys_for_a_forecast { return none }

  // A sum of floats depends on its order, and a day's readings come in the order of their loops'
  // ids.
  samples = samples_since(history, last_load).sorted()
  fit(samples, last_load else samples[0].0)
}

fn samples_since(history: History, last_load: Date?) -> List<Sample> {
  claim result == readings_since(history, last_load)

  history.observations
    .filter(each => each.is_since(last_load))
    .map(each => (each.date(), each.height))
}

// The samples are in order, and from several days. `start` is the day on which t is 0.
fn fit(samples: [Sample], start: Date) -> Forecast {
  days = samples.map(sample => days_between(start, sample.0))
  heights = centered(samples.map(sample => F64((sample.1 - samples[0].1).units)))
  var best = fit_curve(days, heights, half_times[0])
  for half_time in half_times[1..] {
    curve = fit_curve(days, heights, half_time)
    if curve.squared_misses < best.squared_misses * (1 - precision) { best = curve }
  }

  last = days[days.size - 1]
  Forecast {
    to_come: rounded(best.to_come),
    done: 100 * last / (last + best.half_time),
    scatter: rounded((best.squared_misses / F64(samples.size)).sqrt()),
  }
}

// With T as the last day, the curve rearranges to height = C + to_come × (T - t) / (t + H). That's
// a straight line whose slope is the answer, and it stays accurate long after the load, when
// t / (t + H) hardly changes. `heights` are measured from their mean.
fn fit_curve(days: [Int], heights: [F64], half_time: Int) -> Curve {
  last = days[days.size - 1]
  xs = centered(days.map(day => F64(last - day) / F64(day + half_time)))
  var sum_xx = 0.0, sum_xy = 0.0
  for at, x in xs {
    sum_xx += x * x
    sum_xy += x * heights[at]
  }

  to_come = sum_xy / sum_xx
  var squared_misses = 0.0
  for at, x in xs {
    miss = heights[at] - to_come * x
    squared_misses += miss * miss
  }

  Curve { half_time, to_come, squared_misses }
}

fn centered(values: [F64]) -> List<F64> {
  mean = values.sum() / F64(values.size)
  values.map(value => value - mean)
}

// Rounds to the nearest unit. A half goes away from zero.
fn rounded(units: F64) -> Millimeters {
  Millimeters.units((units * (1 + precision)).round().to_int() else panic("a forecast overflowed"))
}

// **Only readings since the load count.** The same dates and heights give the same forecast,
// whatever order they're in, whichever loops they came from and whatever was read before.
pub proof fn same_readings_give_same_forecast(a: History, b: History, last_load: Date?) {
  require is_permutation(readings_since(a, last_load), readings_since(b, last_load))
  claim if Forecast.of(a, last_load) returns from_a {
    if Forecast.of(b, last_load) returns from_b { from_a == from_b }
  }

  prove covers_four_days(readings_since(a, last_load))
    == covers_four_days(readings_since(b, last_load))

  if samples_since(a, last_load) returns ours {
    if samples_since(b, last_load) returns theirs {
      permutation_sorted(ours.sorted(), theirs.sorted(), (x, y) => x < y)
    }
  }
}
