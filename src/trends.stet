// The figures that describe a history: how fast a pier is sinking, and how it compares with
// another.
import time { Date, days_between }
import ./history { History, Observation }
import ./units { Millimeters }

// Returns the sinking in 30 days, along the least-squares line through the observations. It's
// negative for a pier that's rising, and none unless they're from at least two days.
pub fn trend(observations: [Observation]) -> Millimeters? {
  first = try observations.first()
  var sum_x: i128 = 0, sum_y: i128 = 0, sum_xx: i128 = 0, sum_xy: i128 = 0
  for each in observations {
    x = i128(days_between(first.date(), each.date()))
    y = i128(each.sunk.units)
    sum_x += x
    sum_y += y
    sum_xx += x * x
    sum_xy += x * y
  }

  count = i128(observations.size)
  variance = count * sum_xx - sum_x * sum_x
  if variance == 0 { return none }
  rounded((count * sum_xy - sum_x * sum_y) * 30, variance)
}

// Returns how far the pier had sunk by its latest day.
pub fn sunk(history: History) -> Millimeters? {
  claim if history.observations.last() is some(last) {
    result == history.first_on(last.date())
  } else {
    result is none
  }

  sunk_on(history, (try history.observations.last()).date())
}

// Returns how much more a pier sank than its neighbor, over the time that both were being watched.
// Their totals can't be compared, since one may have been watched for much longer.
pub fn difference(pier: History, neighbor: History) -> Millimeters? {
  // There's one just when that time covers two days or more.
  claim (result is not none) == any start: Date {
    any end: Date { is_shared_time(pier, neighbor, start, end) }
  }

  // If both were read on its first and last days, it's just what those readings say.
  claim every start: Date {
    every end: Date {
      if is_shared_time(pier, neighbor, start, end)
          and sank_between(pier, start, end) is some(ours)
          and sank_between(neighbor, start, end) is some(theirs) {
        result is some(amount) and amount.units == ours - theirs
      }
    }
  }

  start = max((try pier.observations.first()).date(), (try neighbor.observations.first()).date())
  end = min((try pier.observations.last()).date(), (try neighbor.observations.last()).date())
  if start >= end { return none }

  (sunk_on(pier, end) - sunk_on(pier, start)) - (sunk_on(neighbor, end) - sunk_on(neighbor, start))
}

// The date must be within the history. A day's first observation stands for it, and a day with
// none is on the straight line between those on either side.
fn sunk_on(history: History, date: Date) -> Millimeters {
  claim if history.first_on(date) is some(sunk) { result == sunk }

  at = first_from(history, date)
  after = history.observations[at]
  if after.date() == date { return after.sunk }

  day_before = history.observations[at - 1].date()
  before = history.observations[first_from(history, day_before)]
  change = i128((after.sunk - before.sunk).units)
  elapsed = days_between(before.date(), date)
  before.sunk + rounded(change * elapsed, days_between(before.date(), after.date()))
}

// Returns the position of the first observation that's on or after the date.
fn first_from(history: History, date: Date) -> Size {
  history.observations.partition_point(each => each.date() < date)
}

// Divides to the nearest unit. A half goes away from zero, so rising and sinking round alike.
fn rounded(units: i128, divisor: i128) -> Millimeters {
  require divisor > 0
  claim -divisor <= 2 * (result.units * divisor - units) <= divisor

  half = if units < 0 { -divisor } else { divisor }
  Millimeters.units(Int((2 * units + half) / (2 * divisor)))
}

// ## Rules about the difference

spec fn have_same_first_readings(a: History, b: History) -> Bool {
  every date: Date { a.first_on(date) == b.first_on(date) }
}

// **Only first readings count.** The same first readings give the same difference, whatever else
// was read on those days.
pub proof fn later_readings_change_no_difference(
  pier: History,
  reread: History,
  neighbor: History,
) {
  require have_same_first_readings(pier, reread)
  claim if difference(pier, neighbor) returns a {
    if difference(reread, neighbor) returns b { a == b }
  }

  // Both histories cover the same time, and agree on every date in it.
  prove pier.observations.first()?.date() == reread.observations.first()?.date()
  prove pier.observations.last()?.date() == reread.observations.last()?.date()
  prove every date: Date {
    if is_within(pier, date) { sunk_on(pier, date) == sunk_on(reread, date) }
  } by {
    same_sinking(pier, reread, date)
  }
}

// Whether both were being watched from `start` to `end`, and at no other time.
spec fn is_shared_time(pier: History, neighbor: History, start: Date, end: Date) -> Bool {
  start < end and every date: Date {
    (is_within(pier, date) and is_within(neighbor, date)) == (start <= date <= end)
  }
}

// In units, by each day's first reading. It's none unless the pier was read on both days.
spec fn sank_between(history: History, start: Date, end: Date) -> Int? {
  (try history.first_on(end)).units - (try history.first_on(start)).units
}

spec fn is_within(history: History, date: Date) -> Bool {
  history.observations.first() is some(first)
    and history.observations.last() is some(last)
    and first.date() <= date <= last.date()
}

proof fn was_read_on_same_days(a: History, b: History) {
  require have_same_first_readings(a, b)
  claim every each in a.observations {
    any other in b.observations { other.date() == each.date() }
  }
}

proof fn same_sinking(a: History, b: History, date: Date) {
  require have_same_first_readings(a, b) and is_within(a, date)
  claim sunk_on(a, date) == sunk_on(b, date)

  was_read_on_same_days(a, b)  // b has every day that a has
  was_read_on_same_days(b, a)  // and no others

  // Both find the same day on or after the date, and take its first reading.
  i = first_from(a, date)
  j = first_from(b, date)
  prove a.observations[i].date() == b.observations[j].date()
  prove a.first_on(a.observations[i].date()) == a.observations[i].sunk  // for a
  prove b.first_on(b.observations[j].date()) == b.observations[j].sunk  // and likewise for b
  prove a.observations[i].sunk == b.observations[j].sunk

  // The same goes for the day before, if the height is interpolated.
  if a.observations[i].date() != date {
    day = a.observations[i - 1].date()
    prove day == b.observations[j - 1].date()
    prove a.first_on(day) == a.observations[first_from(a, day)].sunk
    prove b.first_on(day) == b.observations[first_from(b, day)].sunk
    prove a.observations[first_from(a, day)].date() == day
    prove b.observations[first_from(b, day)].date() == day
    prove a.observations[first_from(a, day)].sunk == b.observations[first_from(b, day)].sunk
  }
}

pub spec fn are_opposite(a: Millimeters?, b: Millimeters?) -> Bool {
  if a is some(x) and b is some(y) { x.units == -y.units } else { a is none and b is none }
}

pub proof fn neighbors_see_opposite_differences(pier: History, neighbor: History) {
  claim if difference(pier, neighbor) returns ours {
    if difference(neighbor, pier) returns theirs { are_opposite(ours, theirs) }
  }
}
