// Decides whether a pier has stopped moving.
part stability_proofs

import json { Json }
import time { Date, days_between }
import ./history { History, Observation }
import ./markers { Marker, have_same_heights }
import ./units { Allowance, Millimeters, Name }

// A pier's survey is a day on which it was read. It takes two to see any movement.
pub type SurveyCount = Int where it >= 2
pub type Days = Int where it >= 0

pub data Criteria {
  min_surveys: SurveyCount,  // since the last load
  min_days: Days,            // from the first of those to the last
  steady_days: Days,         // the recent period, up to the last of them
  max_movement: Allowance,   // from the highest reading in that period to the lowest
  max_age: Days,             // of the last survey
}

pub type Verdict =
  | stable
  | too_few_surveys
  | watched_too_briefly
  | moving
  | marker_moved
  | overdue
  | resurvey_needed

pub Verdict is Json { too_few_surveys as "too_few_observations" }

pub data Assessment {
  verdict: Verdict,
  survey_days: List<Date>,  // since the last load
  recent: List<Observation>,
  range: Millimeters?,  // among the recent observations
}

// Whether the range is the greatest difference between two of the recent observations.
pub spec fn Assessment.has_range_of_recent(self) -> Bool {
  opaque
  range = @range else return @recent.size == 0
  (every a in @recent {
    every b in @recent { a.sunk.units - b.sunk.units <= range.units }
  })
    and any a in @recent {
      any b in @recent { a.sunk.units - b.sunk.units == range.units }
    }
}

spec fn is_after_every_load(date: Date, loads: [Date]) -> Bool {
  every load in loads { load < date }
}

// Whether these are the days on which the pier was observed after all of its loads, each once.
spec fn lists_survey_days(days: [Date], history: History, loads: [Date]) -> Bool {
  (every j in 0..days.size {
    every i in 0..j { days[i] < days[j] }
  })
    and (every day in days {
      is_after_every_load(day, loads) and any each in history.observations { each.date() == day }
    })
    and every each in history.observations {
      if is_after_every_load(each.date(), loads) { days.has(each.date()) }
    }
}

// Whether they cover the time that a pier has to be watched for, and a whole recent period.
spec fn span_long_enough(days: [Date], criteria: Criteria) -> Bool {
  days.size > 0
    and days_between(days[0], days[days.size - 1]) >= criteria.min_days
    and days_between(days[0], days[days.size - 1]) >= criteria.steady_days
}

// Whether the readings are within `limit` units of each other, from one of the days that's a whole
// recent period before the last.
spec fn holds_still(history: History, days: [Date], steady_days: Days, limit: Int) -> Bool {
  opaque
  any i in 0..days.size - 1 {
    days_between(days[i], days[days.size - 1]) >= steady_days
      and is_within_limit_since(history, days[i], limit)
  }
}

// Likewise, once you add the move of any marker that those readings came from, between the pier's
// last reading from it and any day up to `report_date`.
pub spec fn holds_still_with_markers(
  history: History,
  days: [Date],
  markers: Map<Name, Marker>,
  report_date: Date,
  criteria: Criteria,
) -> Bool {
  opaque
  any i in 0..days.size - 1 {
    days_between(days[i], days[days.size - 1]) >= criteria.steady_days and every move: Int {
      if history.has_marker_move(markers, days[i], report_date, move) {
        is_within_limit_since(history, days[i], criteria.max_movement.units - move)
      }
    }
  }
}

spec fn is_within_limit_since(history: History, start: Date, limit: Int) -> Bool {
  every a in history.observations {
    every b in history.observations {
      if a.date() >= start and b.date() >= start { a.sunk.units - b.sunk.units <= limit }
    }
  }
}

// README.md's table of verdicts, for a pier that was observed on these days since its last load.
spec fn verdict_due(
  history: History,
  days: [Date],
  rejected_visits: [Date],
  markers: Map<Name, Marker>,
  report_date: Date,
  criteria: Criteria,
) -> Verdict {
  limit = criteria.max_movement.units
  if days.size < criteria.min_surveys {
    :too_few_surveys
  } else if not span_long_enough(days, criteria) {
    :watched_too_briefly
  } else if not holds_still(history, days, criteria.steady_days, limit) {
    :moving
  } else if not holds_still_with_markers(history, days, markers, report_date, criteria) {
    :marker_moved
  } else if days_between(days[days.size - 1], report_date) > criteria.max_age {
    :overdue
  } else if any visit in rejected_visits { days[days.size - 1] < visit <= report_date } {
    :resurvey_needed
  } else {
    :stable
  }
}

// `rejected_visits` are the dates of the rejected loops that went to the pier.
// `markers` must have the marker of every observation.
pub fn assess(
  history: History,
  loads: [Date],
  rejected_visits: [Date],
  markers: Map<Name, Marker>,
  report_date: Date,
  criteria: Criteria,
) -> Assessment {
  // **Enough surveys.** A stable pier was observed on enough days after every one of its
  // loads, for long enough, and lately.
  spec days = result.survey_days
  claim lists_survey_days(days, history, loads)
  claim (result.verdict == :too_few_surveys) == (days.size < criteria.min_surveys)
  claim if result.verdict == :stable {
    days_between(days[0], days[days.size - 1]) >= criteria.min_days
      and days_between(days[0], days[days.size - 1]) >= criteria.steady_days
      and days_between(days[days.size - 1], report_date) <= criteria.max_age
  }

  // **Not moving.** No two of a stable pier's recent observations are far apart, even with a
  // marker's move added.
  claim if result.verdict == :stable {
    every a in history.observations {
      every b in history.observations {
        if days_between(a.date(), days[days.size - 1]) <= criteria.steady_days
            and days_between(b.date(), days[days.size - 1]) <= criteria.steady_days {
          a.sunk - b.sunk <= criteria.max_movement and every move: Int {
            if history.has_marker_move(markers, result.recent[0].date(), report_date, move) {
              a.sunk.units - b.sunk.units + move <= criteria.max_movement.units
            }
          }
        }
      }
    }
  }

  // The range comes from the recent observations, and none is from before a load.
  claim every each in result.recent { is_after_every_load(each.date(), loads) }
  claim result.has_range_of_recent()

  // **The right verdict.** So a pier that meets every criterion is called stable.
  claim result.verdict
    == verdict_due(history, days, rejected_visits, markers, report_date, criteria)

  survey_days = history.survey_days(loads.max())
  prove lists_survey_days(survey_days, history, loads)
  start = start_of_recent(survey_days, criteria.steady_days)
    else return Assessment { verdict: :too_few_surveys, survey_days, recent: [], range: none }

  recent = history.observations.filter(each => each.date() >= start)

  // The claim on a marker's move goes by the first recent observation, and the code by `start`.
  prove recent[0].date() == start

  range = range_among(recent)
  prove is_within_limit_since(history, start, range.units)
  marker_move = history.marker_move(markers, start, report_date)
  prove if survey_days.size >= 2 and span_long_enough(survey_days, criteria) {
    holds_still(history, survey_days, criteria.steady_days, criteria.max_movement.units)
      == (range <= criteria.max_movement)
  }

  prove if survey_days.size >= 2
      and span_long_enough(survey_days, criteria)
      and range <= criteria.max_movement {
    holds_still_with_markers(history, survey_days, markers, report_date, criteria)
      == (range + marker_move <= criteria.max_movement)
  } by {
    the_recent_period_decides(
      history, survey_days, start, range, marker_move, markers, report_date, criteria,
    )
  }

  verdict = judge(survey_days, range, marker_move, rejected_visits, report_date, criteria)
  Assessment { verdict, survey_days, recent, range }
}

fn judge(
  days: [Date],
  range: Millimeters,
  marker_move: Millimeters,
  rejected_visits: [Date],
  report_date: Date,
  criteria: Criteria,
) -> Verdict {
  if days.size < criteria.min_surveys { return :too_few_surveys }

  last = days[days.size - 1]
  if days_between(days[0], last) < max(criteria.min_days, criteria.steady_days) {
    return :watched_too_briefly
  }

  if range > criteria.max_movement { return :moving }

  // The pier may have gone with a marker, which no observation shows yet.
  if range + marker_move > criteria.max_movement { return :marker_moved }
  if days_between(last, report_date) > criteria.max_age { return :overdue }
  if rejected_visits.any(visit => last < visit <= report_date) { return :resurvey_needed }
  :stable
}

// The recent period reaches back to an observation that's at least `steady_days` before the last,
// so that a pier can't look steady just because nobody measured it for most of that time.
fn start_of_recent(days: [Date], steady_days: Days) -> Date? {
  last = try days.last()
  days[..days.size - 1].last_where(day => days_between(day, last) >= steady_days) else days[0]
}

fn range_among(observations: [Observation]) -> Millimeters {
  require observations.size > 0
  claim every a in observations {
    every b in observations { a.sunk - b.sunk <= result }
  }

  claim any a in observations {
    any b in observations { a.sunk - b.sunk == result }
  }

  sinking = observations.map(each => each.sunk)
  (some(least), some(most)) = (sinking.min(), sinking.max()) else panic("there's an observation")
  most - least
}

// An assessment depends on nothing about a marker but its heights.
pub proof fn same_heights_give_same_assessment(
  history: History,
  loads: [Date],
  rejected_visits: [Date],
  a: Map<Name, Marker>,
  b: Map<Name, Marker>,
  report_date: Date,
  criteria: Criteria,
) {
  require have_same_heights(a, b)
  claim if assess(history, loads, rejected_visits, a, report_date, criteria) returns by_a {
    if assess(history, loads, rejected_visits, b, report_date, criteria) returns by_b {
      by_a == by_b
    }
  }

  prove every start: Date {
    every move: Int {
      history.has_marker_move(a, start, report_date, move)
        == history.has_marker_move(b, start, report_date, move)
    }
  }
}
