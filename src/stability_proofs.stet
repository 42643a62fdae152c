// The lemmas that stability.stet's claims rest on.
part of stability

// An earlier start only adds readings and markers, so if any start will do, the latest one does.
proof fn the_recent_period_decides(
  history: History,
  days: [Date],
  start: Date,
  range: Millimeters,
  marker_move: Millimeters,
  markers: Map<Name, Marker>,
  report_date: Date,
  criteria: Criteria,
) {
  require any i in 0..days.size - 1 { days[i] == start }
  require days_between(start, days[days.size - 1]) >= criteria.steady_days
  require every i in 0..days.size - 1 {
    if days_between(days[i], days[days.size - 1]) >= criteria.steady_days { days[i] <= start }
  }

  require is_within_limit_since(history, start, range.units)
  require not is_within_limit_since(history, start, range.units - 1)
  require range <= criteria.max_movement
  require every move: Int {
    if history.has_marker_move(markers, start, report_date, move) { move <= marker_move.units }
  }

  require marker_move == 0
    or history.has_marker_move(markers, start, report_date, marker_move.units)
  claim holds_still_with_markers(history, days, markers, report_date, criteria)
    == (range.units + marker_move.units <= criteria.max_movement.units)

  prove every earlier: Date {
    if earlier <= start and marker_move != 0 {
      history.has_marker_move(markers, earlier, report_date, marker_move.units)
    }
  }
}

// A verdict depends neither on the readings' loop ids nor on their order within a day.
pub proof fn same_readings_give_same_verdict(
  a: History,
  b: History,
  loads: [Date],
  a_visits: [Date],
  b_visits: [Date],
  markers: Map<Name, Marker>,
  report_date: Date,
  criteria: Criteria,
) {
  require a.has_readings_of(b) and b.has_readings_of(a)
  require a.is_measured_from(markers) and b.is_measured_from(markers)
  require every day: Date { a_visits.has(day) == b_visits.has(day) }
  claim if assess(a, loads, a_visits, markers, report_date, criteria) returns by_a {
    if assess(b, loads, b_visits, markers, report_date, criteria) returns by_b {
      by_a.verdict == by_b.verdict
    }
  }

  if assess(a, loads, a_visits, markers, report_date, criteria) returns by_a {
    if assess(b, loads, b_visits, markers, report_date, criteria) returns by_b {
      same_readings_give_same_days(a, b, loads, by_a.survey_days, by_b.survey_days)
      same_readings_hold_still_alike(a, b, by_a.survey_days, markers, report_date, criteria)
      same_readings_hold_still_alike(b, a, by_a.survey_days, markers, report_date, criteria)
      prove verdict_due(a, by_a.survey_days, a_visits, markers, report_date, criteria)
        == verdict_due(b, by_a.survey_days, b_visits, markers, report_date, criteria)
    }
  }
}

proof fn same_readings_give_same_days(
  a: History,
  b: History,
  loads: [Date],
  a_days: [Date],
  b_days: [Date],
) {
  require a.has_readings_of(b) and b.has_readings_of(a)
  require lists_survey_days(a_days, a, loads) and lists_survey_days(b_days, b, loads)
  claim a_days == b_days

  same_members_sorted(a_days, b_days, (x, y) => x < y)
}

proof fn same_readings_hold_still_alike(
  a: History,
  b: History,
  days: [Date],
  markers: Map<Name, Marker>,
  report_date: Date,
  criteria: Criteria,
) {
  require a.has_readings_of(b) and b.has_readings_of(a)
  require a.is_measured_from(markers) and b.is_measured_from(markers)
  claim if holds_still(a, days, criteria.steady_days, criteria.max_movement.units) {
    holds_still(b, days, criteria.steady_days, criteria.max_movement.units)
  }

  claim if holds_still_with_markers(a, days, markers, report_date, criteria) {
    holds_still_with_markers(b, days, markers, report_date, criteria)
  }

  prove every theirs in b.observations {
    any ours in a.observations {
      ours.date() == theirs.date() and ours.height == theirs.height
    }
  }

  prove every start: Date {
    every move: Int {
      if b.has_marker_move(markers, start, report_date, move) {
        a.has_marker_move(markers, start, report_date, move)
      }
    }
  }
}
