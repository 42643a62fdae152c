// The lemmas that report.stet's claims rest on.
part of report

// It's still the accepted loops' readings once they're sorted into a history.
proof fn sorting_keeps_the_readings(
  surveys: Surveys,
  readings: [Reading],
  in_order: [Reading],
  point: Name,
  markers: Map<Name, Marker>,
  date: Date,
  tolerance: Tolerance,
) {
  require surveys.give_readings(readings, point, markers, date, tolerance)
  require is_permutation(in_order, readings)
  require every day: Date {
    every id: Name {
      history.taken_by(in_order, day, id) == history.taken_by(readings, day, id)
    }
  }

  claim surveys.give_readings(in_order, point, markers, date, tolerance)

  prove every survey in surveys.loops {
    if surveys.accepts(survey, markers, date, tolerance) {
      screening.from_loop(in_order, survey.id) == screening.from_loop(readings, survey.id)
    }
  } by {
    a_loop_has_one_date(readings, survey.date, survey.id)
    a_loop_has_one_date(in_order, survey.date, survey.id)
  }
}

proof fn is_among_its_loops(readings: [Reading], reading: Reading) {
  require readings.has(reading)
  claim screening.from_loop(readings, reading.loop_id).has(screening.sighting(reading))
}

proof fn a_loop_has_one_date(readings: [Reading], day: Date, id: Name) {
  require every reading in readings {
    if reading.loop_id == id { reading.date == day }
  }

  claim readings.filter(reading => reading.loop_id == id) == history.taken_by(readings, day, id)
}

proof fn every_observation_was_measured(
  surveys: Surveys,
  history: History,
  pier: Name,
  markers: Map<Name, Marker>,
  date: Date,
  tolerance: Tolerance,
) {
  require surveys.give_readings(history.readings(), pier, markers, date, tolerance)
  claim every each in history.observations {
    each.date() <= date and any survey in surveys.loops {
      survey.date == each.date() and measures(survey, pier, tolerance)
    }
  } by {
    is_among_its_loops(history.readings(), each.reading)
  }
}

// Like `was_surveyed_enough`, but going by the pier's history.
spec fn was_observed_enough(
  found: PierReport,
  loads: [Date],
  date: Date,
  criteria: Criteria,
) -> Bool {
  opaque
  days = found.assessment.days_observed
  days.size >= criteria.min_observations
    and days.strictly_sorted((a, b) => a < b)
    and time.days_between(days[days.size - 1], date) <= criteria.max_age
    and every day in days {
      (every load in loads { load < day })
        and any each in found.history.observations { each.date() == day }
    }
}

proof fn a_stable_pier_was_surveyed(
  surveys: Surveys,
  pier: Pier,
  found: PierReport,
  markers: Map<Name, Marker>,
  date: Date,
  tolerance: Tolerance,
  criteria: Criteria,
) {
  require surveys.give_readings(found.history.readings(), pier.id, markers, date, tolerance)
  require was_observed_enough(found, pier.loads, date, criteria)
  claim was_surveyed_enough(
    pier, found.assessment.days_observed, surveys.loops, date, tolerance, criteria,
  )

  every_observation_was_measured(surveys, found.history, pier.id, markers, date, tolerance)
}

spec fn Report.is_made_from(
  self,
  screened: SortedLoops,
  surveys: Surveys,
  markers: Map<Name, Marker>,
) -> Bool {
  opaque
  @accepted_loops == screened.accepted
    and @rejections == surveys.unreadable + screened.rejections
    and unknown_points(screened, surveys.piers, markers) returns _
    and @unknown_points == unknown_points(screened, surveys.piers, markers)
    and @piers.size == surveys.piers.size
    and every i, pier in surveys.piers {
      History.of(screened.readings_of(pier.id), markers) returns _
        and @piers[i].history == History.of(screened.readings_of(pier.id), markers)
    }
}

proof fn same_names_give_same_unknown_points(
  screened: SortedLoops,
  piers: [Pier],
  a: Map<Name, Marker>,
  b: Map<Name, Marker>,
) {
  require every name: Name { a.has(name) == b.has(name) }
  claim if unknown_points(screened, piers, a) returns by_a {
    if unknown_points(screened, piers, b) returns by_b { by_a == by_b }
  }
}

proof fn same_heights_give_same_parts(
  by_a: Report,
  by_b: Report,
  screened: SortedLoops,
  surveys: Surveys,
  a: Map<Name, Marker>,
  b: Map<Name, Marker>,
) {
  require have_same_heights(a, b)
  require by_a.is_made_from(screened, surveys, a) and by_b.is_made_from(screened, surveys, b)
  claim by_a.accepted_loops == by_b.accepted_loops and by_a.rejections == by_b.rejections
  claim by_a.unknown_points == by_b.unknown_points by {
    same_names_give_same_unknown_points(screened, surveys.piers, a, b)
  }

  claim every i, pier in surveys.piers { by_a.piers[i].history == by_b.piers[i].history } by {
    history.same_heights_give_same_history(screened.readings_of(pier.id), a, b)
  }
}

proof fn same_heights_give_same_report(
  surveys: Surveys,
  a: Map<Name, Marker>,
  b: Map<Name, Marker>,
  date: Date,
  tolerance: Tolerance,
  criteria: Criteria,
) {
  require have_same_heights(a, b)
  claim if build(surveys, a, date, tolerance, criteria) returns by_a {
    if build(surveys, b, date, tolerance, criteria) returns by_b { by_a == by_b }
  }

  if build(surveys, a, date, tolerance, criteria) returns by_a {
    if build(surveys, b, date, tolerance, criteria) returns by_b {
      screening.same_heights_give_same_screening(surveys, a, b, date, tolerance)
      screened = screening.sort_out(surveys, a, date, tolerance)
      same_heights_give_same_parts(by_a, by_b, screened, surveys, a, b)
      prove every i in 0..surveys.piers.size {
        by_a.piers[i].assessment == by_b.piers[i].assessment
      }
    }
  }
}
