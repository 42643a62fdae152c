// Proves that renaming loops changes no verdict, no forecast and no span. Nothing here is built.
part of track

// Whether the uploads differ only in their ids, and the same ones share an id.
pub spec fn is_renaming(a: Viaduct, b: Viaduct) -> Bool {
  a.piers == b.piers and a.loops.size == b.loops.size and every i, upload in a.loops {
    id = b.loops[i].id
    b.loops[i] == Loop { ..upload, id }
      and (every j, other in a.loops { (other.id == upload.id) == (b.loops[j].id == id) })
      and a.unreadable.any(other => other.loop_id == upload.id)
        == b.unreadable.any(other => other.loop_id == id)
  }
}

pub proof fn renaming_changes_no_verdict(
  a: Viaduct,
  b: Viaduct,
  markers: Map<Name, Marker>,
  report_date: Date,
  tolerance: Tolerance,
  criteria: Criteria,
) {
  require is_renaming(a, b)
  claim if report.build(a, markers, report_date, tolerance, criteria) returns by_a {
    if report.build(b, markers, report_date, tolerance, criteria) returns by_b {
      every i, pier in by_a.piers { pier.assessment.verdict == by_b.piers[i].assessment.verdict }
    }
  }

  if report.build(a, markers, report_date, tolerance, criteria) returns by_a {
    if report.build(b, markers, report_date, tolerance, criteria) returns by_b {
      report.each_history_has_the_right_readings(by_a, a, markers, report_date, tolerance, criteria)
      report.each_history_has_the_right_readings(by_b, b, markers, report_date, tolerance, criteria)
      prove every i, pier in a.piers {
        by_a.piers[i].assessment.verdict == by_b.piers[i].assessment.verdict
      } by {
        ours = by_a.piers[i].history
        theirs = by_b.piers[i].history
        our_visits =
          screening.screen(a, markers, report_date, tolerance).rejected_visits_to(pier.id)
        their_visits =
          screening.screen(b, markers, report_date, tolerance).rejected_visits_to(pier.id)
        renaming_keeps_readings(a, b, ours, theirs, pier.id, markers, report_date, tolerance)
        same_loops_give_each_reading(ours, theirs, a.loops, b.loops)  // none is lost
        same_loops_give_each_reading(theirs, ours, b.loops, a.loops)  // and none is gained
        renaming_keeps_rejected_visits(a, b, pier.id, markers, report_date, tolerance)
        renaming_keeps_rejected_visits(b, a, pier.id, markers, report_date, tolerance)
        stability.same_readings_give_same_verdict(
          ours, theirs, pier.loads, our_visits, their_visits, markers, report_date, criteria,
        )
      }
    }
  }
}

pub proof fn renaming_changes_no_track(
  a: Viaduct,
  b: Viaduct,
  markers: Map<Name, Marker>,
  report_date: Date,
  tolerance: Tolerance,
  criteria: Criteria,
  limits: Limits,
) {
  require is_renaming(a, b)
  claim if report.build(a, markers, report_date, tolerance, criteria) returns by_a {
    if report.build(b, markers, report_date, tolerance, criteria) returns by_b {
      if Track.of(by_a.piers, limits) returns ours {
        if Track.of(by_b.piers, limits) returns theirs { ours == theirs }
      }
    }
  }

  if report.build(a, markers, report_date, tolerance, criteria) returns by_a {
    if report.build(b, markers, report_date, tolerance, criteria) returns by_b {
      report.each_history_has_the_right_readings(by_a, a, markers, report_date, tolerance, criteria)
      report.each_history_has_the_right_readings(by_b, b, markers, report_date, tolerance, criteria)
      renaming_changes_no_verdict(a, b, markers, report_date, tolerance, criteria)
      prove every i, pier in a.piers { are_alike(by_a.piers[i], by_b.piers[i]) } by {
        ours = by_a.piers[i].history
        theirs = by_b.piers[i].history
        renaming_keeps_readings(a, b, ours, theirs, pier.id, markers, report_date, tolerance)
        same_loops_give_same_samples(ours, theirs, a.loops, b.loops, by_a.piers[i].last_load)
      }

      like_piers_give_same_track(by_a.piers, by_b.piers, limits)
    }
  }
}

// ## Each loop gives a pier the same readings, whatever it's called

spec fn taken_in(history: History, id: Name) -> [Observation] {
  history.observations.filter(each => each.reading.loop_id == id)
}

// Whether they're the same observations in the same order, but for their loop ids.
spec fn are_read_alike(a: [Observation], b: [Observation]) -> Bool {
  a.size == b.size and every i, each in a {
    b[i].date() == each.date()
      and b[i].reading.marker == each.reading.marker
      and b[i].reading.above_marker == each.reading.above_marker
      and b[i].height == each.height
  }
}

// Whether each loop gave the first history the same readings as its renamed twin gave the
// second, and they have no others.
spec fn match_by_loop(ours: History, theirs: History, a: [Loop], b: [Loop]) -> Bool {
  a.size == b.size
    and (every i in 0..a.size {
      every j in 0..a.size { (a[j].id == a[i].id) == (b[j].id == b[i].id) }
    })
    and (every each in ours.observations { is_from_first(each, a, a.size) })
    and (every each in theirs.observations { is_from_first(each, b, b.size) })
    and every i in 0..a.size {
      are_read_alike(taken_in(ours, a[i].id), taken_in(theirs, b[i].id))
    }
}

spec fn is_from_first(each: Observation, loops: [Loop], count: Int) -> Bool {
  any i, upload in loops { i < count and upload.id == each.reading.loop_id }
}

proof fn renaming_keeps_readings(
  a: Viaduct,
  b: Viaduct,
  ours: History,
  theirs: History,
  pier: Name,
  markers: Map<Name, Marker>,
  report_date: Date,
  tolerance: Tolerance,
) {
  require is_renaming(a, b)
  require a.give_readings(ours.readings(), pier, markers, report_date, tolerance)
  require b.give_readings(theirs.readings(), pier, markers, report_date, tolerance)
  require ours.is_measured_from(markers) and theirs.is_measured_from(markers)
  claim match_by_loop(ours, theirs, a.loops, b.loops)

  renaming_keeps_acceptance(a, b, markers, report_date, tolerance)
  prove every i, upload in a.loops {
    are_read_alike(taken_in(ours, upload.id), taken_in(theirs, b.loops[i].id))
  } by {
    if a.accepts(upload, markers, report_date, tolerance) {
      renaming_only_renames_sightings(upload, b.loops[i], pier, upload.legs.size)
      same_sightings_give_same_observations(ours, theirs, upload.id, b.loops[i].id, markers)
    }
  }
}

proof fn renaming_keeps_acceptance(
  a: Viaduct,
  b: Viaduct,
  markers: Map<Name, Marker>,
  report_date: Date,
  tolerance: Tolerance,
) {
  require is_renaming(a, b)
  claim every i, upload in a.loops {
    a.accepts(upload, markers, report_date, tolerance)
      == b.accepts(b.loops[i], markers, report_date, tolerance)
  }
}

spec fn differ_only_in_id(a: [Sighting], b: [Sighting]) -> Bool {
  a.size == b.size and every i, each in a { b[i] == Sighting { ..each, loop_id: b[i].loop_id } }
}

proof fn renaming_only_renames_sightings(upload: Loop, renamed: Loop, pier: Name, count: Int) {
  require renamed == Loop { ..upload, id: renamed.id }
  claim differ_only_in_id(
    screening.sightings(upload, pier, count),
    screening.sightings(renamed, pier, count),
  )

  if count > 0 {
    renaming_only_renames_sightings(upload, renamed, pier, count - 1)
  }
}

proof fn sightings_are_observations(observations: [Observation], id: Name) {
  claim screening.from_loop(observations.map(each => each.reading), id)
    == observations
      .filter(each => each.reading.loop_id == id)
      .map(each => screening.sighting(each.reading))

  if observations.size > 0 {
    sightings_are_observations(observations[..observations.size - 1], id)
  }
}

proof fn same_sightings_give_same_observations(
  ours: History,
  theirs: History,
  our_id: Name,
  their_id: Name,
  markers: Map<Name, Marker>,
) {
  require ours.is_measured_from(markers) and theirs.is_measured_from(markers)
  require differ_only_in_id(
    screening.from_loop(ours.readings(), our_id),
    screening.from_loop(theirs.readings(), their_id),
  )
  claim are_read_alike(taken_in(ours, our_id), taken_in(theirs, their_id))

  sightings_are_observations(ours.observations, our_id)
  sightings_are_observations(theirs.observations, their_id)
}

// ## So a verdict has the same readings and rejected loops to go by

proof fn same_loops_give_each_reading(ours: History, theirs: History, a: [Loop], b: [Loop]) {
  require match_by_loop(ours, theirs, a, b)
  claim theirs.has_readings_of(ours)

  prove every each in ours.observations { taken_in(ours, each.reading.loop_id).has(each) }
}

proof fn renaming_keeps_rejected_visits(
  a: Viaduct,
  b: Viaduct,
  pier: Name,
  markers: Map<Name, Marker>,
  report_date: Date,
  tolerance: Tolerance,
) {
  require is_renaming(a, b)
  claim if screening.screen(a, markers, report_date, tolerance) returns by_a {
    if screening.screen(b, markers, report_date, tolerance) returns by_b {
      every day in by_a.rejected_visits_to(pier) { by_b.rejected_visits_to(pier).has(day) }
    }
  }

  renaming_keeps_acceptance(a, b, markers, report_date, tolerance)
}

// ## And a forecast has the same samples, each as often

spec fn sample_of(each: Observation) -> (Date, Millimeters) { (each.date(), each.height) }

// How often the first `count` loops gave this date and height.
spec fn times_read(
  history: History,
  loops: [Loop],
  count: Int,
  sample: (Date, Millimeters),
) -> Int {
  history.observations.count(
    each => sample_of(each) == sample and is_from_first(each, loops, count)
  )
}

proof fn one_more_loop(history: History, loops: [Loop], at: Int, sample: (Date, Millimeters)) {
  require 0 <= at < loops.size
  claim times_read(history, loops, at + 1, sample)
    == times_read(history, loops, at, sample)
      + if any i in 0..at { loops[i].id == loops[at].id } {
        0
      } else {
        taken_in(history, loops[at].id).map(each => sample_of(each)).count_of(sample)
      }
}

proof fn same_loops_read_as_often(
  ours: History,
  theirs: History,
  a: [Loop],
  b: [Loop],
  count: Int,
  sample: (Date, Millimeters),
) {
  require match_by_loop(ours, theirs, a, b) and 0 <= count <= a.size
  claim times_read(ours, a, count, sample) == times_read(theirs, b, count, sample)

  if count > 0 {
    same_loops_read_as_often(ours, theirs, a, b, count - 1, sample)
    prove taken_in(ours, a[count - 1].id).map(each => sample_of(each))
      == taken_in(theirs, b[count - 1].id).map(each => sample_of(each))
    one_more_loop(ours, a, count - 1, sample)
    one_more_loop(theirs, b, count - 1, sample)
  }
}

proof fn all_loops_give_the_readings(
  history: History,
  loops: [Loop],
  last_load: Date?,
  sample: (Date, Millimeters),
) {
  require every each in history.observations { is_from_first(each, loops, loops.size) }
  claim readings_since(history, last_load).count_of(sample)
    == if last_load is some(load) and sample.0 <= load {
      0
    } else {
      times_read(history, loops, loops.size, sample)
    }
}

proof fn same_loops_give_same_samples(
  ours: History,
  theirs: History,
  a: [Loop],
  b: [Loop],
  last_load: Date?,
) {
  require match_by_loop(ours, theirs, a, b)
  claim is_permutation(readings_since(ours, last_load), readings_since(theirs, last_load))

  prove every sample: (Date, Millimeters) {
    readings_since(ours, last_load).count_of(sample)
      == readings_since(theirs, last_load).count_of(sample)
  } by {
    same_loops_read_as_often(ours, theirs, a, b, a.size, sample)
    all_loops_give_the_readings(ours, a, last_load, sample)
    all_loops_give_the_readings(theirs, b, last_load, sample)
  }
}

// Whether they agree on all that a span depends on.
spec fn are_alike(a: PierReport, b: PierReport) -> Bool {
  opaque
  a.id == b.id
    and a.assessment.verdict == b.assessment.verdict
    and a.last_load == b.last_load
    and is_permutation(
      readings_since(a.history, a.last_load),
      readings_since(b.history, a.last_load),
    )
}

proof fn like_piers_give_same_track(a: [PierReport], b: [PierReport], limits: Limits) {
  require a.size == b.size and every i, pier in a { are_alike(pier, b[i]) }
  claim if Track.of(a, limits) returns ours {
    if Track.of(b, limits) returns theirs { ours == theirs }
  }

  if Track.of(a, limits) returns ours {
    if Track.of(b, limits) returns theirs {
      prove every i, pier in a { ours.forecasts[i] == theirs.forecasts[i] } by {
        same_readings_give_same_forecast(pier.history, b[i].history, pier.last_load)
      }

      prove ours.spans == theirs.spans
    }
  }
}
