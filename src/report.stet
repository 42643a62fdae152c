// Puts a viaduct's loops and the markers together, into a report on every pier.
part report_proofs, correction_proofs, given_load_proofs

import time { Date }
import ./forecast { readings_since }
import ./history { History, Observation, Reading }
import ./leveling { Loop, Tolerance }
import ./markers {
  Marker, Revision, a_correction_gives_the_right_heights, have_same_heights, have_same_last_surveys,
}
import ./screening { Pier, Rejection, ScreenedLoops, Viaduct }
import ./stability { Assessment, Criteria }
import ./trends
import ./units { Millimeters, Name }

pub data PierReport {
  id: Name,
  last_load: Date?,
  history: History,
  assessment: Assessment,
  sunk: Millimeters?,
  trend: Millimeters?,
  versus_previous: Millimeters?,
  versus_next: Millimeters?,
}

pub data MarkerSurvey { marker: Name, surveyed: Date }

pub data Report {
  date: Date,
  piers: List<PierReport>,
  accepted_loops: Size,
  rejections: List<Rejection>,
  ignored_points: List<Name>,  // these are neither piers nor markers, so they may be typing errors
  later_marker_surveys: List<MarkerSurvey>,  // these don't count, but may have mistyped dates
}

pub fn Report.stable_piers(self) -> Size {
  @piers.count(pier => pier.assessment.verdict == :stable)
}

// ## How a report is made

// `markers` must have the marker of every loop.
pub fn build(
  viaduct: Viaduct,
  markers: Map<Name, Marker>,
  report_date: Date,
  tolerance: Tolerance,
  criteria: Criteria,
) -> Report {
  screened = screening.screen(viaduct, markers, report_date, tolerance)
  histories = viaduct.piers.map(pier => History.of(screened.readings_of(pier.id), markers))
  piers = List.filled_by(
    viaduct.piers.size,
    at => report_on(viaduct.piers[at], at, histories, screened, markers, report_date, criteria),
  )

  Report {
    date: report_date,
    piers,
    accepted_loops: screened.accepted,
    rejections: viaduct.unreadable + screened.rejections,
    ignored_points: ignored_points(viaduct, markers),
    later_marker_surveys: later_marker_surveys(viaduct.loops, markers, report_date),
  }
}

// `histories` has every pier's, and this one's is at `at`.
fn report_on(
  pier: Pier,
  at: Size,
  histories: [History],
  screened: ScreenedLoops,
  markers: Map<Name, Marker>,
  report_date: Date,
  criteria: Criteria,
) -> PierReport {
  history = histories[at]
  visits = screened.rejected_visits_to(pier.id)
  assessment = stability.assess(history, pier.loads, visits, markers, report_date, criteria)
  PierReport {
    id: pier.id,
    last_load: pier.loads.max(),
    history,
    assessment,
    sunk: trends.sunk(history),
    trend: trends.trend(assessment.recent),
    versus_previous: if at > 0 { trends.difference(history, histories[at - 1]) } else { none },
    versus_next: if at + 1 < histories.size {
      trends.difference(history, histories[at + 1])
    } else {
      none
    },
  }
}

fn ignored_points(viaduct: Viaduct, markers: Map<Name, Marker>) -> List<Name> {
  claim are_ignored_points(result, viaduct, markers)

  var points = Set<Name>()
  for done, upload in viaduct.loops {
    invariant every point: Name {
      points.has(point) == viaduct.loops[..done].any(each => each.legs.any(leg => leg.to == point))
    }

    points.extend(upload.legs.filter_map(leg => leg.to))
  }

  pier_ids = Set.of(viaduct.piers.map(pier => pier.id))
  prove every name: Name {
    pier_ids.has(name) == viaduct.piers.any(pier => pier.id == name)
  }

  points.keys().filter(point => not pier_ids.has(point) and not markers.has(point)).sorted()
}

fn later_marker_surveys(
  loops: [Loop],
  markers: Map<Name, Marker>,
  report_date: Date,
) -> List<MarkerSurvey> {
  claim are_later_surveys(result, loops, markers, report_date)

  names = Set.of(loops.map(upload => upload.marker)).keys().sorted()
  prove names.strictly_sorted((a, b) => a < b)
  prove every upload in loops { names.has(upload.marker) }
  prove every name in names { loops.any(upload => upload.marker == name) }

  var listed = List<MarkerSurvey>()
  for at, name in names {
    invariant listed.strictly_sorted((a, b) => a.marker < b.marker)
    invariant every each in listed {
      names[..at].has(each.marker)
        and each.surveyed > report_date
        and markers.get(each.marker) is some(marker)
        and marker.was_last_surveyed_on(each.surveyed)
    }

    invariant every done in names[..at] {
      if markers.get(done) is some(marker)
          and marker.revisions.any(revision => revision.surveyed > report_date) {
        listed.any(each => each.marker == done)
      }
    }

    if markers[name].last_surveyed() is some(surveyed) and surveyed > report_date {
      listed.push(MarkerSurvey { marker: name, surveyed })
    }
  }

  listed
}

// ## What's claimed of every report that `build` returns

pub proof fn each_history_has_the_right_readings(
  report: Report,
  viaduct: Viaduct,
  markers: Map<Name, Marker>,
  report_date: Date,
  tolerance: Tolerance,
  criteria: Criteria,
) {
  require report == build(viaduct, markers, report_date, tolerance, criteria)

  // **The right readings.** A pier's history has each adjusted reading of it from the accepted
  // loops, once, and nothing else.
  claim every pier in report.piers {
    viaduct.give_readings(pier.history.readings(), pier.id, markers, report_date, tolerance)
      and pier.history.is_measured_from(markers)
  }

  // **No pier is a reference.** No height in the report rests on one of the piers holding still.
  claim every pier in report.piers { has_no_reading_from(pier.history, viaduct.piers) }

  screened = screening.screen(viaduct, markers, report_date, tolerance)
  prove every pier in report.piers {
    viaduct.give_readings(pier.history.readings(), pier.id, markers, report_date, tolerance)
  } by {
    readings = screened.readings_of(pier.id)
    in_order = pier.history.readings()
    sorting_keeps_the_readings(
      viaduct, readings, in_order, pier.id, markers, report_date, tolerance,
    )
  }

  prove every pier in report.piers { has_no_reading_from(pier.history, viaduct.piers) } by {
    no_reading_is_from_a_pier(viaduct, pier.history, pier.id, markers, report_date, tolerance)
  }
}

pub proof fn nothing_goes_missing(
  report: Report,
  viaduct: Viaduct,
  markers: Map<Name, Marker>,
  report_date: Date,
  tolerance: Tolerance,
  criteria: Criteria,
) {
  require report == build(viaduct, markers, report_date, tolerance, criteria)

  // **No loop goes missing.** An upload is listed as rejected just when it isn't accepted.
  claim every upload in viaduct.loops {
    report.rejections.any(each => each.loop_id == upload.id)
      == not viaduct.accepts(upload, markers, report_date, tolerance)
  }

  claim every each in viaduct.unreadable { report.rejections.has(each) }

  // **No point goes missing.** One that's ignored is listed, even if its loop is rejected.
  claim are_ignored_points(report.ignored_points, viaduct, markers)

  // **No marker's survey goes missing.** If one is too late to count, its marker is listed.
  claim are_later_surveys(report.later_marker_surveys, viaduct.loops, markers, report_date)
}

pub proof fn a_stable_pier_has_earned_it(
  report: Report,
  viaduct: Viaduct,
  markers: Map<Name, Marker>,
  report_date: Date,
  tolerance: Tolerance,
  criteria: Criteria,
) {
  require report == build(viaduct, markers, report_date, tolerance, criteria)

  // **Really surveyed.** Going by the uploads alone, a stable pier was visited by loops that closed
  // on enough days between its last load and the report, and lately.
  claim every i, pier in viaduct.piers {
    if report.piers[i].assessment.verdict == :stable {
      was_surveyed_enough(
        pier,
        report.piers[i].assessment.survey_days,
        viaduct.loops,
        report_date,
        tolerance,
        criteria,
      )
    }
  }

  // **No failed survey is forgotten.** Every loop that went to a stable pier by the report's date,
  // whether it was accepted or not, is no newer than the pier's last observation.
  claim every pier in report.piers {
    if pier.assessment.verdict == :stable { is_up_to_date(pier, viaduct.loops, report_date) }
  }

  // **No sinking along with a marker.** A stable pier's range is still within the limit once you
  // add any move of any marker that it was read from in the recent period.
  claim every pier in report.piers {
    if pier.assessment.verdict == :stable {
      stays_within_limit_with_markers(pier.history, markers, report_date, criteria)
    }
  }

  each_history_has_the_right_readings(report, viaduct, markers, report_date, tolerance, criteria)
  prove every i, pier in viaduct.piers {
    found = report.piers[i]
    if found.assessment.verdict == :stable {
      was_surveyed_enough(
        pier, found.assessment.survey_days, viaduct.loops, report_date, tolerance, criteria,
      )
        and is_up_to_date(found, viaduct.loops, report_date)
        and stays_within_limit_with_markers(found.history, markers, report_date, criteria)
    }
  } by {
    what_stable_means(viaduct, pier, report.piers[i], markers, report_date, tolerance, criteria)
  }
}

pub proof fn each_figure_has_its_source(
  report: Report,
  viaduct: Viaduct,
  markers: Map<Name, Marker>,
  report_date: Date,
  tolerance: Tolerance,
  criteria: Criteria,
) {
  require report == build(viaduct, markers, report_date, tolerance, criteria)

  // Each pier is judged by its own loads and rejected loops, and by the history that's reported for
  // it.
  claim report.piers.size == viaduct.piers.size
  claim every i, pier in viaduct.piers {
    screened = screening.screen(viaduct, markers, report_date, tolerance)
    report.piers[i].is_judged_as(pier, screened, markers, report_date, criteria)
  }

  // Apart from its two lists of names, markers reach the report only through the screening, the
  // histories and the verdicts.
  claim report.date == report_date
    and screening.screen(viaduct, markers, report_date, tolerance) returns _
    and report.is_made_from(
      screening.screen(viaduct, markers, report_date, tolerance),
      viaduct,
      markers,
    )

  // The other figures come from the reported histories, so the rules in trends.stet hold of them.
  claim every i, pier in report.piers {
    pier.last_load == viaduct.piers[i].loads.max()
      and pier.sunk == trends.sunk(pier.history)
      and pier.trend == trends.trend(pier.assessment.recent)
      and pier.versus_previous
        == (if i > 0 { trends.difference(pier.history, report.piers[i - 1].history) } else { none })
      and pier.versus_next
        == (if i + 1 < report.piers.size {
          trends.difference(pier.history, report.piers[i + 1].history)
        } else {
          none
        })
  }

  // **Neighbors agree.** Each shows the same difference as the other, with the opposite sign.
  claim every i in 1..report.piers.size {
    trends.are_opposite(report.piers[i - 1].versus_next, report.piers[i].versus_previous)
  }
}

// **A correction is never movement.** The whole report is what it would have been had the corrected
// survey's figure been right from the start.
pub proof fn a_correction_gives_the_right_report(
  viaduct: Viaduct,
  corrected: Map<Name, Marker>,
  right: Map<Name, Marker>,
  name: Name,
  correction: Revision,
  report_date: Date,
  tolerance: Tolerance,
  criteria: Criteria,
) {
  require corrected.has(name) and corrected[name].is_corrected_by(correction)
  require right.has(name)
    and right[name].revisions == corrected[name].revisions_if_right(correction)
  require every other: Name { other == name or right.get(other) == corrected.get(other) }
  claim if build(viaduct, corrected, report_date, tolerance, criteria) returns report {
    if build(viaduct, right, report_date, tolerance, criteria) returns right_report {
      report == right_report
    }
  }

  prove every day: Date { corrected[name].height_on(day) == right[name].height_on(day) } by {
    a_correction_gives_the_right_heights(corrected[name], right[name], correction, day)
  }

  prove every day: Date {
    corrected[name].was_last_surveyed_on(day) == right[name].was_last_surveyed_on(day)
  } by {
    markers.a_correction_keeps_the_last_survey(corrected[name], right[name], correction, day)
  }

  same_heights_and_last_surveys_give_same_report(
    viaduct, corrected, right, report_date, tolerance, criteria,
  )
}

// ## The terms that those claims use

spec fn has_no_reading_from(history: History, piers: [Pier]) -> Bool {
  opaque
  every each in history.observations {
    every pier in piers { each.reading.marker != pier.id }
  }
}

// Whether these are just the points that a leg goes to and that are neither piers nor markers, each
// once and in order.
spec fn are_ignored_points(listed: [Name], viaduct: Viaduct, markers: Map<Name, Marker>) -> Bool {
  opaque
  listed.strictly_sorted((a, b) => a < b) and every point: Name {
    listed.has(point)
      == (viaduct.loops.any(upload => upload.legs.any(leg => leg.to == point))
        and not viaduct.piers.any(pier => pier.id == point)
        and not markers.has(point))
  }
}

// Whether these are just the loops' markers that have a survey after the report's date, each once
// with its latest, in order of name.
spec fn are_later_surveys(
  listed: [MarkerSurvey],
  loops: [Loop],
  markers: Map<Name, Marker>,
  report_date: Date,
) -> Bool {
  opaque
  listed.strictly_sorted((a, b) => a.marker < b.marker)
    and (every each in listed {
      loops.any(upload => upload.marker == each.marker)
        and each.surveyed > report_date
        and markers.get(each.marker) is some(marker)
        and marker.was_last_surveyed_on(each.surveyed)
    })
    and every upload in loops {
      if markers.get(upload.marker) is some(marker)
          and marker.revisions.any(revision => revision.surveyed > report_date) {
        listed.any(each => each.marker == upload.marker)
      }
    }
}

spec fn was_surveyed_enough(
  pier: Pier,
  days: [Date],
  loops: [Loop],
  report_date: Date,
  tolerance: Tolerance,
  criteria: Criteria,
) -> Bool {
  opaque
  days.size >= criteria.min_surveys
    and days.strictly_sorted((a, b) => a < b)
    and time.days_between(days[days.size - 1], report_date) <= criteria.max_age
    and every day in days {
      day <= report_date
        and (every load in pier.loads { load < day })
        and any upload in loops { upload.date == day and measures(upload, pier.id, tolerance) }
    }
}

spec fn measures(upload: Loop, pier: Name, tolerance: Tolerance) -> Bool {
  leveling.closes(upload, tolerance) and upload.visits(pier)
}

spec fn is_up_to_date(pier: PierReport, loops: [Loop], report_date: Date) -> Bool {
  opaque
  pier.history.observations.last() is some(last) and every upload in loops {
    if upload.date <= report_date and upload.visits(pier.id) { upload.date <= last.date() }
  }
}

// Whether the pier's recent readings stay within the limit of each other once you add the move of
// any marker that they came from, between the pier's last reading from it and any day up to
// `report_date`.
spec fn stays_within_limit_with_markers(
  history: History,
  markers: Map<Name, Marker>,
  report_date: Date,
  criteria: Criteria,
) -> Bool {
  opaque
  every last in history.observations {
    every day: Date {
      if is_recent(last, history, criteria)
          and history.is_last_from_its_marker(last)
          and last.date() <= day <= report_date {
        markers.get(last.reading.marker) is some(marker)
          and marker.move_between(last.date(), day) is some(move)
          and has_recent_range_within(history, criteria, criteria.max_movement.units - move)
      }
    }
  }
}

spec fn has_recent_range_within(history: History, criteria: Criteria, limit: Int) -> Bool {
  every a in history.observations {
    every b in history.observations {
      if is_recent(a, history, criteria) and is_recent(b, history, criteria) {
        a.height.units - b.height.units <= limit
      }
    }
  }
}

// An observation is recent unless a later one is already a whole recent period before the last.
spec fn is_recent(each: Observation, history: History, criteria: Criteria) -> Bool {
  opaque
  history.observations.last() is some(last) and every later in history.observations {
    if each.date() < later.date() < last.date() {
      time.days_between(later.date(), last.date()) < criteria.steady_days
    }
  }
}

spec fn PierReport.is_judged_as(
  self,
  pier: Pier,
  screened: ScreenedLoops,
  markers: Map<Name, Marker>,
  report_date: Date,
  criteria: Criteria,
) -> Bool {
  visits = screened.rejected_visits_to(pier.id)
  @id == pier.id
    and stability.assess(@history, pier.loads, visits, markers, report_date, criteria) returns _
    and @assessment
      == stability.assess(@history, pier.loads, visits, markers, report_date, criteria)
}

spec fn Report.is_made_from(
  self,
  screened: ScreenedLoops,
  viaduct: Viaduct,
  markers: Map<Name, Marker>,
) -> Bool {
  opaque
  @accepted_loops == screened.accepted
    and @rejections == viaduct.unreadable + screened.rejections
    and @piers.size == viaduct.piers.size
    and every i, pier in viaduct.piers {
      History.of(screened.readings_of(pier.id), markers) returns _
        and @piers[i].history == History.of(screened.readings_of(pier.id), markers)
    }
}
