// Puts a viaduct's loops and the markers together, into a report on every pier.
part report_proofs, renaming, given_load

import time { Date }
import ./forecast { readings_since }
import ./history { History, Observation, Reading }
import ./leveling { Loop, Tolerance }
import ./markers {
  Marker, Revision, a_correction_gives_the_right_heights, have_same_heights, have_same_last_surveys,
}
import ./screening { Pier, Rejection, ScreenedLoops, Viaduct }
import ./stability { Assessment, Criteria }
import ./trends
import ./units { Millimeters, Name }

pub data PierReport {
  id: Name,
  last_load: Date?,
  history: History,
  assessment: Assessment,
  sunk: Millimeters?,
  trend: Millimeters?,
  versus_previous: Millimeters?,
  versus_next: Millimeters?,
}

pub data MarkerSurvey { marker: Name, surveyed: Date }

pub data Report {
  date: Date,
  piers: List<PierReport>,
  accepted_loops: Size,
  rejections: List<Rejection>,
  ignored_points: List<Name>,  // these are neither piers nor markers, so they may be typing errors
  later_marker_surveys: List<MarkerSurvey>,  // these don't count, but may have mistyped dates
}

pub fn Report.stable_piers(self) -> Size {
  @piers.count(pier => pier.assessment.verdict == :stable)
}

spec fn was_surveyed_enough(
  pier: Pier,
  days: [Date],
  loops: [Loop],
  report_date: Date,
  tolerance: Tolerance,
  criteria: Criteria,
) -> Bool {
  opaque
  days.size >= criteria.min_surveys
    and days.strictly_sorted((a, b) => a < b)
    and time.days_between(days[days.size - 1], report_date) <= criteria.max_age
    and every day in days {
      day <= report_date
        and (every load in pier.loads { load < day })
        and any upload in loops { upload.date == day and measures(upload, pier.id, tolerance) }
    }
}

spec fn measures(upload: Loop, pier: Name, tolerance: Tolerance) -> Bool {
  leveling.closes(upload, tolerance) and upload.visits(pier)
}

spec fn has_no_reading_from(history: History, piers: [Pier]) -> Bool {
  opaque
  every each in history.observations {
    every pier in piers { each.reading.marker != pier.id }
  }
}

spec fn is_up_to_date(pier: PierReport, loops: [Loop], report_date: Date) -> Bool {
  opaque
  pier.history.observations.last() is some(last) and every upload in loops {
    if upload.date <= report_date and upload.visits(pier.id) { upload.date <= last.date() }
  }
}

// Whether the pier's recent readings stay within the limit of each other once you add the move of
// any marker that they came from, between the pier's last reading from it and any day up to
// `report_date`.
spec fn stays_within_limit_with_markers(
  history: History,
  markers: Map<Name, Marker>,
  report_date: Date,
  criteria: Criteria,
) -> Bool {
  opaque
  every last in history.observations {
    every day: Date {
      if is_recent(last, history, criteria)
          and history.is_last_from_its_marker(last)
          and last.date() <= day <= report_date {
        markers.get(last.reading.marker) is some(marker)
          and marker.move_between(last.date(), day) is some(move)
          and has_recent_range_within(history, criteria, criteria.max_movement.units - move)
      }
    }
  }
}

spec fn has_recent_range_within(history: History, criteria: Criteria, limit: Int) -> Bool {
  every a in history.observations {
    every b in history.observations {
      if is_recent(a, history, criteria) and is_recent(b, history, criteria) {
        a.height.units - b.height.units <= limit
      }
    }
  }
}

// An observation is recent unless a later one is already a whole recent period before the last.
spec fn is_recent(each: Observation, history: History, criteria: Criteria) -> Bool {
  opaque
  history.observations.last() is some(last) and every later in history.observations {
    if each.date() < later.date() < last.date() {
      time.days_between(later.date(), last.date()) < criteria.steady_days
    }
  }
}

// Whether these are just the points that a leg goes to and that are neither piers nor markers, each
// once and in order.
spec fn are_ignored_points(listed: [Name], viaduct: Viaduct, markers: Map<Name, Marker>) -> Bool {
  opaque
  listed.strictly_sorted((a, b) => a < b) and every point: Name {
    listed.has(point)
      == (viaduct.loops.any(upload => upload.legs.any(leg => leg.to == point))
        and not viaduct.piers.any(pier => pier.id == point)
        and not markers.has(point))
  }
}

// Whether these are just the loops' markers that have a survey after the report's date, each once
// with its latest, in order of name.
spec fn are_later_surveys(
  listed: [MarkerSurvey],
  loops: [Loop],
  markers: Map<Name, Marker>,
  report_date: Date,
) -> Bool {
  opaque
  listed.strictly_sorted((a, b) => a.marker < b.marker)
    and (every each in listed {
      loops.any(upload => upload.marker == each.marker)
        and each.surveyed > report_date
        and markers.get(each.marker) is some(marker)
        and marker.was_last_surveyed_on(each.surveyed)
    })
    and every upload in loops {
      if markers.get(upload.marker) is some(marker)
          and marker.revisions.any(revision => revision.surveyed > report_date) {
        listed.any(each => each.marker == upload.marker)
      }
    }
}

// `markers` must have the marker of every loop.
pub fn build(
  viaduct: Viaduct,
  markers: Map<Name, Marker>,
  report_date: Date,
  tolerance: Tolerance,
  criteria: Criteria,
) -> Report {
  // **The right readings.** A pier's history has each adjusted reading of it from the accepted
  // loops, once, and nothing else.
  claim every pier in result.piers {
    viaduct.give_readings(pier.history.readings(), pier.id, markers, report_date, tolerance)
      and pier.history.is_measured_from(markers)
  }

  // **No pier is a reference.** No height in the report rests on one of the piers holding still.
  claim every pier in result.piers { has_no_reading_from(pier.history, viaduct.piers) }

  // **No loop goes missing.** Every other upload is listed as rejected, and no accepted one is.
  claim every upload in viaduct.loops {
    result.rejections.any(each => each.loop_id == upload.id)
      == not viaduct.accepts(upload, markers, report_date, tolerance)
  }

  claim every each in viaduct.unreadable { result.rejections.has(each) }

  // **No point goes missing.** One that's ignored is listed, even if its loop is rejected.
  claim are_ignored_points(result.ignored_points, viaduct, markers)

  // **No marker's survey goes missing.** If one is too late to count, its marker is listed.
  claim are_later_surveys(result.later_marker_surveys, viaduct.loops, markers, report_date)

  // Each pier is judged by its own loads and rejected loops, and by the history that's reported for
  // it.
  claim result.piers.size == viaduct.piers.size
  claim every i, pier in viaduct.piers {
    found = result.piers[i]
    visits = screening.screen(viaduct, markers, report_date, tolerance).rejected_visits_to(pier.id)
    found.id == pier.id
      and stability.assess(
        found.history, pier.loads, visits, markers, report_date, criteria,
      ) returns _
      and found.assessment
        == stability.assess(found.history, pier.loads, visits, markers, report_date, criteria)
  }

  // **Really surveyed.** Going by the uploads alone, a stable pier was visited by loops that closed
  // on enough days between its latest load and the report, and lately.
  claim every i, pier in viaduct.piers {
    if result.piers[i].assessment.verdict == :stable {
      was_surveyed_enough(
        pier,
        result.piers[i].assessment.survey_days,
        viaduct.loops,
        report_date,
        tolerance,
        criteria,
      )
    }
  }

  // **No failed survey is forgotten.** Every loop that went to a stable pier by the report's date,
  // whether it was accepted or not, is no newer than the pier's last observation.
  claim every pier in result.piers {
    if pier.assessment.verdict == :stable { is_up_to_date(pier, viaduct.loops, report_date) }
  }

  // **No sinking along with a marker.** A stable pier's range is still within the limit once you
  // add any move of any marker that it was read from in the recent period.
  claim every pier in result.piers {
    if pier.assessment.verdict == :stable {
      stays_within_limit_with_markers(pier.history, markers, report_date, criteria)
    }
  }

  // Apart from its two lists of names, markers reach the report only through the screening, the
  // histories and the verdicts.
  claim result.date == report_date
    and screening.screen(viaduct, markers, report_date, tolerance) returns _
    and result.is_made_from(
      screening.screen(viaduct, markers, report_date, tolerance),
      viaduct,
      markers,
    )

  // The other figures come from the reported histories, so the rules in trends.stet hold of them.
  claim every i, pier in result.piers {
    pier.last_load == viaduct.piers[i].loads.max()
      and pier.sunk == trends.sunk(pier.history)
      and pier.trend == trends.trend(pier.assessment.recent)
      and pier.versus_previous
        == (if i > 0 { trends.difference(pier.history, result.piers[i - 1].history) } else { none })
      and pier.versus_next
        == (if i + 1 < result.piers.size {
          trends.difference(pier.history, result.piers[i + 1].history)
        } else {
          none
        })
  }

  // **Neighbors agree.** Each shows the same difference as the other, with the opposite sign.
  claim every i in 1..result.piers.size {
    trends.are_opposite(result.piers[i - 1].versus_next, result.piers[i].versus_previous)
  }

  screened = screening.screen(viaduct, markers, report_date, tolerance)
  histories = viaduct.piers.map(pier => History.of(screened.readings_of(pier.id), markers))
  prove every i, pier in viaduct.piers {
    viaduct.give_readings(histories[i].readings(), pier.id, markers, report_date, tolerance)
  } by {
    sorting_keeps_the_readings(
      viaduct,
      screened.readings_of(pier.id),
      histories[i].readings(),
      pier.id,
      markers,
      report_date,
      tolerance,
    )
  }

  piers = List.filled_by(
    viaduct.piers.size,
    at => report_on(viaduct.piers[at], at, histories, screened, markers, report_date, criteria),
  )
  prove every i, pier in viaduct.piers {
    if piers[i].assessment.verdict == :stable {
      was_surveyed_enough(
        pier,
        piers[i].assessment.survey_days,
        viaduct.loops,
        report_date,
        tolerance,
        criteria,
      )
    }
  } by {
    a_stable_pier_was_surveyed(viaduct, pier, piers[i], markers, report_date, tolerance, criteria)
  }

  prove every i, pier in viaduct.piers { has_no_reading_from(piers[i].history, viaduct.piers) } by {
    no_reading_is_from_a_pier(viaduct, piers[i].history, pier.id, markers, report_date, tolerance)
  }

  prove every i, pier in viaduct.piers {
    if piers[i].assessment.verdict == :stable {
      is_up_to_date(piers[i], viaduct.loops, report_date)
    }
  } by {
    no_loop_is_newer(
      viaduct,
      piers[i],
      screened.rejected_visits_to(pier.id),
      markers,
      report_date,
      tolerance,
    )
  }

  Report {
    date: report_date,
    piers,
    accepted_loops: screened.accepted,
    rejections: viaduct.unreadable + screened.rejections,
    ignored_points: ignored_points(viaduct, markers),
    later_marker_surveys: later_marker_surveys(viaduct.loops, markers, report_date),
  }
}

fn ignored_points(viaduct: Viaduct, markers: Map<Name, Marker>) -> List<Name> {
  claim are_ignored_points(result, viaduct, markers)

  var points = Set<Name>()
  for done, upload in viaduct.loops {
    invariant every point: Name {
      points.has(point) == viaduct.loops[..done].any(each => each.legs.any(leg => leg.to == point))
    }

    points.extend(upload.legs.filter_map(leg => leg.to))
  }

  pier_ids = Set.of(viaduct.piers.map(pier => pier.id))
  prove every name: Name {
    pier_ids.has(name) == viaduct.piers.any(pier => pier.id == name)
  }

  points.keys().filter(point => not pier_ids.has(point) and not markers.has(point)).sorted()
}

fn later_marker_surveys(
  loops: [Loop],
  markers: Map<Name, Marker>,
  report_date: Date,
) -> List<MarkerSurvey> {
  claim are_later_surveys(result, loops, markers, report_date)

  names = Set.of(loops.map(upload => upload.marker)).keys().sorted()
  prove names.strictly_sorted((a, b) => a < b)
  prove every upload in loops { names.has(upload.marker) }
  prove every name in names { loops.any(upload => upload.marker == name) }

  var listed = List<MarkerSurvey>()
  for at, name in names {
    invariant listed.strictly_sorted((a, b) => a.marker < b.marker)
    invariant every each in listed {
      names[..at].has(each.marker)
        and each.surveyed > report_date
        and markers.get(each.marker) is some(marker)
        and marker.was_last_surveyed_on(each.surveyed)
    }

    invariant every done in names[..at] {
      if markers.get(done) is some(marker)
          and marker.revisions.any(revision => revision.surveyed > report_date) {
        listed.any(each => each.marker == done)
      }
    }

    if markers[name].last_surveyed() is some(surveyed) and surveyed > report_date {
      listed.push(MarkerSurvey { marker: name, surveyed })
    }
  }

  listed
}

fn report_on(
  pier: Pier,
  at: Size,
  histories: [History],
  screened: ScreenedLoops,
  markers: Map<Name, Marker>,
  report_date: Date,
  criteria: Criteria,
) -> PierReport {
  proved require at < histories.size and histories[at].is_measured_from(markers)
  claim result.history == histories[at]
  claim if result.assessment.verdict == :stable {
    was_observed_enough(result, pier.loads, report_date, criteria)
  }

  claim if result.assessment.verdict == :stable {
    has_no_later_visit(result.history, screened.rejected_visits_to(pier.id), report_date)
  }

  claim if result.assessment.verdict == :stable {
    stays_within_limit_with_markers(result.history, markers, report_date, criteria)
  }

  history = histories[at]
  rejected_visits = screened.rejected_visits_to(pier.id)
  assessment =
    stability.assess(history, pier.loads, rejected_visits, markers, report_date, criteria)

  // A stable pier's last observation is on the last of the days that it was judged by.
  prove if assessment.verdict == :stable {
    history.observations.last()?.date() == assessment.survey_days.last()
  }

  prove if assessment.verdict == :stable {
    stays_within_limit_with_markers(history, markers, report_date, criteria)
  } by {
    recent_markers_were_counted(history, assessment.survey_days, markers, report_date, criteria)
  }

  PierReport {
    id: pier.id,
    last_load: pier.loads.max(),
    history,
    assessment,
    sunk: trends.sunk(history),
    trend: trends.trend(assessment.recent),
    versus_previous: if at > 0 { trends.difference(history, histories[at - 1]) } else { none },
    versus_next: if at + 1 < histories.size {
      trends.difference(history, histories[at + 1])
    } else {
      none
    },
  }
}

// **A correction is never movement.** The whole report is what it would have been had the corrected
// survey's figure been right from the start.
pub proof fn a_correction_gives_the_right_report(
  viaduct: Viaduct,
  corrected: Map<Name, Marker>,
  right: Map<Name, Marker>,
  name: Name,
  correction: Revision,
  report_date: Date,
  tolerance: Tolerance,
  criteria: Criteria,
) {
  require corrected.has(name) and corrected[name].is_corrected_by(correction)
  require right.has(name)
    and right[name].revisions == corrected[name].revisions_if_right(correction)
  require every other: Name { other == name or right.get(other) == corrected.get(other) }
  claim if build(viaduct, corrected, report_date, tolerance, criteria) returns report {
    if build(viaduct, right, report_date, tolerance, criteria) returns right_report {
      report == right_report
    }
  }

  prove every day: Date { corrected[name].height_on(day) == right[name].height_on(day) } by {
    a_correction_gives_the_right_heights(corrected[name], right[name], correction, day)
  }

  prove every day: Date {
    corrected[name].was_last_surveyed_on(day) == right[name].was_last_surveyed_on(day)
  } by {
    markers.a_correction_keeps_the_last_survey(corrected[name], right[name], correction, day)
  }

  same_heights_give_same_report(viaduct, corrected, right, report_date, tolerance, criteria)
}
