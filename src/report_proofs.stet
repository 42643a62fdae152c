// The lemmas that report.stet's claims rest on.
part of report

// It's still the accepted loops' readings once they're sorted into a history.
proof fn sorting_keeps_the_readings(
  viaduct: Viaduct,
  readings: [Reading],
  in_order: [Reading],
  point: Name,
  markers: Map<Name, Marker>,
  report_date: Date,
  tolerance: Tolerance,
) {
  require viaduct.give_readings(readings, point, markers, report_date, tolerance)
  require is_permutation(in_order, readings)
  require every day: Date {
    every id: Name {
      history.taken_by(in_order, day, id) == history.taken_by(readings, day, id)
    }
  }

  claim viaduct.give_readings(in_order, point, markers, report_date, tolerance)

  prove every upload in viaduct.loops {
    if viaduct.accepts(upload, markers, report_date, tolerance) {
      screening.from_loop(in_order, upload.id) == screening.from_loop(readings, upload.id)
    }
  } by {
    a_loop_has_one_date(readings, upload.date, upload.id)
    a_loop_has_one_date(in_order, upload.date, upload.id)
  }
}

proof fn is_among_its_loops(readings: [Reading], reading: Reading) {
  require readings.has(reading)
  claim screening.from_loop(readings, reading.loop_id).has(screening.sighting(reading))
}

proof fn a_loop_has_one_date(readings: [Reading], day: Date, id: Name) {
  require every reading in readings {
    if reading.loop_id == id { reading.date == day }
  }

  claim readings.filter(reading => reading.loop_id == id) == history.taken_by(readings, day, id)
}

proof fn every_observation_was_measured(
  viaduct: Viaduct,
  history: History,
  pier: Name,
  markers: Map<Name, Marker>,
  report_date: Date,
  tolerance: Tolerance,
) {
  require viaduct.give_readings(history.readings(), pier, markers, report_date, tolerance)
  claim every each in history.observations {
    each.date() <= report_date and any upload in viaduct.loops {
      upload.date == each.date() and measures(upload, pier, tolerance)
    }
  } by {
    is_among_its_loops(history.readings(), each.reading)
  }
}

// What the verdict says of a pier's history holds of the uploads too.
proof fn what_stable_means(
  viaduct: Viaduct,
  pier: Pier,
  found: PierReport,
  markers: Map<Name, Marker>,
  report_date: Date,
  tolerance: Tolerance,
  criteria: Criteria,
) {
  require viaduct.give_readings(found.history.readings(), pier.id, markers, report_date, tolerance)
  require found.history.is_measured_from(markers) and found.assessment.verdict == :stable

  spec screened = screening.screen(viaduct, markers, report_date, tolerance)

  require found.is_judged_as(pier, screened, markers, report_date, criteria)

  spec days = found.assessment.survey_days
  claim was_surveyed_enough(pier, days, viaduct.loops, report_date, tolerance, criteria)
  claim is_up_to_date(found, viaduct.loops, report_date)
  claim stays_within_limit_with_markers(found.history, markers, report_date, criteria)

  // Its last observation is on the last of the days that it was judged by.
  prove found.history.observations.last()?.date() == days.last()

  visits = screened.rejected_visits_to(pier.id)
  every_observation_was_measured(viaduct, found.history, pier.id, markers, report_date, tolerance)
  no_loop_is_newer(viaduct, found, visits, markers, report_date, tolerance)
  recent_markers_were_counted(found.history, days, markers, report_date, criteria)
}

proof fn no_reading_is_from_a_pier(
  viaduct: Viaduct,
  history: History,
  pier: Name,
  markers: Map<Name, Marker>,
  report_date: Date,
  tolerance: Tolerance,
) {
  require viaduct.give_readings(history.readings(), pier, markers, report_date, tolerance)
  claim has_no_reading_from(history, viaduct.piers)

  prove every each in history.observations {
    every other in viaduct.piers { each.reading.marker != other.id }
  } by {
    is_among_its_loops(history.readings(), each.reading)
  }
}

spec fn has_no_later_visit(history: History, visits: [Date], report_date: Date) -> Bool {
  opaque
  history.observations.last() is some(last)
    and every day in visits { not last.date() < day <= report_date }
}

// A loop that went to the pier either gave it a reading, or is among its rejected visits.
proof fn no_loop_is_newer(
  viaduct: Viaduct,
  pier: PierReport,
  rejected_visits: [Date],
  markers: Map<Name, Marker>,
  report_date: Date,
  tolerance: Tolerance,
) {
  require viaduct.give_readings(pier.history.readings(), pier.id, markers, report_date, tolerance)
  require every upload in viaduct.loops {
    if upload.visits(pier.id) and not viaduct.accepts(upload, markers, report_date, tolerance) {
      rejected_visits.has(upload.date)
    }
  }

  require has_no_later_visit(pier.history, rejected_visits, report_date)
  claim is_up_to_date(pier, viaduct.loops, report_date)

  prove every upload in viaduct.loops {
    if upload.visits(pier.id) and viaduct.accepts(upload, markers, report_date, tolerance) {
      any each in pier.history.observations { each.date() == upload.date }
    }
  } by {
    a_visit_gives_a_reading(pier.history, upload, pier.id)
  }
}

proof fn a_visit_gives_a_reading(history: History, upload: Loop, pier: Name) {
  require upload.visits(pier)
  require screening.from_loop(history.readings(), upload.id)
    == screening.sightings(upload, pier, upload.legs.size)
  claim any each in history.observations { each.date() == upload.date }
}

proof fn recent_markers_were_counted(
  history: History,
  days: [Date],
  markers: Map<Name, Marker>,
  report_date: Date,
  criteria: Criteria,
) {
  require history.is_measured_from(markers)
  require days.strictly_sorted((a, b) => a < b)
    and history.observations.last()?.date() == days.last()
  require every day in days {
    any each in history.observations { each.date() == day }
  }

  require stability.holds_still_with_markers(history, days, markers, report_date, criteria)
  claim stays_within_limit_with_markers(history, markers, report_date, criteria)

  prove every i in 0..days.size - 1 {
    every each in history.observations {
      if time.days_between(days[i], days[days.size - 1]) >= criteria.steady_days
          and is_recent(each, history, criteria) {
        each.date() >= days[i]
      }
    }
  }

  prove every last in history.observations {
    every day: Date {
      if history.is_last_from_its_marker(last) and last.date() <= day <= report_date {
        markers.get(last.reading.marker) is some(marker)
          and marker.move_between(last.date(), day) is some(move)
          and every start in days {
            if start <= last.date() { history.has_marker_move(markers, start, report_date, move) }
          }
      }
    }
  }
}

// The histories and the loops' fates depend neither on the piers' loads, nor on anything about a
// marker but its heights.
proof fn same_loops_and_heights_give_same_histories(
  by_a: Report,
  by_b: Report,
  a: Viaduct,
  b: Viaduct,
  a_markers: Map<Name, Marker>,
  b_markers: Map<Name, Marker>,
  screened: ScreenedLoops,
) {
  require screening.differ_only_in_loads(a, b) and have_same_heights(a_markers, b_markers)
  require by_a.is_made_from(screened, a, a_markers) and by_b.is_made_from(screened, b, b_markers)
  claim by_a.accepted_loops == by_b.accepted_loops and by_a.rejections == by_b.rejections
  claim every i, pier in a.piers { by_a.piers[i].history == by_b.piers[i].history } by {
    history.same_heights_give_same_history(screened.readings_of(pier.id), a_markers, b_markers)
  }
}
