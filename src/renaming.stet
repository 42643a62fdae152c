// Proves that renaming loops changes no verdict. Nothing here is built.
part of report

// Whether the uploads differ only in their ids, and the same ones share an id.
pub spec fn is_renaming(a: Viaduct, b: Viaduct) -> Bool {
  a.piers == b.piers and a.loops.size == b.loops.size and every i, upload in a.loops {
    id = b.loops[i].id
    b.loops[i] == Loop { ..upload, id }
      and (every j, other in a.loops { (other.id == upload.id) == (b.loops[j].id == id) })
      and a.unreadable.any(other => other.loop_id == upload.id)
        == b.unreadable.any(other => other.loop_id == id)
  }
}

pub proof fn renaming_changes_no_verdict(
  a: Viaduct,
  b: Viaduct,
  markers: Map<Name, Marker>,
  report_date: Date,
  tolerance: Tolerance,
  criteria: Criteria,
) {
  require is_renaming(a, b)
  claim if build(a, markers, report_date, tolerance, criteria) returns by_a {
    if build(b, markers, report_date, tolerance, criteria) returns by_b {
      every i, pier in by_a.piers { pier.assessment.verdict == by_b.piers[i].assessment.verdict }
    }
  }

  if build(a, markers, report_date, tolerance, criteria) returns by_a {
    if build(b, markers, report_date, tolerance, criteria) returns by_b {
      each_history_has_the_right_readings(by_a, a, markers, report_date, tolerance, criteria)
      each_history_has_the_right_readings(by_b, b, markers, report_date, tolerance, criteria)
      prove every i, pier in a.piers {
        by_a.piers[i].assessment.verdict == by_b.piers[i].assessment.verdict
      } by {
        ours = by_a.piers[i].history
        theirs = by_b.piers[i].history
        our_visits =
          screening.screen(a, markers, report_date, tolerance).rejected_visits_to(pier.id)
        their_visits =
          screening.screen(b, markers, report_date, tolerance).rejected_visits_to(pier.id)
        renaming_keeps_readings(a, b, ours, theirs, pier.id, markers, report_date, tolerance)
        renaming_keeps_readings(b, a, theirs, ours, pier.id, markers, report_date, tolerance)
        renaming_keeps_rejected_visits(a, b, pier.id, markers, report_date, tolerance)
        renaming_keeps_rejected_visits(b, a, pier.id, markers, report_date, tolerance)
        stability.same_readings_give_same_verdict(
          ours, theirs, pier.loads, our_visits, their_visits, markers, report_date, criteria,
        )
      }
    }
  }
}

pub proof fn renaming_keeps_acceptance(
  a: Viaduct,
  b: Viaduct,
  markers: Map<Name, Marker>,
  report_date: Date,
  tolerance: Tolerance,
) {
  require is_renaming(a, b)
  claim every i, upload in a.loops {
    a.accepts(upload, markers, report_date, tolerance)
      == b.accepts(b.loops[i], markers, report_date, tolerance)
  }
}

proof fn renaming_keeps_rejected_visits(
  a: Viaduct,
  b: Viaduct,
  pier: Name,
  markers: Map<Name, Marker>,
  report_date: Date,
  tolerance: Tolerance,
) {
  require is_renaming(a, b)
  claim if screening.screen(a, markers, report_date, tolerance) returns by_a {
    if screening.screen(b, markers, report_date, tolerance) returns by_b {
      every day in by_a.rejected_visits_to(pier) { by_b.rejected_visits_to(pier).has(day) }
    }
  }

  renaming_keeps_acceptance(a, b, markers, report_date, tolerance)
}

proof fn renaming_keeps_sightings(upload: Loop, renamed: Loop, pier: Name, count: Int) {
  require renamed == Loop { ..upload, id: renamed.id }
  claim every each in screening.sightings(upload, pier, count) {
    screening.sightings(renamed, pier, count)
      .has(screening.Sighting { ..each, loop_id: renamed.id })
  }

  if count > 0 { renaming_keeps_sightings(upload, renamed, pier, count - 1) }
}

proof fn renaming_keeps_readings(
  a: Viaduct,
  b: Viaduct,
  ours: History,
  theirs: History,
  pier: Name,
  markers: Map<Name, Marker>,
  report_date: Date,
  tolerance: Tolerance,
) {
  require is_renaming(a, b)
  require a.give_readings(ours.readings(), pier, markers, report_date, tolerance)
  require b.give_readings(theirs.readings(), pier, markers, report_date, tolerance)
  claim theirs.has_readings_of(ours)

  renaming_keeps_acceptance(a, b, markers, report_date, tolerance)
  prove every each in ours.observations {
    every i, upload in a.loops {
      if upload.id == each.reading.loop_id and a.accepts(upload, markers, report_date, tolerance) {
        theirs.readings().has(Reading { ..each.reading, loop_id: b.loops[i].id })
      }
    }
  } by {
    is_among_its_loops(ours.readings(), each.reading)
    renaming_keeps_sightings(upload, b.loops[i], pier, upload.legs.size)
    a_sighting_has_a_reading(theirs.readings(), Reading { ..each.reading, loop_id: b.loops[i].id })
  }
}

proof fn a_sighting_has_a_reading(readings: [Reading], reading: Reading) {
  require screening.from_loop(readings, reading.loop_id).has(screening.sighting(reading))
  claim readings.has(reading)
}
