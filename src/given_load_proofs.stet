// Proves what a load that's given by hand does to a report. Nothing here is built.
part of report

// Whether it's the given date, or else a later one of the pier's own loads, and none is later
// still.
spec fn is_last_load(last: Date?, pier: Pier, given: Date) -> Bool {
  last is some(day)
    and (day == given or pier.loads.has(day))
    and given <= day
    and every load in pier.loads { load <= day }
}

// Whether its surveys, range and trend, and the readings that a forecast may use, are all from
// after the date.
pub spec fn counts_only_after(pier: PierReport, load: Date) -> Bool {
  (every day in pier.assessment.survey_days { load < day })
    and (every each in pier.assessment.recent { load < each.date() })
    and every sample in readings_since(pier.history, pier.last_load) { load < sample.0 }
}

// **Watched afresh.** No reading counts if it's dated on or before the given date, or any of the
// pier's own loads.
pub proof fn a_given_load_starts_afresh(
  viaduct: Viaduct,
  given: Date,
  markers: Map<Name, Marker>,
  report_date: Date,
  tolerance: Tolerance,
  criteria: Criteria,
) {
  claim if viaduct.with_load(given) returns with_given {
    if build(with_given, markers, report_date, tolerance, criteria) returns report {
      report.piers.size == viaduct.piers.size and every i, pier in viaduct.piers {
        found = report.piers[i]
        is_last_load(found.last_load, pier, given)
          and counts_only_after(found, given)
          and (every load in pier.loads { counts_only_after(found, load) })
          and found.assessment.has_range_of_recent()
          and found.trend == trends.trend(found.assessment.recent)
      }
    }
  }

  if viaduct.with_load(given) returns with_given {
    if build(with_given, markers, report_date, tolerance, criteria) returns report {
      prove every i, pier in with_given.piers {
        every load in pier.loads {
          every day in report.piers[i].assessment.survey_days { load < day }
        }
      }

      prove every i, pier in with_given.piers {
        every load in pier.loads {
          every each in report.piers[i].assessment.recent { load < each.date() }
        }
      }

      prove every i, pier in with_given.piers {
        every load in pier.loads { counts_only_after(report.piers[i], load) }
      }
    }
  }
}

spec fn have_same_sinking(a: PierReport, b: PierReport) -> Bool {
  a.id == b.id
    and a.history == b.history
    and a.sunk == b.sunk
    and a.versus_previous == b.versus_previous
    and a.versus_next == b.versus_next
}

// **The past stays as it was.** A given load changes no history, no Sunk, no difference between
// neighbors and no loop's fate.
pub proof fn a_given_load_changes_no_sinking(
  viaduct: Viaduct,
  given: Date?,
  markers: Map<Name, Marker>,
  report_date: Date,
  tolerance: Tolerance,
  criteria: Criteria,
) {
  claim if viaduct.with_load(given) returns with_given {
    if build(viaduct, markers, report_date, tolerance, criteria) returns before {
      if build(with_given, markers, report_date, tolerance, criteria) returns after {
        after.accepted_loops == before.accepted_loops
          and after.rejections == before.rejections
          and after.piers.size == before.piers.size
          and every i, pier in before.piers { have_same_sinking(pier, after.piers[i]) }
      }
    }
  }

  if viaduct.with_load(given) returns with_given {
    if build(viaduct, markers, report_date, tolerance, criteria) returns before {
      if build(with_given, markers, report_date, tolerance, criteria) returns after {
        each_figure_has_its_source(before, viaduct, markers, report_date, tolerance, criteria)
        each_figure_has_its_source(after, with_given, markers, report_date, tolerance, criteria)
        screening.same_loops_and_heights_give_same_screening(
          viaduct, with_given, markers, markers, report_date, tolerance,
        )
        screened = screening.screen(viaduct, markers, report_date, tolerance)
        same_loops_and_heights_give_same_histories(
          before, after, viaduct, with_given, markers, markers, screened,
        )
      }
    }
  }
}
