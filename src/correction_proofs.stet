// Why a clerical correction gives the right report: it restores all that a report takes from a
// marker. Nothing here is built.
part of report

proof fn same_heights_and_last_surveys_give_same_report(
  viaduct: Viaduct,
  a: Map<Name, Marker>,
  b: Map<Name, Marker>,
  report_date: Date,
  tolerance: Tolerance,
  criteria: Criteria,
) {
  require have_same_heights(a, b) and have_same_last_surveys(a, b)
  claim if build(viaduct, a, report_date, tolerance, criteria) returns by_a {
    if build(viaduct, b, report_date, tolerance, criteria) returns by_b { by_a == by_b }
  }

  if build(viaduct, a, report_date, tolerance, criteria) returns by_a {
    if build(viaduct, b, report_date, tolerance, criteria) returns by_b {
      each_figure_has_its_source(by_a, viaduct, a, report_date, tolerance, criteria)
      each_figure_has_its_source(by_b, viaduct, b, report_date, tolerance, criteria)
      screening.same_loops_and_heights_give_same_screening(
        viaduct, viaduct, a, b, report_date, tolerance,
      )
      screened = screening.screen(viaduct, a, report_date, tolerance)
      same_loops_and_heights_give_same_histories(by_a, by_b, viaduct, viaduct, a, b, screened)
      same_names_give_same_ignored_points(by_a.ignored_points, by_b.ignored_points, viaduct, a, b)
      same_last_surveys_give_same_list(
        by_a.later_marker_surveys, by_b.later_marker_surveys, viaduct.loops, a, b, report_date,
      )
      prove every i in 0..viaduct.piers.size {
        by_a.piers[i].assessment == by_b.piers[i].assessment
      } by {
        stability.same_heights_give_same_assessment(
          by_a.piers[i].history,
          viaduct.piers[i].loads,
          screened.rejected_visits_to(viaduct.piers[i].id),
          a,
          b,
          report_date,
          criteria,
        )
      }
    }
  }
}

proof fn same_names_give_same_ignored_points(
  by_a: [Name],
  by_b: [Name],
  viaduct: Viaduct,
  a: Map<Name, Marker>,
  b: Map<Name, Marker>,
) {
  require every name: Name { a.has(name) == b.has(name) }
  require are_ignored_points(by_a, viaduct, a) and are_ignored_points(by_b, viaduct, b)
  claim by_a == by_b

  same_members_sorted(by_a, by_b, (x, y) => x < y)
}

proof fn same_last_surveys_give_same_list(
  by_a: [MarkerSurvey],
  by_b: [MarkerSurvey],
  loops: [Loop],
  a: Map<Name, Marker>,
  b: Map<Name, Marker>,
  report_date: Date,
) {
  require every name: Name { a.has(name) == b.has(name) }
  require have_same_last_surveys(a, b)
  require are_later_surveys(by_a, loops, a, report_date)
    and are_later_surveys(by_b, loops, b, report_date)
  claim by_a == by_b

  same_members_sorted(by_a, by_b, (x, y) => x.marker < y.marker)
}
