// Lays a report out for people to read.
import printf { replace_control_chars }
import time { Date }
import unicode
import ./forecast { Forecast }
import ./report { PierReport, Report }
import ./stability { Verdict }
import ./track { Span, SpanVerdict, Track }
import ./units { Millimeters }

// A part that has nothing to say is empty. Those below the opening lines start with a blank line.
pub fn render(report: Report, track: Track?, given_load: Date?, with_histories: Bool) -> Text {
  var text = pier_count(report)
  if track is some(plan) { text += span_count(plan) }
  if given_load is some(date) { text += "A load on {date} was given by hand.\n" }
  text += "Figures are in mm, and sinking is positive.\n"

  text += pier_table(report.piers, track)
  if track is some(plan) {
    text += span_table(plan.spans) + ready_stretches(plan, report.piers)
  }

  text += rejected_loops(report)
  text += ignored_points(report)
  if with_histories {
    for pier in report.piers { text += history_table(pier) }
  }

  text + later_marker_surveys(report)
}

// ## The parts

fn pier_count(report: Report) -> Text {
  noun = if report.piers.size == 1 { "pier" } else { "piers" }
  "{report.stable_piers()} of {report.piers.size} {noun} stable on {report.date}. "
    + "Loops: {report.accepted_loops} accepted, {report.rejections.size} rejected.\n"
}

fn span_count(track: Track) -> Text {
  noun = if track.spans.size == 1 { "span" } else { "spans" }
  "{track.ready_spans()} of {track.spans.size} {noun} ready for track.\n"
}

fn pier_table(piers: [PierReport], track: Track?) -> Text {
  var columns: List<Column> = [
    left("Pier", piers.map(pier => pier.id)),
    left("Verdict", piers.map(pier => describe(pier.assessment.verdict))),
    left("Last load", piers.map(pier => date_or_dash(pier.last_load))),
    right("Surveys", piers.map(pier => "{pier.assessment.survey_days.size}")),
    left("Last survey", piers.map(pier => date_or_dash(pier.history.observations.last()?.date()))),
    right("Sunk", piers.map(pier => figure(pier.sunk))),
    right("Range", piers.map(pier => figure(pier.assessment.range))),
    right("Per 30d", piers.map(pier => figure(pier.trend))),
    right("Vs prev", piers.map(pier => figure(pier.versus_previous))),
    right("Vs next", piers.map(pier => figure(pier.versus_next))),
  ]
  if track is some(plan) { columns.append(forecast_columns(plan.forecasts)) }
  "\n" + format_columns(columns)
}

fn forecast_columns(forecasts: [Forecast?]) -> List<Column> {
  [
    right("To come", forecasts.map(forecast => figure(forecast?.to_come))),
    right("Done", forecasts.map(forecast => forecast.map(known => "{known.done}") else "-")),
    right("Scatter", forecasts.map(forecast => figure(forecast?.scatter))),
  ]
}

fn span_table(spans: [Span]) -> Text {
  "\n" + format_columns([
    left("From", spans.map(span => span.from)),
    left("To", spans.map(span => span.to)),
    left("Verdict", spans.map(span => describe_span(span.verdict))),
    right("Apart", spans.map(span => figure(span.apart))),
  ])
}

fn ready_stretches(track: Track, piers: [PierReport]) -> Text {
  if track.ready_stretches.is_empty() { return "" }
  var text = "\nReady stretches:\n"
  for stretch in track.ready_stretches {
    text += replace_control_chars("{piers[stretch.first].id} to {piers[stretch.last].id}") + "\n"
  }

  text
}

fn rejected_loops(report: Report) -> Text {
  if report.rejections.is_empty() { return "" }
  rows: List<List<Text>> =
    report.rejections.map(each => [each.loop_id else "(no id)", each.reason.explain()])
  "\nRejected loops:\n{unicode.format_table(rows, [])}"
}

fn ignored_points(report: Report) -> Text {
  if report.ignored_points.is_empty() { return "" }
  listed = report.ignored_points.join(", ")
  "\nIgnored points that aren't piers: {replace_control_chars(listed)}\n"
}

fn history_table(pier: PierReport) -> Text {
  observations = pier.history.observations
  "\nHistory of {replace_control_chars(pier.id)}:\n" + format_columns([
    left("Date", observations.map(each => each.date().text())),
    left("Loop", observations.map(each => each.reading.loop_id)),
    left("Marker", observations.map(each => each.reading.marker)),
    right("Height", observations.map(each => each.height.text())),
    right("Sunk", observations.map(each => each.sunk.text())),
  ])
}

fn later_marker_surveys(report: Report) -> Text {
  if report.later_marker_surveys.is_empty() { return "" }
  listed = report.later_marker_surveys.map(each => "{each.marker} ({each.surveyed})").join(", ")
  "\nMarkers that were surveyed after the report's date: {replace_control_chars(listed)}\n"
}

// ## Columns and cells

data Column { heading: Text, alignment: unicode.Align, cells: List<Text> }

fn left(heading: Str, take cells: List<Text>) -> Column {
  Column { heading, alignment: :left, cells }
}

fn right(heading: Str, take cells: List<Text>) -> Column {
  Column { heading, alignment: :right, cells }
}

// Every column has the same number of cells.
fn format_columns(take columns: List<Column>) -> Text {
  alignments = columns.map(column => column.alignment)
  var rows = List.filled_by(columns[0].cells.size + 1, _ => List<Text>())
  for column in take columns {
    rows[0].push(take column.heading)
    for at, cell in take column.cells { rows[at + 1].push(cell) }
  }

  unicode.format_table(rows, alignments)
}

fn date_or_dash(date: Date?) -> Text { date.map(known => known.text()) else "-" }

fn figure(amount: Millimeters?) -> Text { amount.map(known => known.text()) else "-" }

table describe(verdict: Verdict) -> Str {
  :stable              => "stable"
  :too_few_surveys     => "too few surveys"
  :watched_too_briefly => "watched too briefly"
  :moving              => "moving"
  :marker_moved        => "marker moved"
  :overdue             => "survey overdue"
  :resurvey_needed     => "resurvey needed"
}

table describe_span(verdict: SpanVerdict) -> Str {
  :ready            => "ready"
  :pier_not_stable  => "pier not stable"
  :poor_fit         => "poor fit"
  :too_early        => "too early"
  :too_much_to_come => "too much to come"
  :uneven           => "uneven"
}
