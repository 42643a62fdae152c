// Lays a report out for people to read.
import printf { replace_control_chars }
import time { Date }
import unicode
import ./forecast { Forecast }
import ./report { PierReport, Report }
import ./screening { Reason }
import ./stability { Verdict }
import ./track { SpanVerdict, Track }
import ./units { Millimeters }

pub fn summary(report: Report, track: Track?, given_load: Date?) -> Text {
  noun = if report.piers.size == 1 { "pier" } else { "piers" }
  var text = "{report.stable_piers()} of {report.piers.size} {noun} stable on "
  text += "{report.date}. Loops: {report.accepted_loops} accepted, {report.rejections.size} rejected.\n"
  if track is some(plan) { text += span_count(plan) }
  if given_load is some(date) { text += "A load on {date} was given by hand.\n" }
  text += "Figures are in mm, and sinking is positive.\n\n"
  text += pier_table(report.piers, track)
  if track is some(plan) {
    text += span_table(plan) + ready_stretches(plan, report.piers)
  }

  if not report.rejections.is_empty() {
    rows: List<List<Text>> =
      report.rejections.map(each => [each.loop_id else "(no id)", explain(each.reason)])
    text += "\nRejected loops:\n{unicode.format_table(rows, [])}"
  }

  if not report.ignored_points.is_empty() {
    text += "\nIgnored points that aren't piers: {replace_control_chars(report.ignored_points.join(", "))}\n"
  }

  text
}

fn pier_table(piers: [PierReport], track: Track?) -> Text {
  var rows: List<List<Text>> = [
    [
      "Pier", "Verdict", "Last load", "Surveys", "Last survey", "Sunk", "Range", "Per 30d",
      "Vs prev", "Vs next",
    ],
  ]
  for pier in piers {
    rows.push([
      pier.id,
      describe(pier.assessment.verdict),
      pier.last_load.map(date => date.text()) else "-",
      "{pier.assessment.survey_days.size}",
      pier.history.observations.last().map(last => last.date().text()) else "-",
      figure(pier.sunk),
      figure(pier.assessment.range),
      figure(pier.trend),
      figure(pier.versus_previous),
      figure(pier.versus_next),
    ])
  }

  if track is some(plan) {
    rows[0].append(["To come", "Done", "Scatter"])
    for at, forecast in plan.forecasts { rows[at + 1].append(forecast_cells(forecast)) }
  }

  unicode.format_table(rows, [
    :left,
    :left,
    :left,
    :right,
    :left,
    :right,
    :right,
    :right,
    :right,
    :right,
    :right,
    :right,
    :right,
  ])
}

fn forecast_cells(forecast: Forecast?) -> List<Text> {
  known = forecast else return ["-", "-", "-"]
  [known.to_come.text(), "{known.done}", known.scatter.text()]
}

fn span_count(track: Track) -> Text {
  noun = if track.spans.size == 1 { "span" } else { "spans" }
  "{track.ready_spans()} of {track.spans.size} {noun} ready for track.\n"
}

fn span_table(track: Track) -> Text {
  var rows: List<List<Text>> = [["From", "To", "Verdict", "Apart"]]
  for span in track.spans {
    rows.push([span.from, span.to, describe_span(span.verdict), figure(span.apart)])
  }

  "\n" + unicode.format_table(rows, [:left, :left, :left, :right])
}

fn ready_stretches(track: Track, piers: [PierReport]) -> Text {
  if track.ready_stretches.is_empty() { return "" }
  var text = "\nReady stretches:\n"
  for stretch in track.ready_stretches {
    text += replace_control_chars("{piers[stretch.first].id} to {piers[stretch.last].id}") + "\n"
  }

  text
}

// Lists every observation, a pier at a time.
pub fn histories(report: Report) -> Text {
  var text = ""
  for pier in report.piers {
    var rows: List<List<Text>> = [["Date", "Loop", "Marker", "Height", "Sunk"]]
    for each in pier.history.observations {
      reading = each.reading
      rows.push([
        reading.date.text(),
        reading.loop_id,
        reading.marker,
        each.height.text(),
        each.sunk.text(),
      ])
    }

    text += "\nHistory of {replace_control_chars(pier.id)}:\n"
    text += unicode.format_table(rows, [:left, :left, :left, :right, :right])
  }

  text
}

// The report ends with this, even after the histories.
pub fn later_marker_surveys(report: Report) -> Text {
  if report.later_marker_surveys.is_empty() { return "" }
  listed = report.later_marker_surveys.map(each => "{each.marker} ({each.surveyed})").join(", ")
  "\nMarkers that were surveyed after the report's date: {replace_control_chars(listed)}\n"
}

fn figure(amount: Millimeters?) -> Text { amount.map(known => known.text()) else "-" }

table describe(verdict: Verdict) -> Str {
  :stable              => "stable"
  :too_few_surveys     => "too few surveys"
  :watched_too_briefly => "watched too briefly"
  :moving              => "moving"
  :marker_moved        => "marker moved"
  :overdue             => "survey overdue"
  :resurvey_needed     => "resurvey needed"
}

table describe_span(verdict: SpanVerdict) -> Str {
  :ready            => "ready"
  :pier_not_stable  => "pier not stable"
  :poor_fit         => "poor fit"
  :too_early        => "too early"
  :too_much_to_come => "too much to come"
  :uneven           => "uneven"
}

pub fn explain(reason: Reason) -> Text {
  match reason {
    :unreadable(why) => "can't be read: {why}"
    :conflicting_uploads => "different loops were uploaded with this id"
    :after_report_date => "is dated after the report"
    :no_marker_height(marker) => "marker {marker} has no published height for that date"
    :marker_is_a_pier(marker) => "its marker {marker} is one of the piers"
    :faulty(:not_a_loop) => "doesn't go out and back to its marker"
    :faulty(:misclosed(error, allowed)) =>
      "misses its starting height by {error} mm, and {allowed} mm is allowed"
    :faulty(:run_misclosed(error, allowed, last_leg)) =>
      "misses its starting height by {error} mm at leg {last_leg}, and {allowed} mm is allowed"
  }
}
