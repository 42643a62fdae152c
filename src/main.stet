// settlement VIADUCT [OPTIONS]
//
// Reports how each of a viaduct's piers is sinking, which have stopped, and with --track, which
// spans are ready for track. SURVEY_URL and MARKER_URL say where the two servers are, and
// SURVEY_TOKEN and MARKER_TOKEN are their tokens, if they need any.
import cli
import error
import io
import settings
import time { Date }
import web
import ./forecast { Percent }
import ./json_report
import ./leveling { Tolerance }
import ./marker_server { MarkerServer }
import ./report { Report }
import ./stability { Criteria, Days, SurveyCount }
import ./survey_server { SurveyServer }
import ./text_report
import ./track { Limits, Track }
import ./units { Allowance, Name }

// Reports how a viaduct's piers are sinking, and which have stopped. Set SURVEY_URL and MARKER_URL.
data Options {
  viaduct: Name,
  history: Bool,                  // list each pier's observations too
  json: Bool,                     // print JSON, which always has the observations
  date: Date?,                    // the report's date, if it isn't today in China
  loaded: List<Date>,             // the date of a load on every pier that the server doesn't list
  tolerance: Tolerance = 4,       // the error that's allowed in a loop of 1 km
  min_surveys: SurveyCount = 6,   // days of observations needed since the latest load
  min_days: Days = 180,           // days needed from the first of those to the last
  steady_days: Days = 90,         // the recent period, in which a pier must hold still
  max_movement: Allowance = 1.5,  // the range of heights that's allowed in that period
  max_age: Days = 30,             // days allowed since the last observation
  track: Bool,                    // forecast sinking, and say which spans are ready for track
  max_scatter: Allowance?,        // for --track, a forecast's scatter (1.00 by default)
  min_done: Percent?,             // for --track, the percent of sinking done (75 by default)
  max_to_come: Allowance?,        // for --track, a pier's sinking to come (15.00 by default)
  max_apart: Allowance?,          // for --track, neighbors' difference in that (5.00 by default)
}
  where track or max_scatter is none, "--max-scatter needs --track",
    track or min_done is none, "--min-done needs --track",
    track or max_to_come is none, "--max-to-come needs --track",
    track or max_apart is none, "--max-apart needs --track"

Options is cli.Cli {
  viaduct as "VIADUCT",
  tolerance as "--tolerance MM",
  max_movement as "--max-movement MM",
  max_scatter as "--max-scatter MM",
  max_to_come as "--max-to-come MM",
  max_apart as "--max-apart MM"
}

// A pier is judged from its last load, so the earlier dates would change nothing.
fn Options.given_load(self) -> Date? {
  claim (result is none) == @loaded.is_empty()
  claim if result is some(latest) {
    @loaded.has(latest) and @loaded.all(given => given <= latest)
  }

  @loaded.max()
}

fn Options.criteria(self) -> Criteria {
  Criteria {
    min_surveys: @min_surveys,
    min_days: @min_days,
    steady_days: @steady_days,
    max_movement: @max_movement,
    max_age: @max_age,
  }
}

// The defaults are here, since `Options` has to tell whether a limit was given.
fn Options.limits(self) -> Limits {
  Limits {
    max_scatter: @max_scatter else 1,
    min_done: @min_done else 75,
    max_to_come: @max_to_come else 15,
    max_apart: @max_apart else 5,
  }
}

// The ways that a run can fail. Each one holds the message for the user.
type Failure = bad_setting(LogLine) | no_report(LogLine)

// Surveyors date their loops by China Standard Time, which has no daylight saving.
fn today() -> Date { time.date(Clock.now() + 8h) }

fn connect() -> (SurveyServer, MarkerServer) {
  survey_url = settings.url("SURVEY_URL") else fail error.other("SURVEY_URL isn't set")
  marker_url = settings.url("MARKER_URL") else fail error.other("MARKER_URL isn't set")

  var survey_api = client_for(survey_url), marker_api = client_for(marker_url)
  if settings.has("SURVEY_TOKEN") {
    survey_api.auth = web.bearer_from_env("SURVEY_TOKEN", survey_url)
  }

  if settings.has("MARKER_TOKEN") {
    marker_api.auth = web.bearer_from_env("MARKER_TOKEN", marker_url)
  }

  (SurveyServer { api: survey_api }, MarkerServer { api: marker_api })
}

// Every call only reads, so one that fails can simply be made again.
fn client_for(url: Url) -> web.Client {
  web.Client { site: web.site(url), timeout: 30s, retry: web.Retry { max_attempts: 3 } }
}

fn make_report(options: Options) -> Report {
  // The report is made from just what the servers sent and the latest load that was given, by the
  // limits that were asked for.
  claim before report.build(reported_on, known_markers, report_date, tolerance, criteria) {
    (any SurveyServer.fetch(_, viaduct_id) returned fetched {
      viaduct_id == options.viaduct and fetched.with_load(options.given_load()) == reported_on
    })
      and (any MarkerServer.fetch(_, loops) returned fetched {
        loops == reported_on.loops and identical(fetched, known_markers)
      })
      and (options.date is none or options.date == report_date)
      and tolerance == options.tolerance
      and criteria.min_surveys == options.min_surveys
      and criteria.min_days == options.min_days
      and criteria.steady_days == options.steady_days
      and criteria.max_movement == options.max_movement
      and criteria.max_age == options.max_age
  }

  claim if succeeds {
    any report.build(_, _, _, _, _) returned built { result == built }
  }

  // **No given load is forgotten.** No reading counts if it's on or before any of their dates.
  claim if succeeds {
    every given in options.loaded {
      every pier in result.piers { report.counts_only_after(pier, given) }
    }
  }

  (survey_server, marker_server) = connect() catch e { fail Failure.bad_setting("{e}") }
  as_sent = survey_server.fetch(options.viaduct) catch e {
    fail Failure.no_report("can't get the surveys: {e}")
  }

  markers = marker_server.fetch(as_sent.loops) catch e {
    fail Failure.no_report("can't get the markers: {e}")
  }

  spec without_load = as_sent
  viaduct = as_sent.with_load(options.given_load())
  report_date = options.date else today()
  findings = report.build(viaduct, markers, report_date, options.tolerance, options.criteria())

  // What's after the latest given load is after the others too.
  prove every latest: Date {
    if options.given_load() == latest {
      every pier in findings.piers { report.counts_only_after(pier, latest) }
    }
  } by {
    report.a_given_load_starts_afresh(
      without_load,
      latest,
      markers,
      report_date,
      options.tolerance,
      options.criteria(),
    )
  }

  findings
}

fn plan_track(findings: Report, options: Options) -> Track? {
  if options.track { Track.of(findings.piers, options.limits()) } else { none }
}

fn render(findings: Report, track: Track?, options: Options) -> Text {
  if options.json {
    json_report.encode(findings, track, options.given_load())
  } else {
    text_report.render(findings, track, options.given_load(), with_histories: options.history)
  }
}

spec fn are_all_stable(findings: Report) -> Bool {
  findings.piers.size > 0 and every pier in findings.piers { pier.assessment.verdict == :stable }
}

spec fn are_all_ready(track: Track) -> Bool {
  track.spans.size > 0 and every span in track.spans { span.verdict == :ready }
}

fn main() -> u8 {
  // **No partial report.** Nothing is reported until both servers' data has been fetched.
  claim before io.write_stdout(_) {
    SurveyServer.fetch returned _ and MarkerServer.fetch returned _
  }

  claim never uses Stdout except [io.write_stdout, cli.read, cli.report]

  // What's written is the one report that was made, laid out as the options ask.
  claim make_report.calls.size <= 1
  claim before make_report(asked) {
    any cli.read<Options>(_) returned given { asked == given }
  }

  claim before io.write_stdout(text) {
    any make_report(asked) returned made {
      text == render(made, plan_track(made, asked), asked).bytes
    }
  }

  // **Exit codes.** Once the report is written, it's 0 if every pier is stable, and otherwise 1.
  // With --track, the spans decide instead. If the options are valid and there's no report, it's
  // neither.
  claim not io.write_stdout returned _ or any make_report(asked) returned made {
    if asked.track {
      result == if are_all_ready(Track.of(made.piers, asked.limits())) { 0 } else { 1 }
    } else {
      result == if are_all_stable(made) { 0 } else { 1 }
    }
  }

  claim io.write_stdout returned _ or cli.read<Options> failed _ or result == 2 or result == 3

  options = cli.read<Options>("settlement") catch e { return cli.report(e) }
  findings = make_report(options) catch failure {
    return match failure {
      :bad_setting(message) => io.report(2, "settlement: {message}")
      :no_report(message) => io.report(3, "settlement: {message}")
    }
  }

  track = plan_track(findings, options)
  io.write_stdout(render(findings, track, options)) catch e {
    return io.report(3, "settlement: the report is incomplete: {e}")
  }

  has_passed = track?.is_all_ready() else (findings.stable_piers() == findings.piers.size)
  if has_passed { 0 } else { 1 }
}
