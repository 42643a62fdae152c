// These tests run the real main against two fake servers, on a simulated network and clock. Each
// test begins on 2027-03-01 at 09:00 UTC.
import server/scenarios { CommandResult, Peers, peer_address, run_command, wait }
import ./fixtures { closed_loop, day, with_miss }
import ./screening { Pier }
import ./units { Height, Name }
import ./end_to_end/fake_servers { Servers, publish }
import ./end_to_end/runs { expect_spans, forecasts, part_of, run_on }
import ./end_to_end/viaducts {
  after_load, flat, in_2026, july_20, june_20, ready_report, serve_monthly, serve_sinking, settling,
  settling_more, settling_most, usual_loop, usual_report,
}

with scenarios

with Peers = Servers {}

pub fn with_servers(scene: fn()) {
  variables: [Str] = [
    "SURVEY_URL={peer_address("survey")}",
    "SURVEY_TOKEN=survey-token",
    "MARKER_URL={peer_address("marker")}",
    "MARKER_TOKEN=marker-token",
  ]
  scenarios.run(main, autostart: false, settings: variables, scene)
}

test "it reports every pier, and exits with 1 while any isn't stable" {
  with_servers(() => {
    expect run_command("V1") == CommandResult { exit_code: 1, stdout: usual_report }
  })
}

test "each criterion is an option" {
  with_servers(() => {
    expect run_command("V1 --max-movement 3").exit_code == 0
    expect run_command("V1 --steady-days 30").exit_code == 0
    expect run_command("V1 --min-surveys 9").stdout.contains("P1    too few surveys")
    expect run_command("V1 --min-days 211").stdout.contains("P1    watched too briefly")
    expect run_command("V1 --max-age 3").stdout.contains("P1    survey overdue")
    expect run_on("2027-03-28").stdout.contains("P1    survey overdue")
  })
}

test "with one pier, it exits with 0 only for the verdict stable" {
  with_servers(() => {
    Peers.piers.truncate(1)
    publish("BM1", day(422), 8999)
    cases: [(Str, Str, Int)] = [
      ("", "stable", 0),
      ("--min-surveys 9", "too_few_observations", 1),
      ("--min-days 211", "watched_too_briefly", 1),
      ("--max-movement 0.99", "marker_moved", 1),
      ("--max-age 3", "overdue", 1),
    ]
    for (options, verdict, exit_code) in cases {
      run = run_command("V1 --json {options}")
      expect run.stdout.contains("\"verdict\":\"{verdict}\"") and run.exit_code == exit_code
    }
  })
}

test "--history lists each pier's observations" {
  with_servers(() => {
    Peers.loops = [usual_loop(210, 0), with_miss(usual_loop(240, 1), 0.5)]
    histories = """

      History of P1:
      Date        Loop  Marker   Height  Sunk
      2026-07-30  L210  BM1     9800.00  0.00
      2026-08-29  L240  BM1     9799.80  0.20

      History of P2:
      Date        Loop  Marker   Height  Sunk
      2026-07-30  L210  BM1     9850.00  0.00
      2026-08-29  L240  BM1     9848.70  1.30

      """
    expect run_command("V1 --history").stdout == run_command("V1").stdout + histories
  })
}

test "--json has every figure" {
  with_servers(() => {
    Peers.loops.push(with_miss(usual_loop(421, 7), 9))
    run = run_command("V1 --json")
    expect run.exit_code == 1
    expect run.stdout.starts_with(
      `{"date":"2027-03-01","piers":[{"id":"P1","verdict":"resurvey_needed",`
    )
    expect run.stdout.contains(
      `{"id":"P2","verdict":"moving","last_load":"2026-07-20","surveys_since_load":8,`
        + `"sunk_mm":7.00,"range_mm":3.00,"per_30_days_mm":1.00,`
        + `"versus_previous_mm":7.00,"versus_next_mm":null,"history":[`
    )
    expect run.stdout.ends_with(
      `{"date":"2027-02-25","loop_id":"L420","marker":"BM1","height_mm":9843.00,"sunk_mm":7.00}]}],`
        + `"accepted_loops":8,"rejected_loops":[{"id":"L421","reason":`
        + `"misses its starting height by 9.00 mm, and 2.00 mm is allowed"}],"unknown_points":[],`
        + `"later_marker_surveys":[]}`
        + "\n"
    )
  })
}

test "the day changes at midnight in China" {
  with_servers(() => {
    wait(6h + 59m)
    expect run_command("V1").stdout.contains("stable on 2027-03-01")
    wait(1m)
    expect run_command("V1").stdout.contains("stable on 2027-03-02")
  })
}

test "one server may need a token though the other doesn't" {
  with_servers(() => {
    Peers.tokenless = each("survey", "marker")
    expect run_command("{Peers.tokenless.upper_ascii()}_TOKEN= V1").stdout == usual_report
  })
}

test "a wrong option or a missing setting exits with 2" {
  scenarios.run(main, autostart: false, () => {
    expect run_command("V1")
      == CommandResult { exit_code: 2, stderr: "settlement: SURVEY_URL isn't set\n" }
    expect run_command("SURVEY_URL=https://survey.example V1")
      == CommandResult { exit_code: 2, stderr: "settlement: MARKER_URL isn't set\n" }
    expect run_command("V1 --min-surveys 1").stderr.contains("--min-surveys")
    expect run_command("V1 --tolerance 0.001").exit_code == 2
    expect run_command("--help").stdout.contains("usage")
  })
}

// ## A viaduct that's surveyed monthly

test "the summary writes a thousand piers without a comma" {
  with_servers(() => {
    serve_monthly()
    Peers.piers = List.filled_by(1000, at => Pier { id: "P{at + 1}", loads: [] })
    points: List<(Name?, Height)> = Peers.piers.map(pier => (pier.id, 500))
    Peers.loops = Peers.loops.map(survey => closed_loop(survey.id, survey.date, "BM1", points))
    expect run_on(july_20).stdout.lines()[0]
      == "1000 of 1000 piers stable on 2026-07-20. Loops: 7 accepted, 0 rejected."
  })
}

test "the summary of one pier is in the singular" {
  with_servers(() => {
    Peers.piers.truncate(1)
    expect run_command("V1").stdout.starts_with("1 of 1 pier stable on ")
  })
}

// ## Spans that are ready for track

test "--track adds forecasts, spans and stretches, and exits with 0 if every span is ready" {
  with_servers(() => {
    serve_sinking([flat, settling, settling_more])
    expect run_on(june_20, "--track") == CommandResult { exit_code: 0, stdout: ready_report }
    expect run_on("2026-07-10", "--track")
      == CommandResult { exit_code: 0, stdout: ready_report.replace("2026-06-20", "2026-07-10") }
  })
}

test "overdue piers keep their forecasts, but have no ready span" {
  with_servers(() => {
    serve_sinking([flat, settling, settling_more])
    run = run_on("2026-07-11", "--track")
    expect forecasts(run) == forecasts(run_on(june_20, "--track"))
      and run.stdout.count("survey overdue") == 3
    expect_spans(run, "pier not stable -1.60", "pier not stable -2.40")
    expect not run.stdout.contains("Ready stretches")
  })
}

test "a span between stable piers may be uneven, which only matters with --track" {
  with_servers(() => {
    serve_sinking([flat, settling_most, settling_more])
    run = run_on(june_20, "--track")
    expect forecasts(run)[1] == "5.76 84 0.00" and part_of(run, 3) == ["P2 to P3"]
    expect_spans(run, "uneven -5.76", "ready 1.76")

    report = """
      3 of 3 piers stable on 2026-06-20. Loops: 6 accepted, 0 rejected.
      Figures are in mm, and sinking is positive.

      Pier  Verdict  Last load   Surveys  Last survey   Sunk  Range  Per 30d  Vs prev  Vs next
      P1    stable   2025-01-01        6  2026-06-10    0.00   0.00     0.00        -   -23.04
      P2    stable   2025-01-01        6  2026-06-10   23.04   1.44     0.35    23.04     7.04
      P3    stable   2025-01-01        6  2026-06-10   16.00   1.00     0.24    -7.04        -

      """
    expect run_on(june_20) == CommandResult { exit_code: 0, stdout: report }
  })
}

test "each of a span's limits is an option" {
  with_servers(() => {
    serve_sinking([flat, settling_most, settling_more])
    expect_spans(run_on(june_20, "--track --max-apart 5.76"), "ready -5.76", "ready 1.76")
    expect_spans(
      run_on(june_20, "--track --max-to-come 5.75"),
      "too much to come -5.76",
      "too much to come 1.76",
    )
    expect_spans(run_on(june_20, "--track --min-done 85"), "too early -5.76", "too early 1.76")

    at_limit = each("--max-to-come 5.76", "--min-done 84")
    expect run_on(june_20, "--track {at_limit}") == run_on(june_20, "--track")
  })
}

test "it's too early for a stable pier that creeps up or down, unless that's very slow" {
  with_servers(() => {
    serve_sinking([flat, [0.25, 1, 1.5, 3, 4, 5.25], flat])
    expect forecasts(run_on(june_20, "--track"))[1] == "10.19 34 0.19"
    expect_spans(run_on(june_20, "--track"), "too early -10.19", "too early 10.19")

    serve_sinking([flat, [-0.25, -1, -1.5, -3, -4, -5.25], flat])
    expect forecasts(run_on(june_20, "--track"))[1] == "-10.19 34 0.19"
    expect_spans(run_on(june_20, "--track"), "too early 10.19", "too early -10.19")

    serve_sinking([flat, [0.02, 0.08, 0.12, 0.24, 0.32, 0.42], flat])
    expect forecasts(run_on(june_20, "--track"))[1].starts_with("0.82 34 ")
    expect_spans(run_on(june_20, "--track"), "ready -0.82", "ready 0.82")
  })
}

test "a stray reading makes a poor fit, by the rounded scatter" {
  with_servers(() => {
    serve_sinking([flat, [0, 0, 4, 0, 0, 0], flat])
    expect forecasts(run_on(june_20, "--track"))[1] == "-1.88 34 1.46"
    strict = each("", "--max-scatter 1.45")
    expect_spans(run_on(june_20, "--track {strict}"), "poor fit 1.88", "poor fit -1.88")
    expect_spans(run_on(june_20, "--track --max-scatter 1.46"), "ready 1.88", "ready -1.88")
  })
}

test "a second reading on a day counts in the forecast, whatever its loop is called" {
  with_servers(() => {
    serve_sinking([flat, settling, settling_more])
    Peers.loops.push(closed_loop(Name(each("L0", "L7")), after_load(525), "BM1", [("P2", 491.2)]))
    expect forecasts(run_on(june_20, "--track"))[1] == "1.64 84 0.13"
  })
}

test "a marker's new survey changes the forecasts, and its correction changes them back" {
  with_servers(() => {
    serve_sinking([flat, settling, settling_more])
    publish("BM1", after_load(300), 9997)
    expect forecasts(run_on(june_20, "--track")) == ["8.04 34 0.60", "6.55 63 0.52", "6.87 77 0.51"]
    expect_spans(run_on(june_20, "--track"), "too early 1.49", "too early -0.32")

    publish("BM1", after_load(300), 10_000, :clerical)
    expect run_on(june_20, "--track") == CommandResult { exit_code: 0, stdout: ready_report }
  })
}

// P3 needs a resurvey, and the other five piers are stable.
fn serve_six_piers() {
  serve_sinking([flat; 6])
  Peers.loops.push(with_miss(closed_loop("L7", in_2026(6, 15), "BM1", [("P3", 500)]), 9))
}

test "a pier that isn't stable breaks a stretch in two" {
  with_servers(() => {
    serve_six_piers()
    run = run_on(june_20, "--track")
    expect run.exit_code == 1 and run.stdout.lines()[1] == "3 of 5 spans ready for track."
    expect part_of(run, 1)[2].starts_with("P3 resurvey needed ")
    expect run.stdout.ends_with("""

      From  To  Verdict          Apart
      P1    P2  ready             0.00
      P2    P3  pier not stable   0.00
      P3    P4  pier not stable   0.00
      P4    P5  ready             0.00
      P5    P6  ready             0.00

      Ready stretches:
      P1 to P2
      P4 to P6

      Rejected loops:
      L7  misses its starting height by 9.00 mm, and 1.26 mm is allowed

      """)
    expect run_on(june_20, "--track --history").stdout
      .starts_with(run.stdout + "\nHistory of P1:\n")
  })
}

test "one pier has no span, so --track exits with 1" {
  with_servers(() => {
    serve_sinking([flat])
    run = run_on(june_20, "--track")
    expect run.exit_code == 1 and run.stdout.starts_with("1 of 1 pier stable ")
    expect run.stdout.lines()[1] == "0 of 0 spans ready for track."
    expect run.stdout.ends_with("\n\nFrom  To  Verdict  Apart\n")
  })
}

test "one span is in the singular, and a stretch's names can't control the terminal" {
  with_servers(() => {
    serve_sinking([flat, flat])
    Peers.piers[1].id = "\u{1b}[2J"
    for edit survey in Peers.loops { survey.legs[1].to = "\u{1b}[2J" }
    run = run_on(june_20, "--track")
    expect run.stdout.lines()[1] == "1 of 1 span ready for track."
    expect part_of(run, 3) == ["P1 to \u{fffd}[2J"] and not run.stdout.contains("\u{1b}")
  })
}

test "a wrong limit, or any limit without --track, exits with 2" {
  with_servers(() => {
    serve_sinking([flat])
    option = each("--max-scatter", "--min-done", "--max-to-come", "--max-apart")
    for run in [
      run_command("V1 {option} 5"),
      run_on(june_20, "--track {option} -1"),
      run_on(june_20, "--track {option} 1.001"),
      run_on(june_20, "--track {option} x"),
    ] {
      expect (run.exit_code, run.stdout) == (2, "") and run.stderr.contains(option)
    }

    expect run_on(june_20, "--track {option} 0").exit_code == 1
      and run_on(june_20, "--track {option} 100").exit_code == 1
    run = run_on(june_20, "--track --min-done 101")
    expect (run.exit_code, run.stdout) == (2, "")
  })
}

test "the limits' defaults are 1 mm of scatter, 75% done, 15 mm to come and 5 mm apart" {
  expect Options {
    viaduct: "V1",
    history: false,
    json: false,
    track: true,
    date: none,
    loaded: [],
    max_scatter: none,
    min_done: none,
    max_to_come: none,
    max_apart: none,
  }.limits() == Limits { max_scatter: 1, min_done: 75, max_to_come: 15, max_apart: 5 }
}

test "--track adds forecasts, spans and stretches to the JSON, and changes nothing else there" {
  with_servers(() => {
    serve_sinking([flat, settling_most, settling_more, flat])
    Peers.piers[3].loads.push(after_load(150))
    run = run_on(june_20, "--track --json")
    var rest = copy run.stdout
    added = [
      `"to_come_mm":0.00,"done_percent":99,"scatter_mm":0.00,`,
      `"to_come_mm":5.76,"done_percent":84,"scatter_mm":0.00,`,
      `"to_come_mm":4.00,"done_percent":84,"scatter_mm":0.00,`,
      `"to_come_mm":null,"done_percent":null,"scatter_mm":null,`,
      `"spans":[{"from":"P1","to":"P2","verdict":"uneven","apart_mm":-5.76},`,
      `{"from":"P2","to":"P3","verdict":"ready","apart_mm":1.76},`,
      `{"from":"P3","to":"P4","verdict":"pier_not_stable","apart_mm":null}],`,
      `"ready_stretches":[{"from":"P2","to":"P3"}],`,
    ]
    for part in added {
      expect rest.count(part) == 1
      rest = rest.replace(part, "")
    }

    expect run.exit_code == 1 and rest == run_on(june_20, "--json").stdout
  })
}

test "with one pier, the JSON has empty lists of spans and stretches" {
  with_servers(() => {
    serve_sinking([flat])
    run = run_on(june_20, "--track --json")
    expect run.exit_code == 1 and run.stdout.contains(`"spans":[],"ready_stretches":[],`)
  })
}
