// What --track forecasts, and which spans it calls ready.
import server/scenarios { CommandResult, Peers }
import ../fixtures { closed_loop, with_miss }
import ../main { with_servers }
import ../screening { Pier }
import ../units { Name }
import ./fake_servers { Servers, publish }
import ./runs { expect_spans, forecasts, part_of, run_on }
import ./viaducts {
  after_load, flat, in_2026, june_20, ready_report, serve_sinking, settling, settling_more,
  settling_most,
}

with scenarios, Peers = Servers {}

// P3 needs a resurvey, and the other five piers are stable.
fn serve_six_piers() {
  serve_sinking([flat; 6])
  Peers.loops.push(with_miss(closed_loop("L7", in_2026(6, 15), "BM1", [("P3", 500)]), 9))
}

// ## Forecasts

test "overdue piers keep their forecasts, but have no ready span" {
  with_servers(() => {
    serve_sinking([flat, settling, settling_more])
    run = run_on("2026-07-11", "--track")
    expect forecasts(run) == forecasts(run_on(june_20, "--track"))
      and run.stdout.count("survey overdue") == 3
    expect_spans(run, "pier not stable -1.60", "pier not stable -2.40")
    expect not run.stdout.contains("Ready stretches")
  })
}

test "a second reading on a day counts in the forecast, whatever its loop is called" {
  with_servers(() => {
    serve_sinking([flat, settling, settling_more])
    Peers.loops.push(closed_loop(Name(each("L0", "L7")), after_load(525), "BM1", [("P2", 491.2)]))
    expect forecasts(run_on(june_20, "--track"))[1] == "1.64 84 0.13"
  })
}

test "a marker's new survey changes the forecasts, and its correction changes them back" {
  with_servers(() => {
    serve_sinking([flat, settling, settling_more])
    publish("BM1", after_load(300), 9997)
    expect forecasts(run_on(june_20, "--track")) == ["8.04 34 0.60", "6.55 63 0.52", "6.87 77 0.51"]
    expect_spans(run_on(june_20, "--track"), "too early 1.49", "too early -0.32")

    publish("BM1", after_load(300), 10_000, :clerical)
    expect run_on(june_20, "--track") == CommandResult { exit_code: 0, stdout: ready_report }
  })
}

// ## Spans and stretches

test "--track adds forecasts, spans and stretches, and exits with 0 if every span is ready" {
  with_servers(() => {
    serve_sinking([flat, settling, settling_more])
    expect run_on(june_20, "--track") == CommandResult { exit_code: 0, stdout: ready_report }
    expect run_on("2026-07-10", "--track")
      == CommandResult { exit_code: 0, stdout: ready_report.replace("2026-06-20", "2026-07-10") }
  })
}

test "a span between stable piers may be uneven, which only matters with --track" {
  with_servers(() => {
    serve_sinking([flat, settling_most, settling_more])
    run = run_on(june_20, "--track")
    expect forecasts(run)[1] == "5.76 84 0.00" and part_of(run, 3) == ["P2 to P3"]
    expect_spans(run, "uneven -5.76", "ready 1.76")

    report = """
      3 of 3 piers stable on 2026-06-20. Loops: 6 accepted, 0 rejected.
      Figures are in mm, and sinking is positive.

      Pier  Verdict  Last load   Surveys  Last survey   Sunk  Range  Per 30d  Vs prev  Vs next
      P1    stable   2025-01-01        6  2026-06-10    0.00   0.00     0.00        -   -23.04
      P2    stable   2025-01-01        6  2026-06-10   23.04   1.44     0.35    23.04     7.04
      P3    stable   2025-01-01        6  2026-06-10   16.00   1.00     0.24    -7.04        -

      """
    expect run_on(june_20) == CommandResult { exit_code: 0, stdout: report }
  })
}

test "each of a span's limits is an option" {
  with_servers(() => {
    serve_sinking([flat, settling_most, settling_more])
    expect_spans(run_on(june_20, "--track --max-apart 5.76"), "ready -5.76", "ready 1.76")
    expect_spans(
      run_on(june_20, "--track --max-to-come 5.75"),
      "too much to come -5.76",
      "too much to come 1.76",
    )
    expect_spans(run_on(june_20, "--track --min-done 85"), "too early -5.76", "too early 1.76")

    at_limit = each("--max-to-come 5.76", "--min-done 84")
    expect run_on(june_20, "--track {at_limit}") == run_on(june_20, "--track")
  })
}

test "it's too early for a stable pier that creeps up or down, unless that's very slow" {
  with_servers(() => {
    serve_sinking([flat, [0.25, 1, 1.5, 3, 4, 5.25], flat])
    expect forecasts(run_on(june_20, "--track"))[1] == "10.19 34 0.19"
    expect_spans(run_on(june_20, "--track"), "too early -10.19", "too early 10.19")

    serve_sinking([flat, [-0.25, -1, -1.5, -3, -4, -5.25], flat])
    expect forecasts(run_on(june_20, "--track"))[1] == "-10.19 34 0.19"
    expect_spans(run_on(june_20, "--track"), "too early 10.19", "too early -10.19")

    serve_sinking([flat, [0.02, 0.08, 0.12, 0.24, 0.32, 0.42], flat])
    expect forecasts(run_on(june_20, "--track"))[1].starts_with("0.82 34 ")
    expect_spans(run_on(june_20, "--track"), "ready -0.82", "ready 0.82")
  })
}

test "a stray reading makes a poor fit, by the rounded scatter" {
  with_servers(() => {
    serve_sinking([flat, [0, 0, 4, 0, 0, 0], flat])
    expect forecasts(run_on(june_20, "--track"))[1] == "-1.88 34 1.46"
    strict = each("", "--max-scatter 1.45")
    expect_spans(run_on(june_20, "--track {strict}"), "poor fit 1.88", "poor fit -1.88")
    expect_spans(run_on(june_20, "--track --max-scatter 1.46"), "ready 1.88", "ready -1.88")
  })
}

test "a pier that isn't stable breaks a stretch in two" {
  with_servers(() => {
    serve_six_piers()
    run = run_on(june_20, "--track")
    expect run.exit_code == 1 and run.stdout.lines()[1] == "3 of 5 spans ready for track."
    expect part_of(run, 1)[2].starts_with("P3 resurvey needed ")
    expect run.stdout.ends_with("""

      From  To  Verdict          Apart
      P1    P2  ready             0.00
      P2    P3  pier not stable   0.00
      P3    P4  pier not stable   0.00
      P4    P5  ready             0.00
      P5    P6  ready             0.00

      Ready stretches:
      P1 to P2
      P4 to P6

      Rejected loops:
      L7  misses its starting height by 9.00 mm, and 1.26 mm is allowed

      """)
    expect run_on(june_20, "--track --history").stdout
      .starts_with(run.stdout + "\nHistory of P1:\n")
  })
}

test "one pier has no span, so --track exits with 1" {
  with_servers(() => {
    serve_sinking([flat])
    run = run_on(june_20, "--track")
    expect run.exit_code == 1 and run.stdout.starts_with("1 of 1 pier stable ")
    expect run.stdout.lines()[1] == "0 of 0 spans ready for track."
    expect run.stdout.ends_with("\n\nFrom  To  Verdict  Apart\n")
  })
}
