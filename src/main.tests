// These tests run the real main against two fake servers, on a simulated network and clock. Each
// test begins on 2027-03-01 at 09:00 UTC. This file has those of the options, the settings and the
// exit codes, and end_to_end/ has a file for each other subject.
import server/scenarios { CommandResult, Peers, peer_address, run_command, wait }
import ./fixtures { day }
import ./end_to_end/fake_servers { Servers, publish }
import ./end_to_end/runs { expect_piers, run_on }
import ./end_to_end/viaducts {
  flat, july_20, june_20, serve_ready_span, serve_sinking, usual_report,
}

with scenarios, Peers = Servers {}

pub fn with_servers(scene: fn()) {
  variables: [Str] = [
    "SURVEY_URL={peer_address("survey")}",
    "SURVEY_TOKEN=survey-token",
    "MARKER_URL={peer_address("marker")}",
    "MARKER_TOKEN=marker-token",
  ]
  scenarios.run(main, autostart: false, settings: variables, scene)
}

test "it reports every pier, and exits with 1 while any isn't stable" {
  with_servers(() => {
    expect run_command("V1") == CommandResult { exit_code: 1, stdout: usual_report }
  })
}

test "each criterion is an option" {
  with_servers(() => {
    expect run_command("V1 --max-movement 3").exit_code == 0
    expect run_command("V1 --steady-days 30").exit_code == 0
    expect run_command("V1 --min-surveys 9").stdout.contains("P1    too few surveys")
    expect run_command("V1 --min-days 211").stdout.contains("P1    watched too briefly")
    expect run_command("V1 --max-age 3").stdout.contains("P1    survey overdue")
    expect run_on("2027-03-28").stdout.contains("P1    survey overdue")
  })
}

test "of an option that's given twice, the last value is read" {
  with_servers(() => {
    serve_ready_span()
    lenient = run_on(july_20, "--track --max-age 18 --max-age 19")
    expect_piers(lenient, ["stable 2025-12-01 7"; 2], exit_code: 0)

    strict = run_on(july_20, "--track --max-age 19 --max-age 18")
    expect_piers(strict, ["survey overdue 2025-12-01 7"; 2], exit_code: 1)
  })
}

test "with one pier, it exits with 0 only for the verdict stable" {
  with_servers(() => {
    Peers.piers.truncate(1)
    publish("BM1", day(422), 8999)
    cases: [(Str, Str, Int)] = [
      ("", "stable", 0),
      ("--min-surveys 9", "too_few_observations", 1),
      ("--min-days 211", "watched_too_briefly", 1),
      ("--max-movement 0.99", "marker_moved", 1),
      ("--max-age 3", "overdue", 1),
    ]
    for (options, verdict, exit_code) in cases {
      run = run_command("V1 --json {options}")
      expect run.stdout.contains("\"verdict\":\"{verdict}\"") and run.exit_code == exit_code
    }
  })
}

test "the day changes at midnight in China" {
  with_servers(() => {
    wait(6h + 59m)
    expect run_command("V1").stdout.contains("stable on 2027-03-01")
    wait(1m)
    expect run_command("V1").stdout.contains("stable on 2027-03-02")
  })
}

test "one server may need a token though the other doesn't" {
  with_servers(() => {
    Peers.tokenless = each("survey", "marker")
    expect run_command("{Peers.tokenless.upper_ascii()}_TOKEN= V1").stdout == usual_report
  })
}

test "a wrong option or a missing setting exits with 2" {
  scenarios.run(main, autostart: false, () => {
    expect run_command("V1")
      == CommandResult { exit_code: 2, stderr: "settlement: SURVEY_URL isn't set\n" }
    expect run_command("SURVEY_URL=https://survey.example V1")
      == CommandResult { exit_code: 2, stderr: "settlement: MARKER_URL isn't set\n" }
    expect run_command("V1 --min-surveys 1").stderr.contains("--min-surveys")
    expect run_command("V1 --tolerance 0.001").exit_code == 2
    expect run_command("--help").stdout.contains("usage")
  })
}

// ## The limits for spans

test "a wrong limit, or any limit without --track, exits with 2" {
  with_servers(() => {
    serve_sinking([flat])
    option = each("--max-scatter", "--min-done", "--max-to-come", "--max-apart")
    for run in [
      run_command("V1 {option} 5"),
      run_on(june_20, "--track {option} -1"),
      run_on(june_20, "--track {option} 1.001"),
      run_on(june_20, "--track {option} x"),
    ] {
      expect (run.exit_code, run.stdout) == (2, "") and run.stderr.contains(option)
    }

    expect run_on(june_20, "--track {option} 0").exit_code == 1
      and run_on(june_20, "--track {option} 100").exit_code == 1
    run = run_on(june_20, "--track --min-done 101")
    expect (run.exit_code, run.stdout) == (2, "")
  })
}

test "the limits' defaults are 1 mm of scatter, 75% done, 15 mm to come and 5 mm apart" {
  expect Options {
    viaduct: "V1",
    history: false,
    json: false,
    track: true,
    date: none,
    loaded: [],
    max_scatter: none,
    min_done: none,
    max_to_come: none,
    max_apart: none,
  }.limits() == Limits { max_scatter: 1, min_done: 75, max_to_come: 15, max_apart: 5 }
}
