// A pier is judged from its last load, whether the server lists it or --loaded gives it.
import server/scenarios { CommandResult, Peers, run_command }
import ../fixtures { closed_loop, day }
import ../main { with_servers }
import ../screening { Pier }
import ./fake_servers { Servers }
import ./runs { columns, expect_piers, expect_spans, forecasts, part_of, run_on }
import ./viaducts {
  after_load, flat, july_20, june_20, ready_report, serve_ready_span, serve_sinking, settling,
  settling_more,
}

with scenarios, Peers = Servers {}

// The figures that no load changes.
fn sinking(run: CommandResult) -> List<Text> {
  columns(run, ["Last survey", "Sunk", "Vs prev", "Vs next"])
}

const usual_sinking: List<Text> = [
  "2026-06-10 0.00 - -6.40",
  "2026-06-10 6.40 6.40 -9.60",
  "2026-06-10 16.00 9.60 -",
]

// Dates are 15 days apart, from before the server's load to after the report. So they often tie.
type Fortnight = Int where -3 <= it <= 15

// ## A load on the server

test "a new load starts the count again" {
  with_servers(() => {
    Peers.piers[0].loads.push(day(390))
    expect run_command("V1").stdout.contains("P1    too few surveys  2027-01-26        1")
  })
}

test "a loop on the day of the load changes no forecast and no span" {
  with_servers(() => {
    serve_sinking([flat, settling, settling_more])
    before = run_on(june_20, "--track")
    Peers.loops.push(closed_loop("L0", after_load(0), "BM1", [
      ("P1", 520),
      ("P2", 520),
      ("P3", 520),
    ]))
    expect forecasts(run_on(june_20, "--track")) == forecasts(before)
    expect_spans(run_on(june_20, "--track"), "ready -1.60", "ready -2.40")
  })
}

test "a forecast starts from the last load, or with none, from the first reading" {
  with_servers(() => {
    serve_sinking([flat, settling, settling_more])
    Peers.piers[1].loads = [after_load(100), after_load(0)]
    expect forecasts(run_on(june_20, "--track"))[1] == "1.60 68 0.00"
    expect_spans(run_on(june_20, "--track"), "pier not stable -1.60", "pier not stable -2.40")

    Peers.piers[1].loads = [after_load(0), after_load(150)]
    expect forecasts(run_on(june_20, "--track"))[1] == "- - -"
    expect_spans(run_on(june_20, "--track"), "pier not stable -", "pier not stable -")
    expect_spans(run_on(june_20, "--track --min-surveys 3"), "poor fit -", "poor fit -")

    Peers.piers[1].loads = []
    expect forecasts(run_on(june_20, "--track"))[1] == "1.91 76 0.09"
    expect_spans(run_on(june_20, "--track"), "ready -1.91", "ready -2.09")
  })
}

// ## A load that's given by hand

test "--loaded gives every pier its last load, and a forecast counts the days from it" {
  with_servers(() => {
    serve_sinking([flat, settling, settling_more])
    run = run_on(june_20, "--loaded 2025-01-25")
    expect_piers(run, ["stable 2025-01-25 6"; 3], exit_code: 0)
    expect sinking(run) == usual_sinking
    expect run_on(june_20, "--loaded 2025-01-25 --json").stdout.count(`"last_load":"2025-01-25"`)
      == 3

    tracked = run_on(june_20, "--loaded 2025-01-25 --track")
    expect forecasts(tracked)[1..] == ["1.93 76 0.10", "4.82 76 0.24"]
    expect_spans(tracked, "ready -1.93", "ready -2.89")
  })
}

test "a reading on the given day doesn't count, but is still in the history" {
  with_servers(() => {
    serve_sinking([flat, settling, settling_more])
    run = run_on(june_20, "--loaded 2025-01-26 --history")
    expect_piers(run, ["too few surveys 2025-01-26 5"; 3], exit_code: 1)
    expect sinking(run) == usual_sinking
    expect run.stdout.count("2025-01-26  L1 ") == 3

    lenient = run_on(june_20, "--loaded 2025-01-26 --min-surveys 5")
    expect_piers(lenient, ["stable 2025-01-26 5"; 3], exit_code: 0)
    expect sinking(lenient) == usual_sinking
  })
}

test "the time watched, the range and the trend start after the given date" {
  with_servers(() => {
    serve_sinking([flat, settling, settling_more])
    run = run_on(june_20, "--loaded 2026-02-04 --min-surveys 2")
    expect_piers(run, ["watched too briefly 2026-02-04 2"; 3], exit_code: 1)
    expect sinking(run) == usual_sinking
    expect part_of(run, 1)[2].ends_with(" 16.00 1.00 0.24 9.60 -")
    expect part_of(run_on(june_20, "--loaded 2026-02-05"), 1)[2].ends_with(" 16.00 0.00 - 9.60 -")
  })
}

test "spans, stretches and the exit code follow from the given date" {
  with_servers(() => {
    serve_sinking([flat, settling, settling_more])
    run = run_on(june_20, "--loaded 2025-04-11 --min-surveys 4 --track")
    expect_piers(run, ["stable 2025-04-11 4"; 3], exit_code: 1)
    expect sinking(run) == usual_sinking
    expect forecasts(run) == ["0.00 98 0.00", "1.60 68 0.00", "4.00 68 0.00"]
    expect_spans(run, "ready -1.60", "too early -2.40")
    expect part_of(run, 3) == ["P1 to P2"]

    later = run_on(june_20, "--loaded 2025-05-31 --min-surveys 4 --track")
    expect forecasts(later) == ["- - -", "- - -", "- - -"]
    expect_spans(later, "pier not stable -", "pier not stable -")
  })
}

test "a pier with no loads gets the given one too" {
  with_servers(() => {
    serve_sinking([flat, settling, settling_more])
    Peers.piers[1].loads = []
    expect part_of(run_on(june_20, "--track"), 1)[1].starts_with("P2 stable - 6 ")
    expect forecasts(run_on(june_20, "--track"))[1] == "1.91 76 0.09"

    run = run_on(june_20, "--loaded 2025-01-01 --track")
    expect_piers(run, ["stable 2025-01-01 6"; 3], exit_code: 0)
    expect sinking(run) == usual_sinking
    expect forecasts(run)[1] == "1.60 84 0.00"
  })
}

test "a load that's given for after the report leaves no surveys since" {
  with_servers(() => {
    serve_sinking([flat, settling, settling_more])
    given = each("2026-07-01", "9999-12-31")
    run = run_on(june_20, "--loaded {given}")
    expect run.exit_code == 1
      and part_of(run, 1) == [
        "P1 too few surveys {given} 0 2026-06-10 0.00 - - - -6.40",
        "P2 too few surveys {given} 0 2026-06-10 6.40 - - 6.40 -9.60",
        "P3 too few surveys {given} 0 2026-06-10 16.00 - - 9.60 -",
      ]
  })
}

test "a given date doesn't hide a later load on the server" {
  with_servers(() => {
    serve_sinking([flat, settling, settling_more])
    Peers.piers[2].loads = [after_load(150), after_load(0)]
    run = run_on(june_20, "--loaded 2025-01-25 --track")
    [_, p2, p3] = part_of(run, 1) else panic("there are three piers")
    expect p2.starts_with("P2 stable 2025-01-25 6 ")
    expect p3.starts_with("P3 too few surveys 2025-05-31 3 ")
      and p3 == part_of(run_on(june_20, "--track"), 1)[2]
    expect_spans(run, "ready -1.93", "pier not stable -")
  })
}

test "of two dates for --loaded, the later counts, in either order" {
  with_servers(() => {
    serve_ready_span()
    expect_piers(run_on(july_20, "--track"), ["stable 2025-12-01 7"; 2], exit_code: 0)

    options = each(
      "--loaded 2026-06-15 --loaded 2025-12-15",
      "--loaded 2025-12-15 --loaded 2026-06-15",
      "--loaded 2026-06-15 --loaded 2026-06-15",
    )
    run = run_on(july_20, "--track {options}")
    expect_piers(run, ["too few surveys 2026-06-15 1"; 2], exit_code: 1)
    expect run.stdout.lines().filter(line => line.contains("by hand"))
      == ["A load on 2026-06-15 was given by hand."]
    expect run_on(july_20, "--track {options} --json").stdout.contains(`"loaded":"2026-06-15",`)
  })
}

test "any loads give the report that the latest alone does" (
  first: Fortnight,
  more: [Fortnight?; 3],
) {
  given = ([first] + more.filter_map(each => each)).map(each => day(15 * each))
  latest = given.max() else panic("one is given")
  with_servers(() => {
    serve_ready_span()
    options = given.map(date => "--loaded {date}").join(" ")
    for format in ["--history", "--json"] {
      expect run_on(july_20, "--track {options} {format}")
        == run_on(july_20, "--track --loaded {latest} {format}")
    }
  })
}

test "a wrong date for --loaded exits with 2" {
  with_servers(() => {
    serve_sinking([flat, settling, settling_more])
    wrong = each("2025-02-30", "yesterday", "")
    run = run_on(june_20, "--loaded {wrong}")
    expect (run.exit_code, run.stdout) == (2, "") and run.stderr.contains("--loaded")
  })
}

test "a wrong date for --loaded exits with 2, even beside a right one" {
  with_servers(() => {
    serve_ready_span()
    options =
      each("--loaded 2026-02-30 --loaded 2026-06-15", "--loaded 2026-06-15 --loaded 2026-02-30")
    run = run_on(july_20, "--track {options}")
    expect (run.exit_code, run.stdout) == (2, "") and run.stderr.contains("--loaded")
  })
}

// ## How the report mentions it

test "the line before the one on figures says that a load was given by hand" {
  with_servers(() => {
    serve_sinking([flat, settling, settling_more])
    report = """
      3 of 3 piers stable on 2026-06-20. Loops: 6 accepted, 0 rejected.
      A load on 2025-01-25 was given by hand.
      Figures are in mm, and sinking is positive.

      Pier  Verdict  Last load   Surveys  Last survey   Sunk  Range  Per 30d  Vs prev  Vs next
      P1    stable   2025-01-25        6  2026-06-10    0.00   0.00     0.00        -    -6.40
      P2    stable   2025-01-25        6  2026-06-10    6.40   0.40     0.10     6.40    -9.60
      P3    stable   2025-01-25        6  2026-06-10   16.00   1.00     0.24     9.60        -

      """
    expect run_on(june_20, "--loaded 2025-01-25") == CommandResult { exit_code: 0, stdout: report }
    expect run_on(june_20, "--loaded 2025-01-25 --track").stdout.lines()[2] == report.lines()[1]
  })
}

test "the report has the given date even if that's no pier's last load" {
  with_servers(() => {
    serve_sinking([flat, settling, settling_more])
    expect run_on(june_20, "--loaded 2024-12-31 --track").stdout
      == ready_report.replace("Figures", "A load on 2024-12-31 was given by hand.\nFigures")
    expect run_on(june_20, "--loaded 2024-12-31 --track --json").stdout
      == run_on(june_20, "--track --json").stdout
        .replace(`"piers":`, `"loaded":"2024-12-31","piers":`)
  })
}

test "the JSON has `loaded` only with --loaded" {
  with_servers(() => {
    serve_sinking([flat, settling, settling_more])
    options = each("--json", "--json --track")
    expect run_on(june_20, "--loaded 2025-01-25 {options}").stdout
      .starts_with(`{"date":"2026-06-20","loaded":"2025-01-25","piers":[`)

    Peers.piers[1].loads = []
    run = run_on(june_20, options)
    expect run.exit_code == 0 and not run.stdout.contains("loaded")
  })
}
