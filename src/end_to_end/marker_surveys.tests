// What a marker's surveys, and the corrections to them, do to the piers' verdicts.
import time { Date }
import server/scenarios { CommandResult, Peers, run_command }
import ../fixtures { day }
import ../leveling { Loop }
import ../main { with_servers }
import ../units { Name }
import ./fake_servers { Servers, publish }
import ./runs { expect_piers, run_on }
import ./viaducts {
  in_2026, july_20, july_loop, monthly_loop, serve_monthly, serve_ready_span, unreadable_l8,
  usual_report,
}

with scenarios, Peers = Servers {}

const later_heading = "\nMarkers that were surveyed after the report's date: "

// ## Corrections

test "a clerical correction leaves the report as it was, but a new survey doesn't" {
  with_servers(() => {
    publish("BM1", day(0), 9100, :clerical)
    expect run_command("V1").stdout == usual_report

    publish("BM1", day(400), 9097)
    expect run_command("V1").stdout.contains("P1    moving")
  })
}

test "a pier isn't stable if its marker is found to have sunk since its last loop" {
  with_servers(() => {
    publish("BM1", day(422), 8997)
    expect run_command("V1").stdout.contains("P1    marker moved")

    publish("BM1", day(422), 9000, :clerical)
    expect run_command("V1").stdout == usual_report
  })
}

// ## A marker that moves

test "both markers of a pier's last day count, whatever their loops are called" {
  with_servers(() => {
    serve_monthly()
    publish("BM2", in_2026(7, 15), 9996)
    Peers.loops.push(monthly_loop(Name(each("L8", "L10")), 7, "BM2"))
    expect_piers(run_on(july_20), ["marker moved"; 2], exit_code: 1)
  })
}

test "a marker counts if it was used in the recent period, and not if only before" {
  with_servers(() => {
    serve_monthly()
    publish("BM2", in_2026(7, 15), 9996)
    Peers.loops[2] = monthly_loop("L3", 3, "BM2")
    expect_piers(run_on(july_20), ["stable"; 2], exit_code: 0)

    Peers.loops[2] = monthly_loop("L3", 3, "BM1")
    Peers.loops[3] = monthly_loop("L4", 4, "BM2")
    expect_piers(run_on(july_20), ["marker moved"; 2], exit_code: 1)
  })
}

test "a marker that moves and comes back counts at its furthest, unless that's corrected" {
  with_servers(() => {
    serve_monthly()
    publish("BM1", in_2026(7, 5), each(9996, 9998.49, 10_001.51))
    publish("BM1", in_2026(7, 15), 10_000)
    expect_piers(run_on(july_20), ["marker moved"; 2], exit_code: 1)

    publish("BM1", in_2026(7, 5), 10_000, :clerical)
    expect_piers(run_on(july_20), ["stable"; 2], exit_code: 0)
  })
}

test "a marker may move by just the limit" {
  with_servers(() => {
    serve_monthly()
    publish("BM1", in_2026(7, 5), 9998.5)
    publish("BM1", in_2026(7, 15), 10_000)
    expect_piers(run_on(july_20), ["stable"; 2], exit_code: 0)
  })
}

test "two markers' moves aren't added together" {
  with_servers(() => {
    serve_monthly()
    Peers.loops[3] = monthly_loop("L4", 4, "BM2")
    publish("BM1", in_2026(7, 15), 9999)
    publish("BM2", in_2026(7, 15), 9999)
    expect_piers(run_on(july_20), ["stable"; 2], exit_code: 0)
  })
}

test "a marker's move that's in the readings already isn't added to them" {
  with_servers(() => {
    serve_monthly()
    publish("BM1", in_2026(5, 15), 9999)
    expect_piers(run_on(july_20), ["stable"; 2], exit_code: 0)
    expect run_on(july_20, "--json").stdout.count(`"range_mm":1.00,`) == 2
  })
}

// ## A survey that's dated after the report

test "a marker's survey with a mistyped year is listed, and changes nothing else" {
  with_servers(() => {
    serve_ready_span()
    (before, json_before) = (run_on(july_20, "--track"), run_on(july_20, "--track --json").stdout)
    publish("BM1", Date { year: 2062, month: 7, day: 15 }, 9996)
    if each(false, true) { publish("BM1", in_2026(7, 21), 9996) }

    expect run_on(july_20, "--track") == CommandResult {
      exit_code: 0,
      stdout: before.stdout + later_heading + "BM1 (2062-07-15)\n",
    }

    expect json_before.contains(`"later_marker_surveys":[]`)
    expect run_on(july_20, "--track --json").stdout == json_before.replace(
      `"later_marker_surveys":[]`,
      `"later_marker_surveys":[{"marker":"BM1","surveyed":"2062-07-15"}]`,
    )
  })
}

test "a marker's survey on the report's date counts, and isn't listed" {
  with_servers(() => {
    serve_ready_span()
    publish("BM1", in_2026(7, 20), 9996)
    expect_piers(run_on(july_20, "--track"), ["marker moved"; 2], exit_code: 1)
    expect not run_on(july_20, "--track").stdout.contains(later_heading)
  })
}

// Only rejected loops name BM2 and BM10, and only an unreadable upload names BM3.
test "every readable loop's marker is listed in order of name, on the report's last line" {
  with_servers(() => {
    serve_ready_span()
    for name in ["BM10", "BM3", "\u{1b}[2J"] { publish(name, day(0), 10_000) }
    Peers.loops.append([
      Loop { ..july_loop("L8", 10, 500), marker: "BM2" },
      monthly_loop("L9", 8, "BM10"),
      monthly_loop("L10", 7, "\u{1b}[2J"),
    ])
    Peers.raw_uploads.push(unreadable_l8().replace("L8", "L11").replace("BM1", "BM3"))
    options = each("", "--history")
    before = run_on(july_20, "--track {options}").stdout

    for name in ["BM3", "BM2", "BM10", "\u{1b}[2J"] { publish(name, in_2026(7, 21), 9996) }
    publish("BM2", in_2026(9, 1), 9990)
    publish("BM2", in_2026(7, 21), 9995, :clerical)
    listed = "\u{fffd}[2J (2026-07-21), BM10 (2026-07-21), BM2 (2026-09-01)\n"
    expect run_on(july_20, "--track {options}").stdout == before + later_heading + listed
  })
}
