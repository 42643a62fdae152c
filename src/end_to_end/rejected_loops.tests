// Which loops are rejected, and what that does to the piers that they went to.
import json
import server/scenarios { CommandResult, Peers, run_command }
import ../fixtures { closed_loop, day, with_miss }
import ../leveling { Leg, Loop }
import ../main { with_servers }
import ../screening { Pier }
import ../units { Height, Millimeters, Name }
import ./fake_servers { Servers, publish }
import ./runs { expect_piers, run_on }
import ./viaducts {
  in_2026, july_20, july_loop, monthly_loop, serve_monthly, serve_ready_span, unreadable_l8,
  usual_loop,
}

with scenarios, Peers = Servers {}

// P1 sinks by 1 mm a month. M1 to M7 measure P2 only from P1, and find no change.
fn serve_p1_as_marker() {
  serve_monthly()
  publish("P1", day(0), 10_500)
  Peers.loops = []
  for month in 1..=7 {
    p1 = Millimeters.units((501 - month) * 100)
    Peers.loops.push(closed_loop("L{month}", in_2026(month, 1), "BM1", [("P1", p1)]))
    Peers.loops.push(closed_loop("M{month}", in_2026(month, 1), "P1", [("P2", 100)]))
  }
}

// Adds L8, whose legs go to P1, BM1, P2 and BM1.
fn add_two_runs(rises: [Height; 4]) {
  points: [Name; 4] = ["P1", "BM1", "P2", "BM1"]
  legs = List.filled_by(4, at => Leg { to: points[at], rise: rises[at], length: 50 })
  Peers.loops.push(Loop { id: "L8", date: in_2026(7, 10), marker: "BM1", legs })
}

const missed_runs: List<([Height; 4], Text)> = [
  ([500, -490, 590, -600], "10.00 mm at leg 2, and 1.26"),
  ([500, -510, 610, -600], "-10.00 mm at leg 2, and 1.26"),
  ([500, -498.73, 598.73, -600], "1.27 mm at leg 2, and 1.26"),
  ([500, -501, 601, -599], "2.00 mm at leg 4, and 1.26"),
  ([500, -499, 599, -598], "2.00 mm, and 1.78"),
]

// ## The reasons

test "rejected loops and ignored points are listed, and change no figure" {
  with_servers(() => {
    var stray = usual_loop(421, 7)
    stray.legs[0].to = "p1"
    stray.legs[1].to = "\u{1b}[2J"
    Peers.loops.append([
      with_miss(usual_loop(422, 0), 2.01),
      Loop { ..usual_loop(423, 0), marker: ".." },
      stray,
    ])
    expect run_command("V1").stdout == """
      0 of 2 piers stable on 2027-03-01. Loops: 9 accepted, 2 rejected.
      Figures are in mm, and sinking is positive.

      Pier  Verdict          Last load   Surveys  Last survey  Sunk  Range  Per 30d  Vs prev  Vs next
      P1    resurvey needed  2026-07-20        8  2027-02-25   0.00   0.00     0.00        -    -7.00
      P2    moving           2026-07-20        8  2027-02-25   7.00   3.00     1.00     7.00        -

      Rejected loops:
      L422  misses its starting height by 2.01 mm, and 2.00 mm is allowed
      L423  doesn't go out and back to its marker

      Ignored points that aren't piers: \u{fffd}[2J, p1

      """
    expect run_command("V1 --tolerance 4.02").stdout.contains("10 accepted, 1 rejected")
  })
}

test "every kind of rejection is explained, and piers with no usable loop aren't stable" {
  with_servers(() => {
    Peers.loops = [usual_loop(-1, 0), usual_loop(425, 0), usual_loop(210, 0), usual_loop(210, 1)]
    Peers.raw_uploads.push("7")
    run = run_command("V1")
    [totals, _, _, _, p1, _, _, _, unreadable, early, late, twice] =
      run.stdout.lines() else panic("it has two piers and four rejections")
    expect run.exit_code == 1
    expect totals == "0 of 2 piers stable on 2027-03-01. Loops: 0 accepted, 4 rejected."
    expect p1.words().list().join(" ") == "P1 too few surveys 2026-07-20 0 - - - - - -"
    expect unreadable.starts_with("(no id)  can't be read: ")
    expect early == "L-1      marker BM1 has no published height for that date"
    expect late == "L425     is dated after the report"
    expect twice == "L210     different loops were uploaded with this id"
  })
}

test "a loop isn't used if an upload that can't be read has its id" {
  with_servers(() => {
    Peers.raw_uploads.push(json.encode(usual_loop(420, 7)).replace("800.00", "800.001"))
    [.., unreadable, conflicting] = run_command("V1").stdout.lines() else panic("it has lines")
    expect not run_command("V1 --history").stdout.contains("2027-02-25")
    expect unreadable.starts_with("L420  can't be read: ")
    expect conflicting == "L420  different loops were uploaded with this id"
  })
}

test "a pier that's measured only from another pier isn't stable, and they have no difference" {
  with_servers(() => {
    serve_p1_as_marker()
    report = """
      0 of 2 piers stable on 2026-07-20. Loops: 7 accepted, 7 rejected.
      Figures are in mm, and sinking is positive.

      Pier  Verdict          Last load  Surveys  Last survey  Sunk  Range  Per 30d  Vs prev  Vs next
      P1    moving           -                7  2026-07-01   6.00   3.00     0.99        -        -
      P2    too few surveys  -                0  -               -      -        -        -        -

      Rejected loops:

      """
    rejections = List.filled_by(7, at => "M{at + 1}  its marker P1 is one of the piers\n")
    expect run_on(july_20) == CommandResult { exit_code: 1, stdout: report + rejections.join("") }
  })
}

test "a loop from a pier is only rejected for that if there's no other reason" {
  with_servers(() => {
    serve_ready_span()
    (on, error, has_height, reason) = each(
      (21, Height(9), false, "is dated after the report"),
      (10, Height(9), false, "misses its starting height by 9.00 mm, and 1.26 mm is allowed"),
      (10, Height(0), false, "marker P1 has no published height for that date"),
      (10, Height(0), true, "its marker P1 is one of the piers"),
    )
    Peers.loops.push(with_miss(closed_loop("L8", in_2026(7, on), "P1", [("P2", 100)]), error))
    if has_height { publish("P1", day(0), 10_500) }

    run = run_on(july_20, "--track")
    expect run.stdout.ends_with("\nRejected loops:\nL8  {reason}\n")
    if on == 21 {
      expect_piers(run, ["stable"; 2], exit_code: 0)
    } else {
      expect_piers(run, ["stable", "resurvey needed"], exit_code: 1)
    }
  })
}

test "a loop is rejected if it misses its marker on the way, and its piers need a resurvey" {
  with_servers(() => {
    serve_ready_span()
    (rises, figures) = missed_runs[each(0..missed_runs.size)]
    add_two_runs(rises)
    reason = "misses its starting height by {figures} mm is allowed"
    run = run_on(july_20, "--track")
    expect_piers(run, ["resurvey needed 2025-12-01 7"; 2], exit_code: 1)
    expect run.stdout.ends_with("\nRejected loops:\nL8  {reason}\n")
    expect run_on(july_20, "--track --json").stdout
      .contains("\"id\":\"L8\",\"reason\":\"{reason}\"")
  })
}

test "a loop may miss its marker on the way by just the tolerance" {
  with_servers(() => {
    serve_ready_span()
    add_two_runs([500, -498.74, 598.74, -600])
    expect_piers(run_on(july_20, "--track"), ["stable 2025-12-01 8"; 2], exit_code: 0)
  })
}

// ## Piers that need a resurvey

test "a moving pier doesn't become stable when its loop is sent again, changed or garbled" {
  with_servers(() => {
    serve_monthly()
    Peers.loops.push(july_loop("L8", 10, 495))
    expect_piers(run_on(july_20), ["moving", "stable"], exit_code: 1)

    Peers.raw_uploads.push(each(json.encode(july_loop("L8", 10, 495.01)), unreadable_l8()))
    expect_piers(run_on(july_20), ["resurvey needed", "stable"], exit_code: 1)
    expect run_on(july_20, "--json").stdout.contains(`{"id":"P1","verdict":"resurvey_needed",`)
  })
}

test "an upload that can't be read holds back no pier by itself" {
  with_servers(() => {
    serve_monthly()
    Peers.raw_uploads.push(unreadable_l8())
    expect_piers(run_on(july_20), ["stable"; 2], exit_code: 0)
  })
}

test "a pier needs a resurvey after a loop that didn't close, until it's overdue" {
  with_servers(() => {
    serve_monthly()
    Peers.loops.push(with_miss(july_loop("L8", each(2, 10, 20), 500), 9))
    expect_piers(run_on(july_20), ["resurvey needed", "stable"], exit_code: 1)
    expect_piers(run_on("2026-08-01"), ["survey overdue"; 2], exit_code: 1)
  })
}

test "an accepted loop on the day of a rejected one clears it" {
  with_servers(() => {
    serve_monthly()
    Peers.loops.append([with_miss(july_loop("L8", 10, 500), 9), july_loop("L9", 10, 500)])
    expect_piers(run_on(july_20), ["stable"; 2], exit_code: 0)
  })
}

test "a rejected loop doesn't count if it's no newer than the last survey, or after the report" {
  with_servers(() => {
    serve_monthly()
    Peers.loops.push(with_miss(july_loop("L8", each(1, 21), 500), 9))
    expect_piers(run_on(july_20), ["stable"; 2], exit_code: 0)
  })
}

test "uploads with one id each count by their own date and legs" {
  with_servers(() => {
    serve_monthly()
    Peers.loops.push(monthly_loop("L8", each(6, 8), "BM1"))
    Peers.loops.insert(each(7, 8), july_loop("L8", 10, 500))
    expect_piers(run_on(july_20), ["resurvey needed", "stable"], exit_code: 1)
  })
}

test "a rejected loop doesn't hold back its own marker" {
  with_servers(() => {
    serve_monthly()
    Peers.loops.push(closed_loop("L8", in_2026(7, 10), "P1", [("P2", 100)]))
    expect_piers(run_on(july_20), ["stable", "resurvey needed"], exit_code: 1)

    // It's still rejected once P1 has a height, since P1 is a pier.
    publish("P1", day(0), 10_000)
    expect_piers(run_on(july_20), ["stable", "resurvey needed"], exit_code: 1)
  })
}
