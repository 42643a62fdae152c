// How the report is laid out, for people and as JSON.
import time { Date }
import server/scenarios { Peers, run_command }
import ../fixtures { closed_loop, with_miss }
import ../leveling { Loop }
import ../main { with_servers }
import ../screening { Pier }
import ../units { Height, Name }
import ./fake_servers { Servers, publish }
import ./runs { part_of, run_on }
import ./viaducts {
  after_load, flat, in_2026, july_20, june_20, serve_monthly, serve_ready_span, serve_sinking,
  settling_more, settling_most, usual_loop,
}

with scenarios, Peers = Servers {}

// ## For people

test "a report with every part has them in this order" {
  with_servers(() => {
    serve_ready_span()
    Peers.loops.push(with_miss(closed_loop("L8", in_2026(7, 10), "BM1", [("p1", 495)]), 9))
    publish("BM1", Date { year: 2062, month: 7, day: 15 }, 9996)
    run = run_on(july_20, "--track --history --loaded 2025-12-15")
    parts = run.stdout.split_text("\n\n").map(part => part.lines())
    expect run.exit_code == 0
    expect parts[0] == [
      "2 of 2 piers stable on 2026-07-20. Loops: 7 accepted, 1 rejected.",
      "1 of 1 span ready for track.",
      "A load on 2025-12-15 was given by hand.",
      "Figures are in mm, and sinking is positive.",
    ]
    expect parts[1..].map(lines => lines[0]) == [
      "Pier  Verdict  Last load   Surveys  Last survey  Sunk  Range  Per 30d  Vs prev  Vs next"
        + "  To come  Done  Scatter",
      "From  To  Verdict  Apart",
      "Ready stretches:",
      "Rejected loops:",
      "Ignored points that aren't piers: p1",
      "History of P1:",
      "History of P2:",
      "Markers that were surveyed after the report's date: BM1 (2062-07-15)",
    ]
  })
}

test "the count writes a thousand piers without a comma" {
  with_servers(() => {
    serve_monthly()
    Peers.piers = List.filled_by(1000, at => Pier { id: "P{at + 1}", loads: [] })
    points: List<(Name?, Height)> = Peers.piers.map(pier => (pier.id, 500))
    Peers.loops = Peers.loops.map(upload => closed_loop(upload.id, upload.date, "BM1", points))
    expect run_on(july_20).stdout.lines()[0]
      == "1000 of 1000 piers stable on 2026-07-20. Loops: 7 accepted, 0 rejected."
  })
}

test "the count of one pier is in the singular" {
  with_servers(() => {
    Peers.piers.truncate(1)
    expect run_command("V1").stdout.starts_with("1 of 1 pier stable on ")
  })
}

test "one span is in the singular, and a stretch's names can't control the terminal" {
  with_servers(() => {
    serve_sinking([flat, flat])
    Peers.piers[1].id = "\u{1b}[2J"
    for edit upload in Peers.loops { upload.legs[1].to = "\u{1b}[2J" }
    run = run_on(june_20, "--track")
    expect run.stdout.lines()[1] == "1 of 1 span ready for track."
    expect part_of(run, 3) == ["P1 to \u{fffd}[2J"] and not run.stdout.contains("\u{1b}")
  })
}

test "--history lists each pier's observations" {
  with_servers(() => {
    Peers.loops = [usual_loop(210, 0), with_miss(usual_loop(240, 1), 0.5)]
    histories = """

      History of P1:
      Date        Loop  Marker   Height  Sunk
      2026-07-30  L210  BM1     9800.00  0.00
      2026-08-29  L240  BM1     9799.80  0.20

      History of P2:
      Date        Loop  Marker   Height  Sunk
      2026-07-30  L210  BM1     9850.00  0.00
      2026-08-29  L240  BM1     9848.70  1.30

      """
    expect run_command("V1 --history").stdout == run_command("V1").stdout + histories
  })
}

// ## As JSON

test "--json has every figure" {
  with_servers(() => {
    Peers.loops.push(with_miss(usual_loop(421, 7), 9))
    run = run_command("V1 --json")
    expect run.exit_code == 1
    expect run.stdout.starts_with(
      `{"date":"2027-03-01","piers":[{"id":"P1","verdict":"resurvey_needed",`
    )
    expect run.stdout.contains(
      `{"id":"P2","verdict":"moving","last_load":"2026-07-20","surveys_since_load":8,`
        + `"sunk_mm":7.00,"range_mm":3.00,"per_30_days_mm":1.00,`
        + `"versus_previous_mm":7.00,"versus_next_mm":null,"history":[`
    )
    expect run.stdout.ends_with(
      `{"date":"2027-02-25","loop_id":"L420","marker":"BM1","height_mm":9843.00,"sunk_mm":7.00}]}],`
        + `"accepted_loops":8,"rejected_loops":[{"id":"L421","reason":`
        + `"misses its starting height by 9.00 mm, and 2.00 mm is allowed"}],"unknown_points":[],`
        + `"later_marker_surveys":[]}`
        + "\n"
    )
  })
}

test "--track adds forecasts, spans and stretches to the JSON, and changes nothing else there" {
  with_servers(() => {
    serve_sinking([flat, settling_most, settling_more, flat])
    Peers.piers[3].loads.push(after_load(150))
    run = run_on(june_20, "--track --json")
    var rest = copy run.stdout
    added = [
      `"to_come_mm":0.00,"done_percent":99,"scatter_mm":0.00,`,
      `"to_come_mm":5.76,"done_percent":84,"scatter_mm":0.00,`,
      `"to_come_mm":4.00,"done_percent":84,"scatter_mm":0.00,`,
      `"to_come_mm":null,"done_percent":null,"scatter_mm":null,`,
      `"spans":[{"from":"P1","to":"P2","verdict":"uneven","apart_mm":-5.76},`,
      `{"from":"P2","to":"P3","verdict":"ready","apart_mm":1.76},`,
      `{"from":"P3","to":"P4","verdict":"pier_not_stable","apart_mm":null}],`,
      `"ready_stretches":[{"from":"P2","to":"P3"}],`,
    ]
    for part in added {
      expect rest.count(part) == 1
      rest = rest.replace(part, "")
    }

    expect run.exit_code == 1 and rest == run_on(june_20, "--json").stdout
  })
}

test "with one pier, the JSON has empty lists of spans and stretches" {
  with_servers(() => {
    serve_sinking([flat])
    run = run_on(june_20, "--track --json")
    expect run.exit_code == 1 and run.stdout.contains(`"spans":[],"ready_stretches":[],`)
  })
}
