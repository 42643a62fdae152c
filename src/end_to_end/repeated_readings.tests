// A pier that's read twice in a day.
import json
import time { Date }
import server/scenarios { Peers }
import ../fixtures { closed_loop }
import ../leveling { Loop }
import ../main { with_servers }
import ../units { Height, Millimeters, Name }
import ./fake_servers { Servers }
import ./runs { columns, expect_piers, part_of, run_on }
import ./viaducts { in_2026, july_20, july_loop, serve_piers, serve_ready_span }

with scenarios, Peers = Servers {}

const march_31 = "2026-03-31"

fn march_loop(id: Name, on: Int, points: [(Name?, Height)]) -> Loop {
  closed_loop(id, in_2026(3, on), "BM1", points)
}

// B and C both read P1 on the 11th, and P2's last survey falls between that day and P1's next.
const march_loops: List<Loop> = [
  march_loop("A", 1, [("P1", 500)]),
  march_loop("B", 11, [("P1", 499)]),
  march_loop("C", 11, [("P1", 498)]),
  march_loop("D", 31, [("P1", 497)]),
  march_loop("E", 1, [("P2", 600)]),
  march_loop("F", 21, [("P2", 600)]),
]

// Serves `march_loops`, less those that are named in `without`, and then the `added` ones.
fn serve_march(without: [Str] = [], added: [Loop] = []) {
  serve_piers(2, [])
  Peers.loops = march_loops.filter(upload => not without.has(upload.id)) + added
}

// Checks P1's difference from P2, and P2's from P1, in the table and in JSON.
fn expect_difference(amount: Millimeters) {
  expect columns(run_on(march_31), ["Vs prev", "Vs next"]) == ["- {amount}", "{-amount} -"]

  in_json = run_on(march_31, "--json").stdout
  expect in_json.contains(`"versus_previous_mm":null,"versus_next_mm":` + "{amount},")
  expect in_json.contains(`"versus_previous_mm":` + "{-amount}," + `"versus_next_mm":null`)
}

test "a height between two surveys is interpolated from the earlier day's first reading" {
  with_servers(() => {
    serve_march()
    expect_difference(2)
  })
}

test "a day's later reading is still listed, and counts in the range and the trend" {
  with_servers(() => {
    serve_march()
    report = run_on(march_31, "--history").stdout
    expect report.contains(
      "P1    too few surveys  -                3  2026-03-31   3.00   3.00     2.84"
    )
    expect report.contains("""
      History of P1:
      Date        Loop  Marker    Height  Sunk
      2026-03-01  A     BM1     10500.00  0.00
      2026-03-11  B     BM1     10499.00  1.00
      2026-03-11  C     BM1     10498.00  2.00
      2026-03-31  D     BM1     10497.00  3.00

      """)
  })
}

test "of two readings in one loop, the earlier along it is first" {
  with_servers(() => {
    serve_march(["B", "C"], [march_loop("B", 11, [("P1", 499), (none, 520), ("P1", 498)])])
    expect_difference(2)
  })
}

test "the first reading also stands for its day where the shared time starts" {
  with_servers(() => {
    serve_march(
      ["E", "F"],
      [march_loop("E", 21, [("P2", 600)]), march_loop("F", 31, [("P2", 600)])],
    )
    expect_difference(1)
  })
}

test "of two loops on one day, the id that sorts first is first, however they're listed" {
  with_servers(() => {
    serve_march(
      ["B", "C"],
      [march_loop("C", 11, [("P1", 499)]), march_loop("B", 11, [("P1", 498)])],
    )
    expect_difference(2.5)
  })
}

test "ids sort as text, so L10 is first and L9 only counts in the range and the forecast" {
  with_servers(() => {
    serve_ready_span()
    Peers.loops.append([july_loop("L9", 10, 499), july_loop("L10", 10, 499.5)])
    run = run_on(july_20, "--track --history")
    expect_piers(run, ["stable 2025-12-01 8", "stable 2025-12-01 7"], exit_code: 1)
    expect columns(run, ["Sunk", "Range"])[0] == "0.50 1.00"
    expect part_of(run, 2)[0].starts_with("P1 P2 too early ")
    expect part_of(run, 3).last_items(2)
      == ["2026-07-10 L10 BM1 10499.50 0.50", "2026-07-10 L9 BM1 10499.00 1.00"]
  })
}

test "a later reading on the last day counts in the range, but not in Sunk or the difference" {
  with_servers(() => {
    serve_march(["C"], [march_loop("G", 31, [("P1", 495)])])
    expect_difference(2)
    expect run_on(march_31, "--json").stdout.contains(`"sunk_mm":3.00,"range_mm":5.00,`)
  })
}

test "the shared time may end on a day with two readings" {
  with_servers(() => {
    serve_march(["F"], [march_loop("F", 11, [("P2", 600)])])
    expect_difference(1)
  })
}
