// There's no report unless both servers' data was fetched in full.
import json
import server/scenarios {
  Behavior, FakeResponse, Peers, checkpoint, run_command, set_peer, set_peer_behavior,
}
import ../leveling { Loop }
import ../main { with_servers }
import ./fake_servers { Servers, answer, publish }
import ./runs { run_on }
import ./viaducts {
  in_2026, july_20, july_loop, monthly_loop, serve_monthly, serve_ready_span, usual_loop,
  usual_report,
}

with scenarios, Peers = Servers {}

const stray_correction =
  `{"revisions": [{"number": 1, "kind": "clerical", "surveyed": "2026-01-01", "height_mm": 1}]}`

// Each way that an answer can be bad, and some words of its cause.
const marker_failures: List<(FakeResponse, Text)> = [
  (FakeResponse { status: 401 }, "401"),
  (FakeResponse { status: 503 }, "503"),
  (FakeResponse { status: 302 }, "302"),
  (FakeResponse { status: 0 }, "connection"),
  (FakeResponse { delay_ms: 60_000 }, "time"),
  (answer(`{"revisions": [`), "JSON"),
  (answer(`{"revisions": [7]}`), "revisions[0]"),
  (answer(stray_correction), "a correction to a survey that isn't listed"),
]

// ## Either server

test "a server that fails gives no report" {
  with_servers(() => {
    server = each("survey", "marker")
    set_peer_behavior(
      server,
      each(
        Behavior { response: :status(404) },
        Behavior { response: :status(401) },
        Behavior { body: "<html>" },
        Behavior { body: "\{\}" },
        Behavior { delay: 1m },
      ),
    )
    run = run_command("V1")
    expect run.exit_code == 3 and run.stdout == ""
    expect run.stderr.contains("can't get the {server}s")
  })
}

test "one answer that's cut short gives no report, though all the others came" {
  with_servers(() => {
    Peers.loops.push(Loop { ..usual_loop(421, 7), marker: "BM2" })
    expect run_command("V1").exit_code == 1

    Peers.cut_short = each("3", "6", "piers", "BM1", "BM2")
    run = run_command("V1")
    expect run.exit_code == 3 and run.stdout == ""
  })
}

test "one upload that makes its page invalid JSON gives no report" {
  with_servers(() => {
    serve_ready_span()
    key = each(`"to":"P1"`, `"To":"P1"`)
    upload = json.encode(july_loop("L8", 10, 495)).replace(`"to":"P1"`, key)
    Peers.raw_uploads = [upload.replace(":495.00", ":NaN")]
    run = run_on(july_20, "--track")
    expect (run.exit_code, run.stdout) == (3, "")
  })
}

test "a busy server is tried three times" {
  with_servers(() => {
    set_peer("marker", :status(503))
    since = checkpoint()
    expect run_command("V1").exit_code == 3
    expect since.outgoing_calls("GET /revisions").size == 3
  })
}

test "whatever calls fail, the report is whole or there's none" {
  with_servers(() => {
    set_peer("survey", :flaky(20))
    set_peer("marker", :flaky(20))
    run = simulate(only: [], () => run_command("V1"))
    expect (run.exit_code, run.stdout) == (1, usual_report)
      or (run.exit_code, run.stdout) == (3, "")
  })
}

// ## The marker that failed

test "a failure at the marker server names the marker and the cause" {
  with_servers(() => {
    serve_monthly()
    Peers.loops[3] = monthly_loop("L4", 4, "BM2")
    no_kind = `{"revisions": [{"number": 1, "surveyed": "2026-01-01", "height_mm": 10000}]}`
    (bad, cause) = each(
      (FakeResponse { status: 404 }, "404"),
      (answer("<html>"), "JSON"),
      (answer(no_kind), "kind"),
    )
    Peers.marker_answers["BM2"] = bad
    run = run_on(july_20)
    expect (run.exit_code, run.stdout) == (3, "")
    expect run.stderr.contains("BM2") and run.stderr.contains(cause)
  })
}

// There are more markers than are fetched at once, and the others are slow, so some are canceled.
// Only rejected loops name them.
test "the marker that's named is one that failed" {
  with_servers(() => {
    names: List<Text> = ["水准点 1"] + List.filled_by(11, at => "M{at + 10}") + ["B".repeat(500)]
    for name in names {
      Peers.loops.push(Loop { ..usual_loop(420, 0), id: "from {name}", marker: name })
      Peers.marker_answers[name] = FakeResponse { body: `{"revisions": []}`, delay_ms: 20_000 }
    }

    failed = names[each(0, 5, 12)]
    (bad, cause) = marker_failures[each(0..marker_failures.size)]
    Peers.marker_answers[failed] = bad
    run = run_command("V1")
    message = run.stderr.lines().last() else panic("it says why")
    expect (run.exit_code, run.stdout) == (3, "")
    expect names.filter(name => message.contains(name)) == [failed] and message.contains(cause)
  })
}

// ## A list with another page

test "there's no report if the piers or a marker's revisions have another page" {
  with_servers(() => {
    serve_ready_span()
    whole = run_on(july_20, "--track")
    list = each("piers", "BM1")
    Peers.nexts[list] = "null"
    expect run_on(july_20, "--track") == whole and whole.exit_code == 0

    Peers.nexts[list] = `"2"`
    run = run_on(july_20, "--track")
    expect (run.exit_code, run.stdout) == (3, "")
    expect run.stderr.contains(list) and run.stderr.contains("another page")
  })
}

// A list's own faults may only come of its being cut short, so they mustn't hide that. BM2 is named
// only by a rejected loop.
test "any `next` but null is another page, whatever the list holds" {
  with_servers(() => {
    serve_ready_span()
    Peers.loops.push(Loop { ..july_loop("L8", 10, 500), marker: "BM2" })
    list = each("piers", "BM1", "BM2")
    Peers.nexts[list] = each(`""`, `"null"`, `"\ud83d"`, "2", "0", "false", "[]", `{"page": 2}`)
    if each(false, true) {
      match list {
        "piers" => Peers.piers = []
        else => publish(list, in_2026(7, 5), 9996, :clerical)
      }
    }

    run = run_on(july_20, "--track")
    expect (run.exit_code, run.stdout) == (3, "")
    expect run.stderr.contains(list) and run.stderr.contains("another page")
  })
}
