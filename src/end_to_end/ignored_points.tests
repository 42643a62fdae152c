// Points that aren't taken for piers.
import json
import server/scenarios { Peers, run_command }
import ../fixtures { closed_loop, with_miss }
import ../main { with_servers }
import ../screening { Pier }
import ./fake_servers { Servers }
import ./runs { expect_piers, run_on }
import ./viaducts { in_2026, july_20, july_loop, serve_ready_span }

with scenarios, Peers = Servers {}

test "a mistyped pier is listed though its loop is rejected" {
  with_servers(() => {
    serve_ready_span()
    var survey = each(with_miss(july_loop("L8", 10, 495), 9), july_loop("L8", 21, 495))
    survey.legs[0].to = "p1"
    Peers.loops.push(survey)
    run = run_on(july_20, "--track")
    expect_piers(run, ["stable 2025-12-01 7"; 2], exit_code: 0)
    expect run.stdout.contains("Loops: 7 accepted, 1 rejected.")
    expect run.stdout.ends_with("\nIgnored points that aren't piers: p1\n")
    expect run_on(july_20, "--track --json").stdout.contains(`"unknown_points":["p1"]`)

    Peers.loops.push(closed_loop("L9", in_2026(7, 11), "BM1", [("p1", 495), ("X", 700)]))
    expect run_on(july_20, "--track").stdout
      .ends_with("\nIgnored points that aren't piers: X, p1\n")
  })
}

test "a pier doesn't get the readings of a point whose name is garbled differently" {
  with_servers(() => {
    // 左1 and 右1, left and right, as Python passes them on from a file in GBK.
    (left, right) = (`"\udcd7\udcf31"`, `"\udcd3\udcd21"`)
    Peers.raw_uploads = Peers.loops.map(survey => json.encode(survey).replace(`"P1"`, right))
    Peers.loops = []
    Peers.piers = [Pier { id: "P1", loads: [] }]
    Peers.first_pier_id = left
    run = run_command("V1")
    expect (run.exit_code, run.stdout) == (3, "")
    expect run.stderr.contains("piers[0].id")
  })
}
