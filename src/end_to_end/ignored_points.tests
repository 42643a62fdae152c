// Points that aren't taken for piers.
import json
import time { Date }
import server/scenarios { Peers, run_command }
import ../fixtures { closed_loop, day, with_miss }
import ../main { with_servers }
import ../screening { Pier }
import ../units { Height, Millimeters, Name }
import ./fake_servers { Servers }
import ./runs { expect_piers, part_of, run_on }
import ./viaducts { in_2026, july_20, july_loop, serve_piers, serve_ready_span }

with scenarios, Peers = Servers {}

test "a mistyped pier is listed though its loop is rejected" {
  with_servers(() => {
    serve_ready_span()
    var upload = each(with_miss(july_loop("L8", 10, 495), 9), july_loop("L8", 21, 495))
    upload.legs[0].to = "p1"
    Peers.loops.push(upload)
    run = run_on(july_20, "--track")
    expect_piers(run, ["stable 2025-12-01 7"; 2], exit_code: 0)
    expect run.stdout.contains("Loops: 7 accepted, 1 rejected.")
    expect run.stdout.ends_with("\nIgnored points that aren't piers: p1\n")
    expect run_on(july_20, "--track --json").stdout.contains(`"unknown_points":["p1"]`)

    Peers.loops.push(closed_loop("L9", in_2026(7, 11), "BM1", [("p1", 495), ("X", 700)]))
    expect run_on(july_20, "--track").stdout
      .ends_with("\nIgnored points that aren't piers: X, p1\n")
  })
}

test "a leg whose `to` is misspelled is a turning point, and isn't listed" {
  with_servers(() => {
    serve_ready_span()
    upload = json.encode(july_loop("L8", 10, 495))
    Peers.raw_uploads = [upload.replace(`"to":"P1"`, `"To":"P1"`)]
    run = run_on(july_20, "--track")
    expect_piers(run, ["stable 2025-12-01 7"; 2], exit_code: 0)
    expect run.stdout.contains("Loops: 8 accepted, 0 rejected.")
    expect not run.stdout.contains("Ignored points")

    Peers.raw_uploads = [upload]
    expect_piers(run_on(july_20, "--track"), ["moving", "stable"], exit_code: 1)
  })
}

test "a span may cross a sinking point that isn't listed, from a marker of any age" {
  with_servers(() => {
    serve_piers(2, [day(-31)], bm1_surveyed: Date { year: 2016, month: 1, day: 1 })
    for month in 1..=7 {
      p1a = Millimeters.units((550 - 5 * month) * 100)
      points: List<(Name?, Height)> = [("P1", 500), ("P1a", p1a), ("P2", 600)]
      Peers.loops.push(closed_loop("L{month}", in_2026(month, 1), "BM1", points))
    }

    run = run_on(july_20, "--track")
    expect run.exit_code == 0 and part_of(run, 3) == ["P1 to P2"]
    expect run.stdout.ends_with("\nIgnored points that aren't piers: P1a\n")
  })
}

test "a pier doesn't get the readings of a point whose name is garbled differently" {
  with_servers(() => {
    // 左1 and 右1, left and right, as Python passes them on from a file in GBK.
    (left, right) = (`"\udcd7\udcf31"`, `"\udcd3\udcd21"`)
    Peers.raw_uploads = Peers.loops.map(upload => json.encode(upload).replace(`"P1"`, right))
    Peers.loops = []
    Peers.piers = [Pier { id: "P1", loads: [] }]
    Peers.first_pier_id = left
    run = run_command("V1")
    expect (run.exit_code, run.stdout) == (3, "")
    expect run.stderr.contains("piers[0].id")
  })
}
