#!/usr/bin/env python3
# Runs README.md's example against demo/, and checks that it prints what README.md shows.
# Then runs it with nowhere to write the report.
import functools
import http.server
import os
import pathlib
import subprocess
import threading

project = pathlib.Path(__file__).resolve().parent.parent
handler = functools.partial(http.server.SimpleHTTPRequestHandler, directory=project / "demo")
server = http.server.ThreadingHTTPServer(("127.0.0.1", int(os.environ["PORT"])), handler)
threading.Thread(target=server.serve_forever, daemon=True).start()

url = f"http://127.0.0.1:{server.server_port}"


def settlement(date, *options, stdout=subprocess.PIPE):
    return subprocess.run(
        [os.environ["PROGRAM"], "V1", "--date", date, *options],
        env={**os.environ, "SURVEY_URL": url, "MARKER_URL": url},
        stdout=stdout,
        stderr=subprocess.PIPE,
        text=True,
        timeout=60,
    )


run = settlement("2026-12-10")
shown = (project / "README.md").read_text().split("```\n")[1]
assert (run.returncode, run.stdout) == (1, shown), run

# Before the rejected loop and by these limits, every pier is stable. But a report that nobody got
# mustn't say so.
lenient = "--min-surveys 2 --min-days 0 --steady-days 0 --max-movement 10".split()
run = settlement("2026-12-06", *lenient)
assert run.returncode == 0, run

reader, writer = os.pipe()
os.close(reader)
run = settlement("2026-12-06", *lenient, stdout=writer)
assert run.returncode == 3 and "the report is incomplete" in run.stderr, run
