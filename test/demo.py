#!/usr/bin/env python3
# Runs README.md's examples against demo/, and checks that they print what README.md shows.
# Then runs the program with nowhere to write the report.
import functools
import http.server
import os
import pathlib
import re
import subprocess
import threading

project = pathlib.Path(__file__).resolve().parent.parent
handler = functools.partial(http.server.SimpleHTTPRequestHandler, directory=project / "demo")
server = http.server.ThreadingHTTPServer(("127.0.0.1", int(os.environ["PORT"])), handler)
threading.Thread(target=server.serve_forever, daemon=True).start()

url = f"http://127.0.0.1:{server.server_port}"


def settlement(arguments, stdout=subprocess.PIPE):
    return subprocess.run(
        [os.environ["PROGRAM"], *arguments.split()],
        env={**os.environ, "SURVEY_URL": url, "MARKER_URL": url},
        stdout=stdout,
        stderr=subprocess.PIPE,
        text=True,
        timeout=60,
    )


readme = (project / "README.md").read_text()
examples = re.findall(r"^    tmp/main ([^\n]*)\n\n```\n(.*?)```", readme, re.MULTILINE | re.DOTALL)
assert len(examples) == readme.count("    tmp/main ") > 0, examples
for arguments, shown in examples:
    run = settlement(arguments)
    assert (run.returncode, run.stdout) == (1, shown), run

# Before the rejected loop and by these limits, every pier is stable. But a report that nobody got
# mustn't say so.
lenient = "V1 --date 2026-12-06 --min-surveys 2 --min-days 0 --steady-days 0 --max-movement 10"
run = settlement(lenient)
assert run.returncode == 0, run

reader, writer = os.pipe()
os.close(reader)
run = settlement(lenient, stdout=writer)
assert run.returncode == 3 and "the report is incomplete" in run.stderr, run
