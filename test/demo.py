#!/usr/bin/env python3
# Runs README.md's example against demo/, and checks that it prints what README.md shows.
import functools
import http.server
import os
import pathlib
import subprocess
import threading

project = pathlib.Path(__file__).resolve().parent.parent
handler = functools.partial(http.server.SimpleHTTPRequestHandler, directory=project / "demo")
server = http.server.ThreadingHTTPServer(("127.0.0.1", int(os.environ["PORT"])), handler)
threading.Thread(target=server.serve_forever, daemon=True).start()

url = f"http://127.0.0.1:{server.server_port}"
run = subprocess.run(
    [os.environ["PROGRAM"], "V1", "--date", "2026-12-10"],
    env={**os.environ, "SURVEY_URL": url, "MARKER_URL": url},
    capture_output=True,
    text=True,
    timeout=60,
)
shown = (project / "README.md").read_text().split("```\n")[1]
assert (run.returncode, run.stdout) == (1, shown), run
