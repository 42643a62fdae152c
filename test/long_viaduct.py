#!/usr/bin/env python3
# Runs the built program, $PROGRAM, over a real socket on a viaduct as long as any in China: 5,000
# piers, surveyed weekly for two years. Every figure is compared with a slow model in exact
# fractions, which is written from README.md, except that its forecasts have 40 places. Heights here
# are in units of 0.01 mm.
import collections
import datetime
import fractions
import functools
import http.server
import itertools
import json
import math
import operator
import os
import random
import subprocess
import threading
import time
import urllib.parse

PIERS, WEEKS, PIERS_PER_LOOP, PAGE = 5000, 104, 20, 500
TODAY = WEEKS * 7
Fraction = fractions.Fraction
rng = random.Random(1)


def date(day):
    return str(datetime.date(2025, 1, 1) + datetime.timedelta(days=day))


# ## The viaduct

loads = [[0, rng.randrange(TODAY)] for _ in range(PIERS)]
sections = range(PIERS // PIERS_PER_LOOP)

# Each marker's true height from the day of each survey. Every tenth marker sinks. Every ninth
# moves a little after the last loops, comes back, and then sinks after the report.
surveys = [{0: 500_000 + n, 350: 500_000 + n - (300 if n % 10 == 0 else 0)} for n in range(len(sections) + 1)]
for heights in surveys[::9]:
    settled = heights[350]
    heights.update({TODAY - 3: settled + rng.randrange(-160, 160), TODAY - 1: settled, TODAY + 1: settled - 900})


def marker_height(marker, day):
    return surveys[marker][max(surveyed for surveyed in surveys[marker] if surveyed <= day)]


def pier_height(pier, day):
    return 600_000 + pier - round(sum(500 * (1 - math.exp((load - day) / 80)) for load in loads[pier] if load < day))


def revisions(marker):
    # Every height is published wrongly at first, and corrected later.
    wrong = [("survey", day, height + 1000 * marker + day) for day, height in surveys[marker].items()]
    right = [("clerical", day, height) for day, height in surveys[marker].items()]
    return [
        {"number": number, "kind": kind, "surveyed": date(day), "height_mm": height / 100}
        for number, (kind, day, height) in enumerate(wrong + right)
    ]


# A leg goes to a pier's number, to None for the loop's marker, or to a name that was mistyped.
def measure(section, day, crew):
    marker = section + rng.randrange(2)
    piers = [*range(section * PIERS_PER_LOOP, (section + 1) * PIERS_PER_LOOP)]
    if section % 4:  # Most loops read their piers again on the way back.
        piers += piers[-2::-1]
    if section % 5 == 1:  # Some pass their marker twice on the way.
        piers = [*piers[:6], None, *piers[6:14], None, *piers[14:]]
    heights = [marker_height(marker, day) if pier is None else pier_height(pier, day) for pier in [None, *piers, None]]
    rises = [after - before + round(rng.gauss(0, 8)) for before, after in zip(heights, heights[1:])]
    rises[3] += rng.choice([0] * 30 + [-400, 350, 10_000])
    if rng.randrange(10) == 0 and None in piers:  # Two runs miss in opposite directions.
        slip = rng.randrange(-400, 400)
        rises[rng.choice([2, 9])] += slip
        rises[-2] -= slip
    if rng.randrange(100) == 0:
        piers[1] = f"p{piers[1]}"
    legs = [(pier, rise, rng.randrange(20, 60)) for pier, rise in zip([*piers, None], rises)]
    return f"{crew}{section}-{day}", day, marker, legs


# Some sections are taken up late, some are given up early, and some have two loops a day.
loops = [
    measure(section, week * 7 + section % 3, crew)
    for section in sections
    for week in range(30 * (section % 17 == 0), WEEKS - 8 * (section % 19 == 0))
    for crew in ("LM" if section % 7 == 0 else "L")
]
rng.shuffle(loops)


def point_name(point, marker):
    return f"BM {marker}" if point is None else f"P{point}" if isinstance(point, int) else point


def upload(name, day, marker, legs):
    return {
        "id": name,
        "date": date(day),
        "marker": f"BM {marker}",
        "legs": [
            {"to": point_name(pier, marker), "rise_mm": rise / 100, "length_m": length}
            for pier, rise, length in legs
        ],
    }


# ## The model


def miss(legs, place=""):
    error, length = sum(leg[1] for leg in legs), sum(leg[2] for leg in legs)
    if error**2 > 400**2 * Fraction(length, 1000):
        allowed = math.isqrt(400**2 * length // 1000)
        return f"misses its starting height by {error / 100:.2f} mm{place}, and {allowed / 100:.2f} mm is allowed"


def reason_to_reject(legs):
    ends = [number for number, leg in enumerate(legs, 1) if leg[0] is None]
    runs = [miss(legs[start:end], f" at leg {end}") for start, end in zip([0, *ends], ends)]
    return next(filter(None, [miss(legs), *runs]), None)


mistyped = sorted({leg[0] for *_, legs in loops for leg in legs if isinstance(leg[0], str)})
later_surveys = [
    {"marker": f"BM {marker}", "surveyed": date(max(surveys[marker]))}
    for marker in sorted({marker for _, _, marker, _ in loops}, key=str)
    if max(surveys[marker]) > TODAY
]

histories, rejected, last_rejected = collections.defaultdict(list), {}, {}
last_read = collections.defaultdict(dict)  # by pier, and then by marker
for name, day, marker, legs in sorted(loops, key=lambda loop: (loop[1], loop[0])):
    if reason := reason_to_reject(legs):
        rejected[name] = reason
        last_rejected.update((pier, day) for pier, _, _ in legs[:-1])
        continue
    error, length = sum(leg[1] for leg in legs), sum(leg[2] for leg in legs)
    height, walked = marker_height(marker, day), 0
    for pier, rise, meters in legs[:-1]:
        height, walked = height + rise, walked + meters
        histories[pier].append((day, height - math.floor(Fraction(error * walked, length) + Fraction(1, 2))))
        last_read[pier][marker] = day

# Each day's first reading: by loop id, and then along the loop.
firsts = {
    pier: [next(readings) for _, readings in itertools.groupby(history, key=lambda reading: reading[0])]
    for pier, history in histories.items()
}


def nearest(amount):
    return math.floor(abs(amount) + Fraction(1, 2)) * (1 if amount > 0 else -1)


def height_on(history, day):
    for (start, first), (end, last) in zip(history, history[1:]):
        if start <= day <= end:
            return first + nearest(Fraction((last - first) * (day - start), end - start))


def difference(pier, neighbor):
    if not 0 <= neighbor < PIERS:
        return None
    a, b = firsts[pier], firsts[neighbor]
    start, end = max(a[0][0], b[0][0]), min(a[-1][0], b[-1][0])
    return (height_on(a, start) - height_on(a, end) - height_on(b, start) + height_on(b, end)) / 100


def rate(points):
    mean = Fraction(sum(day for day, _ in points), len(points))
    slope = sum((day - mean) * height for day, height in points) / sum((day - mean) ** 2 for day, _ in points)
    return nearest(-30 * slope) / 100


def marker_move(pier, start):
    return max(
        abs(marker_height(marker, day) - marker_height(marker, read))
        for marker, read in last_read[pier].items()
        if read >= start
        for day in range(read, TODAY + 1)
    )


@functools.cache
def expected(pier, load):
    history = histories[pier]
    since = [(day, height) for day, height in history if day > load]
    last = history[-1][0]
    start = max((day for day, _ in since if last - day >= 90), default=0)
    recent = [(day, height) for day, height in since if day >= start]
    movement = max(h for _, h in recent) - min(h for _, h in recent) if recent else None
    days = len({day for day, _ in since})
    if days < 6:
        verdict = "too_few_observations"
    elif last - since[0][0] < 180:
        verdict = "watched_too_briefly"
    elif movement > 150:
        verdict = "moving"
    elif movement + marker_move(pier, start) > 150:
        verdict = "marker_moved"
    elif TODAY - last > 30:
        verdict = "overdue"
    else:
        verdict = "resurvey_needed" if last < last_rejected.get(pier, last) <= TODAY else "stable"
    return {
        "id": f"P{pier}",
        "verdict": verdict,
        "last_load": date(load),
        "surveys_since_load": days,
        "sunk_mm": (history[0][1] - firsts[pier][-1][1]) / 100,
        "range_mm": movement / 100 if recent else None,
        "per_30_days_mm": rate(recent) if len({day for day, _ in recent}) > 1 else None,
        "versus_previous_mm": difference(pier, pier - 1),
        "versus_next_mm": difference(pier, pier + 1),
        "history": [(date(day), height / 100, (history[0][1] - height) / 100) for day, height in history],
    }


# ## The model of --track

HALF_TIMES = [5, 7, 10, 15, 20, 30, 45, 70, 100, 150, 200, 300, 450, 700, 1000]
SCALE = 10**40
SHARES = {h: [SCALE * t // (t + h) for t in range(TODAY + 1)] for h in HALF_TIMES}

# These are tight enough to give every verdict.
MAX_SCATTER, MIN_DONE, MAX_TO_COME, MAX_APART = 30, 75, 100, 25


def dot(a, b):
    return sum(map(operator.mul, a, b))


@functools.cache
def forecast(pier, load):
    ts = [day - load for day, _ in histories[pier] if day > load]
    ys = [-height for day, height in histories[pier] if day > load]
    if len(set(ts)) < 4:
        return None
    n, curves = len(ts), []
    for h in HALF_TIMES:
        xs = [SHARES[h][t] for t in ts]
        xx, xy, yy = (n * dot(a, b) - sum(a) * sum(b) for a, b in [(xs, xs), (xs, ys), (ys, ys)])
        curves.append((Fraction(yy * xx - xy * xy, n * xx), h, Fraction(SCALE * xy, xx)))
    misses, h, b = min(curves)
    scatter = (math.isqrt(math.floor(4 * misses / n)) + 1) // 2
    return nearest(b * h / (ts[-1] + h)), 100 * ts[-1] // (ts[-1] + h), scatter


def expected_forecast(pier, load):
    if not forecast(pier, load):
        return {"to_come_mm": None, "done_percent": None, "scatter_mm": None}
    to_come, done, scatter = forecast(pier, load)
    return {"to_come_mm": to_come / 100, "done_percent": done, "scatter_mm": scatter / 100}


def expected_span(pier, verdicts, last_loads):
    both = [forecast(each, last_loads[each]) for each in (pier, pier + 1)]
    apart = both[0][0] - both[1][0] if all(both) else None
    if verdicts[pier : pier + 2] != ["stable", "stable"]:
        verdict = "pier_not_stable"
    elif not all(both) or any(scatter > MAX_SCATTER for _, _, scatter in both):
        verdict = "poor_fit"
    elif any(abs(to_come) > 200 and done < MIN_DONE for to_come, done, _ in both):
        verdict = "too_early"
    elif any(abs(to_come) > MAX_TO_COME for to_come, _, _ in both):
        verdict = "too_much_to_come"
    else:
        verdict = "uneven" if abs(apart) > MAX_APART else "ready"
    apart_mm = None if apart is None else apart / 100
    return {"from": f"P{pier}", "to": f"P{pier + 1}", "verdict": verdict, "apart_mm": apart_mm}


def expected_stretches(spans):
    runs = [[*run] for ready, run in itertools.groupby(spans, key=lambda span: span["verdict"] == "ready") if ready]
    return [{"from": run[0]["from"], "to": run[-1]["to"]} for run in runs]


# ## The run


class Servers(http.server.BaseHTTPRequestHandler):
    def do_GET(self):
        url = urllib.parse.urlsplit(self.path)
        query = dict(urllib.parse.parse_qsl(url.query))
        if url.path == "/markers/revisions":
            answer = {"revisions": revisions(int(query["marker"].removeprefix("BM ")))}
        elif url.path == "/surveys/viaducts/V1/piers":
            answer = {"piers": [{"id": f"P{n}", "loads": [date(day) for day in loads[n]]} for n in range(PIERS)]}
        else:
            start = int(query.get("cursor", 0))
            following = str(start + PAGE) if start + PAGE < len(loops) else None
            answer = {"loops": [upload(*each) for each in loops[start : start + PAGE]], "next": following}
        body = json.dumps(answer).encode()
        self.send_response(200)
        self.send_header("Content-Length", str(len(body)))
        self.end_headers()
        self.wfile.write(body)

    def log_message(self, *_):
        pass


http.server.ThreadingHTTPServer.request_queue_size = 32
server = http.server.ThreadingHTTPServer(("127.0.0.1", int(os.environ["PORT"])), Servers)
threading.Thread(target=server.serve_forever, daemon=True).start()
url = f"http://127.0.0.1:{server.server_port}"


def settlement(*options):
    began = time.monotonic()
    run = subprocess.run(
        [os.environ["PROGRAM"], "V1", "--json", "--date", date(TODAY), *options],
        env={**os.environ, "SURVEY_URL": f"{url}/surveys", "MARKER_URL": f"{url}/markers"},
        capture_output=True,
        timeout=300,
    )
    seconds = time.monotonic() - began
    assert (run.returncode, run.stderr) == (1, b""), (run.returncode, run.stderr)
    report = json.loads(run.stdout)
    for pier in report["piers"]:
        pier["history"] = [(each["date"], each["height_mm"], each["sunk_mm"]) for each in pier["history"]]
    return report, seconds


last_loads = [max(days) for days in loads]
report, seconds = settlement()
assert {each["id"]: each["reason"] for each in report["rejected_loops"]} == rejected
assert all(any(f" at leg {end}," in reason for reason in rejected.values()) for end in (7, 16))
assert report["unknown_points"] == mistyped != [] and report["later_marker_surveys"] == later_surveys != []
assert report["accepted_loops"] == len(loops) - len(rejected) and len(report["piers"]) == PIERS
for number, pier in enumerate(report["piers"]):
    assert pier == expected(number, last_loads[number]), (pier, expected(number, last_loads[number]))

verdicts = collections.Counter(pier["verdict"] for pier in report["piers"])
assert len(verdicts) == 7, verdicts
print(f"{len(loops)} loops in {seconds:.1f} s, {len(rejected)} rejected: {dict(verdicts)}")

track_options = [
    "--track",
    f"--max-scatter={MAX_SCATTER / 100}",
    f"--min-done={MIN_DONE}",
    f"--max-to-come={MAX_TO_COME / 100}",
    f"--max-apart={MAX_APART / 100}",
]
tracked, seconds = settlement(*track_options)
for number, (pier, before) in enumerate(zip(tracked.pop("piers"), report["piers"], strict=True)):
    added = expected_forecast(number, last_loads[number])
    assert pier == before | added, (pier, added)

pier_verdicts = [pier["verdict"] for pier in report.pop("piers")]
spans = [expected_span(pier, pier_verdicts, last_loads) for pier in range(PIERS - 1)]
assert tracked == report | {"spans": spans, "ready_stretches": expected_stretches(spans)}

verdicts = collections.Counter(span["verdict"] for span in spans)
assert len(verdicts) == 6, verdicts
print(f"With --track, {seconds:.1f} s: {dict(verdicts)}")

# A third of the sections were surveyed on this day, and most piers have a later load, which stays.
LOADED = 30 * 7
last_loads = [max(load, LOADED) for load in last_loads]
loaded, seconds = settlement(*track_options, *(f"--loaded={date(day)}" for day in (7, LOADED, 70)))
piers = [expected(pier, load) | expected_forecast(pier, load) for pier, load in enumerate(last_loads)]
for pier, due in zip(loaded.pop("piers"), piers, strict=True):
    assert pier == due, (pier, due)

pier_verdicts = [pier["verdict"] for pier in piers]
spans = [expected_span(pier, pier_verdicts, last_loads) for pier in range(PIERS - 1)]
assert loaded == report | {"loaded": date(LOADED), "spans": spans, "ready_stretches": expected_stretches(spans)}
print(f"With --loaded too, {seconds:.1f} s: it's the last load of {last_loads.count(LOADED)} piers")
