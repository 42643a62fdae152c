# Viaduct Pier Settlement

A command that says which of a viaduct's piers have stopped sinking. It fetches surveyors' loops from one server and the heights of their reference markers from another, rejects the loops that don't close, adjusts the rest, and reports each pier's trend and its difference from its neighbors. It saves nothing.

## Running it
`stet build` writes the program to tmp/main. The folder demo/ stands in for both servers, so serve it in another terminal with `python3 -m http.server -d demo -b 127.0.0.1 8000`, and run:

    export SURVEY_URL=http://127.0.0.1:8000 MARKER_URL=http://127.0.0.1:8000
    tmp/main V1 --date 2026-12-10

```
1 of 3 piers stable on 2026-12-10. Loops: 8 accepted, 1 rejected.
Figures are in mm, and sinking is positive.

Pier  Verdict          Last load   Surveys  Last survey  Sunk  Range  Per 30d  Vs prev  Vs next
P1    stable           2026-04-20        8  2026-11-30   4.02   0.24     0.07        -    -5.16
P2    moving           2026-04-22        8  2026-11-30   9.18   2.46     0.82     5.16     2.75
P3    too few surveys  2026-10-15        2  2026-11-30   6.43   1.06     1.06    -2.75        -

Rejected loops:
L9  misses its starting height by 10.08 mm, and 2.00 mm is allowed
```

`--history` adds each pier's observations, and `--json` prints everything as JSON. Without `--date`, the report is for today in China. If a server needs a bearer token, set SURVEY_TOKEN or MARKER_TOKEN.

It exits with 0 if every pier is stable, 1 if any isn't, 2 for a wrong option or setting, and 3 if it couldn't make the report.

## Reading the report
- **Surveys** counts the days on which the pier was observed after its latest load.
- **Sunk** is measured from the pier's first observation.
- **Range** (highest reading less lowest) and **Per 30d** (the least-squares trend) cover the recent period. That ends at the last observation, and starts at the latest one that's 90 days or more before it, or else at the first since the load.
- **Vs prev** and **Vs next** say how much more the pier sank than that neighbor, over the time that both were watched. A height between two surveys is interpolated.

If a pier is read more than once in a day, the first reading stands for that day in Sunk, Vs prev and Vs next. That's the one from the loop whose id sorts first, and the earlier along that loop if it reads the pier twice.

A pier gets the first of these verdicts that applies. **The defaults are this program's own, so have your engineer confirm them.**

| Verdict | In JSON | When | Option |
|-|-|-|-|
| too few surveys | `too_few_observations` | It has fewer than 6 surveys since its latest load | `--min-surveys` |
| watched too briefly | `watched_too_briefly` | They span less than 180 days, or than the recent period's 90 | `--min-days`, `--steady-days` |
| moving | `moving` | Its range is over 1.5 mm | `--max-movement` |
| marker moved | `marker_moved` | The marker of its last loop has since been found to have moved, by enough to take the range over that limit | |
| survey overdue | `overdue` | Its last survey is more than 30 days old | `--max-age` |
| stable | `stable` | Otherwise | |

A loop may miss its starting height by 4 mm times the square root of its length in km (`--tolerance`). That error is taken out of its legs in proportion to their lengths.

## What the servers send
Each answer is JSON, of up to 16 MiB, and demo/ has samples. Heights are in mm, with at most two places, and within 10 km of zero.

| Server | GET | Answer |
|-|-|-|
| survey | `/viaducts/ID/piers` | `piers`, in order along the line. Each has an `id`, and `loads`, the dates on which loads were added |
| survey | `/viaducts/ID/loops` | `loops`, and `next` if there's another page, which is fetched with `?cursor=NEXT` |
| marker | `/revisions?marker=NAME` | `revisions`, which is empty for an unknown marker |

A loop has an `id`, a `date`, a `marker` and `legs`. Each leg has a `rise_mm`, a `length_m` in whole meters up to 10,000, and the point that it goes `to`, which a turning point leaves out. The last leg goes to the marker.

A revision has a `number`, a `kind`, the date that the marker was `surveyed`, and a `height_mm`. The kind `survey` is a new measurement, which holds from that date on. The kind `clerical` replaces the figure for the survey of that date. Of the revisions for one date, the highest number wins.

## What's proved
- A loop is adjusted exactly when it has two legs or more, ends at its marker and closes within the tolerance. Its adjusted differences then add up to exactly zero, in units of 0.01 mm, and each leg takes its share of the error to within a unit.
- A marker's height on a date is the newest figure for its last survey by then. Whatever corrections are published, it changes only on the day of a survey.
- Between two observations from one marker, with no survey of that marker in between, a pier's history moves by just the difference of its adjusted readings. So no clerical correction appears there as movement.
- A pier is called stable only if its history has enough different days after every one of its loads, over a long enough time, the last of them is recent, and its recent readings are within the limit of each other.
- A pier's difference from a neighbor depends only on the first reading of each day in their histories. A history lists a day's readings in the order of their loops' ids.
- In the report's figures, two neighbors have the same difference with opposite signs, or neither has one.
- The report isn't written unless fetching from both servers has succeeded.

## What's only tested
- That fetching reads every page, and that each pier's history gets the right readings from the accepted loops, and no others.
- That a pier which meets the criteria is called stable, and which other verdict it gets if not.
- That of one loop's two readings of a pier, the earlier along the loop comes first.
- That after a clerical correction, the whole report is what the right figure would have given.
- Trends, the amount of a difference from a neighbor, the printed report and the exit codes.

The tests run the command against fake servers that fail at random. test/long_viaduct.py compares the built program's figures with a separate model's, for 5,000 piers surveyed weekly for two years, most of them twice or more in a day. That run takes a few seconds and about 500 MB. Overflow is checked at run time.
