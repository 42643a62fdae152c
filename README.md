# Viaduct Pier Settlement

A command that says which of a viaduct's piers have stopped sinking. It fetches surveyors' loops from one server and the heights of their reference markers from another, rejects the loops that don't close, adjusts the rest, and reports each pier's trend and its difference from its neighbors. With `--track`, it also forecasts the sinking that's still to come, and says which spans are ready for track. It saves nothing.

## Running it
`stet build` writes the program to tmp/main. The folder demo/ stands in for both servers, so serve it in another terminal with `python3 -m http.server -d demo -b 127.0.0.1 8000`, and run:

    export SURVEY_URL=http://127.0.0.1:8000 MARKER_URL=http://127.0.0.1:8000
    tmp/main V1 --date 2026-12-10

```
0 of 3 piers stable on 2026-12-10. Loops: 8 accepted, 1 rejected.
Figures are in mm, and sinking is positive.

Pier  Verdict          Last load   Surveys  Last survey  Sunk  Range  Per 30d  Vs prev  Vs next
P1    resurvey needed  2026-04-20        8  2026-11-30   4.02   0.24     0.07        -    -5.16
P2    moving           2026-04-22        8  2026-11-30   9.18   2.46     0.82     5.16     2.75
P3    too few surveys  2026-10-15        2  2026-11-30   6.43   1.06     1.06    -2.75        -

Rejected loops:
L9  misses its starting height by 10.08 mm, and 2.00 mm is allowed
```

`--history` adds each pier's observations, and `--json` prints everything as JSON. Without `--date`, the report is for today in China. If a server needs a bearer token, set SURVEY_TOKEN or MARKER_TOKEN.

It exits with 0 if every pier is stable, 1 if any isn't, 2 for a wrong option or setting, and 3 if it couldn't make the report. With `--track`, a report exits with 0 if there's at least one span and all are ready, and otherwise 1.

## Reading the report
- **Surveys** counts the days on which the pier was observed after its latest load.
- **Sunk** is measured from the pier's first observation.
- **Range** (highest reading less lowest) and **Per 30d** (the least-squares trend) cover the recent period. That ends at the last observation, and starts at the latest one that's 90 days or more before it, or else at the first since the load.
- **Vs prev** and **Vs next** say how much more the pier sank than that neighbor, over the time that both were watched. A height between two surveys is interpolated.

If a pier is read more than once in a day, the first reading stands for that day in Sunk, Vs prev and Vs next. That's the one from the loop whose id sorts first, and the earlier along that loop if it reads the pier twice.

A pier gets the first of these verdicts that applies. **The defaults are this program's own, so have your engineer confirm them.**

| Verdict | In JSON | When | Option |
|-|-|-|-|
| too few surveys | `too_few_observations` | It has fewer than 6 surveys since its latest load | `--min-surveys` |
| watched too briefly | `watched_too_briefly` | They span less than 180 days, or than the recent period's 90 | `--min-days`, `--steady-days` |
| moving | `moving` | Its range is over 1.5 mm | `--max-movement` |
| marker moved | `marker_moved` | Its range is over that limit once you add the greatest move of any marker that it was read from in the recent period | |
| survey overdue | `overdue` | Its last survey is more than 30 days old | `--max-age` |
| resurvey needed | `resurvey_needed` | A rejected loop has a leg to it, and is dated after its last survey and no later than the report | |
| stable | `stable` | Otherwise | |

A marker's move starts from its height on the last day that the pier was read from it. It's the furthest that its corrected height has been from that, up or down, through the report's date.

For "resurvey needed", it doesn't matter why the loop was rejected, and an accepted loop on the same day clears it. Different uploads with one id each count, by their own date and legs. A loop never holds back its own marker.

**Before you act on "stable", look for ignored points, and for uploads that can't be read or are dated after the report.** Such an upload holds back no pier by itself, whatever it measured. A verdict also trusts the markers' published heights, even if the loops show a marker sinking.

A loop may miss its starting height by 4 mm times the square root of its length in km (`--tolerance`). That error is taken out of its legs in proportion to their lengths. A loop is rejected if its marker is one of the viaduct's piers, since a pier is what's being tested.

If a loop passes its marker on the way, each run of legs from the marker back to it must close too, within the tolerance for its own length. If the whole loop closes, the first run that misses rejects it, with a reason such as "misses its starting height by 10.00 mm at leg 2, and 1.26 mm is allowed". Those are that run's figures and its last leg, counted from 1 along the whole loop. An accepted loop is still adjusted as a whole.

A named point that's neither a pier nor a readable loop's marker is ignored, and may be a mistyped pier. So the report lists those of every readable upload, accepted or not, once each and in order of name. In JSON, they're `unknown_points`.

A marker's survey that's dated after the report changes no figure or verdict. Its year may be mistyped, though, so the report then ends with a line such as "Markers that were surveyed after the report's date: BM1 (2062-07-15), BM2 (2026-07-21)". That has each readable loop's marker with such a survey, once, with its latest date, in order of name. The JSON always has the list, as `later_marker_surveys`, each with `marker` and `surveyed`.

## A load that the server doesn't list
`--loaded DATE` adds a load on that date to every pier, such as for the day that the girder carrier passed. DATE is written as for `--date`, and may be after the report's. It becomes each pier's Last load, so Surveys, Range, Per 30d, the verdict and any forecast go by the readings after that day. **A pier with a later load on the server keeps that as its last.** Sunk, Vs prev, Vs next, Last survey, the histories and the loops' counts stay the same.

Give `--loaded` once for each load, in any order. The report is just what it would be with the latest date alone, but a wrong date among them exits with 2.

The report then has a line such as "A load on 2025-01-25 was given by hand.", and the JSON has the date as `loaded`.

## Which spans are ready for track
"Stable" only looks back, so `--track` fits a curve to each pier's readings. The piers' verdicts and other figures stay the same. **A forecast assumes no further load.**

A pier with four or more surveys since its latest load has a forecast, whatever its verdict. It uses every reading that's dated after that load, including several on one day, with t as the days since the load. With no loads, it uses all of the readings, and counts from the first.

The curve is sunk = A + B × t / (t + H). For each H among 5, 7, 10, 15, 20, 30, 45, 70, 100, 150, 200, 300, 450, 700 and 1000, A and B are found by least squares. The curve with the smallest sum of squared misses is kept, and on a tie, the one with the smallest H. With T as the t of the pier's last survey, the piers' table gains:
- **To come**, which is B × H / (T + H). It's negative for a rising pier.
- **Done**, which is 100 × T / (T + H), rounded down to a whole percent.
- **Scatter**, which is the square root of the mean squared miss.

To come and Scatter are rounded to 0.01 mm, with halves away from zero.

A span joins two neighboring piers. Its **Apart** is the first's To come less the second's, if both have one. It gets the first of these verdicts that applies. The limits go by the rounded figures, ignoring their sign.

| Verdict | When | Option |
|-|-|-|
| pier not stable | Either pier isn't stable | |
| poor fit | Either has no forecast, or Scatter over 1.00 mm | `--max-scatter` |
| too early | Either has both over 2.00 mm to come and Done under 75 | `--min-done` |
| too much to come | Either has over 15.00 mm to come | `--max-to-come` |
| uneven | Apart is over 5.00 mm | `--max-apart` |
| ready | Otherwise | |

`--min-done` takes a whole number from 0 to 100, and the others take mm. All four need `--track`.

The report's second line counts the ready spans. After the piers comes a table of spans, and then "Ready stretches:", if there are any. That lists each unbroken run of ready spans by its first and last piers, as in "P1 to P3". A missing figure is "-".

In JSON, each pier gains `to_come_mm`, `done_percent` and `scatter_mm`. The report gains `spans`, each with `from`, `to`, `verdict` and `apart_mm`, and `ready_stretches`, each with `from` and `to`. A span's verdict has underscores for spaces, and a missing figure is null.

## What the servers send
Each answer is JSON, of up to 16 MiB, and demo/ has samples. Heights are in mm, with at most two places, and within 10 km of zero.

| Server | GET | Answer |
|-|-|-|
| survey | `/viaducts/ID/piers` | `piers`, in order along the line. Each has an `id`, and `loads`, the dates on which loads were added |
| survey | `/viaducts/ID/loops` | `loops`, and `next` if there's another page, which is fetched with `?cursor=NEXT` |
| marker | `/revisions?marker=NAME` | `revisions`, which is empty for an unknown marker |

Only the loops are fetched by pages. If the answer for the piers, or for a marker's revisions, has a `next` that isn't null, there's no report, and the exit code is 3.

A loop has an `id`, a `date`, a `marker` and `legs`. Each leg has a `rise_mm`, a `length_m` in whole meters up to 10,000, and the point that it goes `to`, which a turning point leaves out. The last leg goes to the marker.

A revision has a `number`, a `kind`, the date that the marker was `surveyed`, and a `height_mm`. The kind `survey` is a new measurement, which holds from that date on. The kind `clerical` replaces the figure for the survey of that date. Of the revisions for one date, the highest number wins.

## Limits
- A later load on the server stays a pier's last, whatever `--loaded` gives.
- A marker's last survey may be any age, so a pier that has sunk along with its marker since then can pass.
- Unknown keys are ignored, so a leg whose `to` is misspelled is a turning point.
- Only the server's list says what's a pier, so a span may cross an ignored point.
- An upload that's unreadable or dated after the report holds back no pier by itself. It does still get a different loop with its id rejected.
- A page that isn't valid JSON stops the report, even if just one upload on it is at fault.

## What's proved
The proofs start once the options and the servers' JSON have been read, and end before the report is laid out as a table or as JSON. They hold for any limits, and for every run that doesn't panic. That the limits' defaults are the ones given above is only tested.

**Loops**
- A loop is accepted exactly when all of these hold. Every other upload is listed as rejected, and no accepted one is.
  - It has two legs or more, ends at its marker, and closes within the tolerance.
  - Each run of legs from its marker to its next visit there closes within the tolerance for that run's length.
  - It isn't dated after the report.
  - Its marker isn't a pier, and had a height by the loop's date.
  - No different upload has its id.
- An accepted loop's adjusted differences add up to exactly zero, in units of 0.01 mm. Each point is moved by its share of the error, by distance, to the nearest unit.
- A pier's history holds each of its adjusted readings from the accepted loops once, added to the marker's height on that day, and nothing else. They're in order of date, then loop id, and then along the loop.
- The ignored points are just those that a readable upload goes to, accepted or not, and that are neither piers nor among the markers that were fetched. Each is listed once, in order of name.
- Renaming loops changes no verdict, forecast, span or stretch, so long as it doesn't change which uploads share an id.

**Markers**
- A marker's height on a date is the newest figure for its last survey by then. Whatever corrections are published, it changes only on the day of a survey.
- After a clerical correction that's the newest figure for its survey, the whole report is what it would have been had that figure been right from the start, whichever markers and surveys the piers were measured from.
- Between two observations from one marker, with no survey of that marker in between, a pier's history moves by just the difference of its adjusted readings.
- The report lists just the readable loops' markers that have a survey after its date, each once with its latest date, in order of name. That such a survey changes no figure or verdict is only tested.

**Verdicts**
- Each pier gets just the verdict that the table of piers' verdicts gives, so one that meets every criterion is called stable.
- A stable pier was visited by loops that closed on enough different days, all after its latest load and none after the report. The last of those days is within `--max-age` of the report.
- No pier is stable if a readable loop went to it after its last observation and by the report's date, even if that loop was rejected. A loop's own marker doesn't count as a point that it went to.
- A stable pier's recent readings are within the limit of each other. They still are once you add the move of any one marker that they came from.

**Figures**
- Sunk comes from the first reading of the pier's last day.
- Two neighbors have a difference exactly when the time that both were watched covers two days or more. They show the same one, with opposite signs, and it depends only on the first reading of each day in their histories.
- If both were read on the first and last days of that time, the difference is just what those readings say.

**Forecasts and spans**
- A pier has a forecast exactly when it was read on four or more days after its latest load.
- A forecast depends only on that load, and the dates and heights of the readings since, in whatever order. Earlier readings don't change it. That the fit's figures are right is only tested.
- Each two neighbors have one span, with just the Apart and the verdict that their forecasts and the table of spans' verdicts give.
- No span is called ready, or lies in a ready stretch, unless both its piers are stable and their forecasts meet every limit.
- The ready stretches are just the unbroken runs of ready spans, each once and in order.

**A load that's given by hand**
- Each pier's last load is the latest of the given dates and its own loads.
- No reading that's dated on or before any of those counts as a survey since the load, or goes into a range, a trend or a forecast.
- Giving a date changes no Sunk, Vs prev, Vs next or history, and no loop is accepted or rejected because of it.

**The command**
- The report isn't written unless every call to both servers succeeded in the end, the last page of loops was reached, and the viaduct has piers, each listed once.
- The piers come from an answer whose `next` is missing or null, and so do the revisions that are fetched for a marker.
- It's made from what was fetched and the latest load that `--loaded` gives. It goes by `--date`, if that's given, and by the options' limits for loops and piers.
- Once the report is written, the exit code is 0 if every pier in it is stable, and otherwise 1. With `--track`, it's 0 if there's a span and all are ready, and otherwise 1. If the options are valid and it isn't written in full, the code is 2 or 3.

## What's only tested
- That the right addresses are asked for, that the JSON is read correctly, that no page or upload is skipped on the way to the last page, that just the loops' markers are fetched, and that each gets its own revisions.
- That working servers do give a report, and that today's date is China's.
- The reason that's given for a rejection, and the counts of loops and of ready spans.
- The figures Range and Per 30d, and the amount of a difference that needs an interpolated height.
- The figures To come, Done and Scatter, which are worked out in floating point.
- That the command line is read correctly, including the dates for `--loaded`, and that the spans' four limits come from their options.
- That a failure at the marker server names the marker and the cause, and the message for a list that has another page.
- The table and the JSON that are printed, which of 2 and 3 a failure exits with, and the exit code for a wrong option.

The tests run the command against fake servers that fail at random. test/long_viaduct.py compares the built program's figures with a separate model's, for 5,000 piers surveyed weekly for two years, most of them twice or more in a day. With or without `--track` and `--loaded`, a run takes a few seconds and about 500 MB.

## What's checked at run time
Overflow, indexes, and that every loop's marker was fetched. If one of those checks fails, the command panics with exit code 101 and prints no report.
