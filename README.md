# Viaduct Pier Settlement

Track can't be laid on a high-speed viaduct until its piers have nearly stopped sinking. This command says which piers have stopped, and which spans between them are ready for track. It fetches the surveyors' measurements from one server, and the heights of their reference points from another. It prints a report, and saves nothing.

## How piers are measured
A **marker** is a reference point on the ground beside the viaduct. The marker server publishes its height each time that it's surveyed, and also any **clerical correction** to a figure that was written down wrongly.

Surveyors start at a marker, and measure how much higher the next point is. Each such step is a **leg**. A leg goes to a pier, to a marker or to a **turning point**, which is an unnamed stop on the way. The legs that lead from a marker back to it make a **loop**, which the surveyors upload to the survey server.

A loop ends where it began, so its rises should add up to zero. It **closes** if they miss that by no more than a small tolerance. The command rejects a loop that doesn't close, and **adjusts** one that does by spreading the error along it.

An adjusted loop gives a **reading** of each pier that it went to, which is the pier's height above the marker. Adding the marker's height on that day gives an **observation**, and a pier's observations are its **history**. A day on which a pier was read counts as one **survey** of it, however many readings it has.

A **load** is weight that's added to a pier, such as a girder. It starts the pier sinking again, so a pier is judged by the readings that are dated after its **last load**.

## Running it
The folder demo/ stands in for both servers. Serve it from the top of the project, in a terminal of its own:

    python3 -m http.server -d demo -b 127.0.0.1 8000

Then build the program, and ask which of viaduct V2's spans are ready for track:

    stet build
    export SURVEY_URL=http://127.0.0.1:8000 MARKER_URL=http://127.0.0.1:8000
    tmp/main V2 --date 2026-12-10 --track

```
4 of 4 piers stable on 2026-12-10. Loops: 7 accepted, 0 rejected.
2 of 3 spans ready for track.
Figures are in mm, and sinking is positive.

Pier  Verdict  Last load   Surveys  Last survey  Sunk  Range  Per 30d  Vs prev  Vs next  To come  Done  Scatter
P1    stable   2026-03-02        7  2026-11-30   3.06   0.26     0.08        -    -2.10     0.40    93     0.07
P2    stable   2026-03-02        7  2026-11-30   5.16   0.44     0.12     2.10    -1.65     0.88    90     0.04
P3    stable   2026-03-02        7  2026-11-30   6.81   0.72     0.21     1.65     4.68     1.56    85     0.07
P4    stable   2026-03-02        7  2026-11-30   2.13   0.85     0.24    -4.68        -     8.80    21     0.09

From  To  Verdict    Apart
P1    P2  ready      -0.48
P2    P3  ready      -0.68
P3    P4  too early  -7.24

Ready stretches:
P1 to P3
```

Track can be laid from P1 to P3. P4 has moved little lately, so it's stable, but it isn't slowing down, and the forecast has most of its sinking still to come.

Without `--track`, the report only says which piers are stable. Viaduct V1 has none, and one of its loops was rejected:

    tmp/main V1 --date 2026-12-10

```
0 of 3 piers stable on 2026-12-10. Loops: 8 accepted, 1 rejected.
Figures are in mm, and sinking is positive.

Pier  Verdict          Last load   Surveys  Last survey  Sunk  Range  Per 30d  Vs prev  Vs next
P1    resurvey needed  2026-04-20        8  2026-11-30   4.02   0.24     0.07        -    -5.16
P2    moving           2026-04-22        8  2026-11-30   9.18   2.46     0.82     5.16     2.75
P3    too few surveys  2026-10-15        2  2026-11-30   6.43   1.06     1.06    -2.75        -

Rejected loops:
L9  misses its starting height by 10.08 mm, and 2.00 mm is allowed
```

Without `--date`, the report is for today in China. `--history` adds each pier's history, `--json` prints everything as JSON, and `--help` lists the options. If a server needs a bearer token, set SURVEY_TOKEN or MARKER_TOKEN.

The command exits with 0 if every pier is stable, and with 1 if any isn't. With `--track`, it exits with 0 if there's at least one span and all are ready, and otherwise with 1. It exits with 2 for a wrong option or setting, and with 3 if it couldn't make the report.

**Before you act on "stable" or "ready", read the report's last lines, and [what it can't see](#what-the-report-cant-see).** The default limits are this program's own, so have your engineer confirm them.

## Reading the report
- **Surveys** counts the pier's surveys since its last load.
- **Sunk** is measured from the pier's first observation.
- **Range** is the highest observation less the lowest, and **Per 30d** is the least-squares trend. Both cover the **recent period**. That ends at the last survey, and starts at the latest one that's 90 days or more before it, or else at the first since the load.
- **Vs prev** and **Vs next** say how much more the pier sank than that neighbor, over the time that both were watched. A height between two surveys is interpolated. Neither figure affects a verdict.

If a pier is read more than once in a day, the first reading stands for that day in Sunk, Vs prev and Vs next. That's the one from the loop whose id sorts first, and the earlier along that loop if it reads the pier twice.

A pier gets the first of these verdicts that applies.

| Verdict | In JSON | When | Option |
|-|-|-|-|
| too few surveys | `too_few_observations` | It has fewer than 6 surveys since its last load | `--min-surveys` |
| watched too briefly | `watched_too_briefly` | They span less than 180 days, or than the recent period's 90 | `--min-days`, `--steady-days` |
| moving | `moving` | Its range is over 1.5 mm | `--max-movement` |
| marker moved | `marker_moved` | Its range is over that limit once you add the greatest move of any marker that it was read from in the recent period | |
| survey overdue | `overdue` | Its last survey is more than 30 days old | `--max-age` |
| resurvey needed | `resurvey_needed` | A rejected loop has a leg to it, and is dated after its last survey and no later than the report | |
| stable | `stable` | Otherwise | |

A marker's move starts from its height on the last day that the pier was read from it. It's the furthest that its corrected height has been from that, up or down, through the report's date.

For "resurvey needed", it doesn't matter why the loop was rejected, and an accepted loop on the same day clears it. Different uploads with one id each count, by their own date and legs. A loop never holds back its own marker.

The report also lists three things that it didn't use, if there are any.
- It lists the **rejected loops**, each with its reason.
- It lists the **ignored points**, which are the named points that are neither piers nor a readable loop's marker. One may be a mistyped pier. They come from every readable upload, accepted or not, once each and in order of name. In JSON, they're `unknown_points`.
- It lists the **markers that were surveyed after the report's date**, as in "BM1 (2062-07-15), BM2 (2026-07-21)". Such a survey changes no figure or verdict, but its year may be mistyped. Each readable loop's marker that has one is listed once, with its latest date, in order of name. The JSON always has this list, as `later_marker_surveys`, each with `marker` and `surveyed`.

## Which loops are accepted
A loop is rejected for the first of these reasons that applies, and then gives no readings.
1. It can't be read.
2. A different upload has its id, even one that can't be read.
3. It's dated after the report.
4. It has fewer than two legs, or doesn't end at its marker.
5. It misses its starting height by more than the tolerance. That's 4 mm (`--tolerance`) times the square root of its length in km.
6. It passes its marker on the way, and one of its runs doesn't close. A **run** is the legs from one visit to the marker to the next, and has the tolerance for its own length. The reason names the first run that misses, as in "misses its starting height by 10.00 mm at leg 2, and 1.26 mm is allowed". That's the run's last leg, counted from 1 along the whole loop.
7. Its marker had no published height by the loop's date.
8. Its marker is one of the viaduct's piers, which are what's being tested.

Any other loop is accepted, and is adjusted as a whole. Its error is taken out of its legs in proportion to their lengths.

## Which spans are ready for track
"Stable" only looks back, so `--track` fits a curve to each pier's readings. The piers' verdicts and other figures stay the same. **A forecast assumes no further load.**

A pier with four or more surveys since its last load has a forecast, whatever its verdict. It uses every reading that's dated after that load, including several on one day, with t as the days since the load. With no loads, it uses all of the readings, and counts from the first.

The curve is sunk = A + B × t / (t + H). For each H among 5, 7, 10, 15, 20, 30, 45, 70, 100, 150, 200, 300, 450, 700 and 1000, A and B are found by least squares. The curve with the smallest sum of squared misses is kept, and on a tie, the one with the smallest H. With T as the t of the pier's last survey, the piers' table gains:
- **To come**, which is B × H / (T + H). It's negative for a rising pier.
- **Done**, which is 100 × T / (T + H), rounded down to a whole percent.
- **Scatter**, which is the square root of the mean squared miss.

To come and Scatter are rounded to 0.01 mm, with halves away from zero.

A span joins two neighboring piers. Its **Apart** is the first's To come less the second's, if both have one. It gets the first of these verdicts that applies. The limits go by the rounded figures, ignoring their sign.

| Verdict | When | Option |
|-|-|-|
| pier not stable | Either pier isn't stable | |
| poor fit | Either has no forecast, or Scatter over 1.00 mm | `--max-scatter` |
| too early | Either has both over 2.00 mm to come and Done under 75 | `--min-done` |
| too much to come | Either has over 15.00 mm to come | `--max-to-come` |
| uneven | Apart is over 5.00 mm | `--max-apart` |
| ready | Otherwise | |

`--min-done` takes a whole number from 0 to 100, and the others take mm. All four need `--track`.

The report's second line counts the ready spans. After the piers comes a table of spans, and then "Ready stretches:", if there are any. That lists each unbroken run of ready spans by its first and last piers, as in "P1 to P3". A missing figure is "-".

In JSON, each pier gains `to_come_mm`, `done_percent` and `scatter_mm`. The report gains `spans`, each with `from`, `to`, `verdict` and `apart_mm`, and `ready_stretches`, each with `from` and `to`. A span's verdict has underscores for spaces, and a missing figure is null.

## A load that the server doesn't list
`--loaded DATE` adds a load on that date to every pier, such as for the day that the girder carrier passed. DATE is written as for `--date`, and may be after the report's. It becomes each pier's last load, **unless the server lists a later one for that pier.** Surveys, Range, Per 30d, the verdict and any forecast then go by the readings after that day. Sunk, Vs prev, Vs next, Last survey, the histories and the loops' counts stay the same.

Give `--loaded` once for each load, in any order. The report is just what it would be with the latest date alone, but a wrong date among them exits with 2.

The report then has a line such as "A load on 2025-01-25 was given by hand.", and the JSON has the date as `loaded`.

## What the report can't see
- An upload that's unreadable or dated after the report holds back no pier by itself, whatever it measured.
- A verdict trusts the markers' published heights, even if the loops show a marker sinking. A marker's last survey may be any age, so a pier that has sunk along with its marker since then can pass.
- Only the server's list says what's a pier, so a span may cross an ignored point.
- Unknown keys are ignored, so a leg whose `to` is misspelled is a turning point.

## What the servers send
Each answer is JSON, of up to 16 MiB, and demo/ has samples. Heights are in mm, with at most two places, and within 10 km of zero.

| Server | GET | Answer |
|-|-|-|
| survey | `/viaducts/ID/piers` | `piers`, in order along the line. Each has an `id`, and `loads`, the dates on which loads were added |
| survey | `/viaducts/ID/loops` | `loops`, and `next` if there's another page, which is fetched with `?cursor=NEXT` |
| marker | `/revisions?marker=NAME` | `revisions`, which is empty for an unknown marker |

A page that isn't valid JSON stops the report, even if just one upload on it is at fault.

Only the loops are fetched by pages. If the answer for the piers, or for a marker's revisions, has a `next` that isn't null, there's no report, and the exit code is 3.

A loop has an `id`, a `date`, a `marker` and `legs`. Each leg has a `rise_mm`, a `length_m` in whole meters up to 10,000, and the point that it goes `to`, which a turning point leaves out. The last leg goes to the marker.

A revision has a `number`, a `kind`, the date that the marker was `surveyed`, and a `height_mm`. The kind `survey` is a new measurement, which holds from that date on. The kind `clerical` replaces the figure for the survey of that date. Of the revisions for one date, the highest number wins.

## What's proved
The proofs start once the options and the servers' JSON have been read, and end before the report is laid out as a table or as JSON. They hold for any limits, and for every run that doesn't panic. That the limits' defaults are the ones given above is only tested.

**Loops**
- A loop is accepted exactly when none of [the reasons above](#which-loops-are-accepted) applies. Every other upload is listed as rejected, and no accepted one is.
- An accepted loop's adjusted differences add up to exactly zero, in units of 0.01 mm. Each point is moved by its share of the error, by distance, to the nearest unit.
- A pier's history holds each of its adjusted readings from the accepted loops once, added to the marker's height on that day, and nothing else. They're in order of date, then loop id, and then along the loop.
- The ignored points are just those that a readable upload goes to, accepted or not, and that are neither piers nor among the markers that were fetched. Each is listed once, in order of name.
- Renaming loops changes no verdict, forecast, span or stretch, so long as it doesn't change which uploads share an id.

**Markers**
- A marker's height on a date is the newest figure for its last survey by then. Whatever corrections are published, it changes only on the day of a survey.
- After a clerical correction that's the newest figure for its survey, the whole report is what it would have been had that figure been right from the start, whichever markers and surveys the piers were measured from.
- Between two observations from one marker, with no survey of that marker in between, a pier's history moves by just the difference of its adjusted readings.
- The report lists just the readable loops' markers that have a survey after its date, each once with its latest date, in order of name. That such a survey changes no figure or verdict is only tested.

**Verdicts**
- Each pier gets just the verdict that the table of piers' verdicts gives, so one that meets every criterion is called stable.
- A stable pier was visited by loops that closed on enough different days, all after its last load and none after the report. The last of those days is within `--max-age` of the report.
- No pier is stable if a readable loop went to it after its last observation and by the report's date, even if that loop was rejected. A loop's own marker doesn't count as a point that it went to.
- A stable pier's recent readings are within the limit of each other. They still are once you add the move of any one marker that they came from.

**Figures**
- Sunk comes from the first reading of the pier's last day.
- Two neighbors have a difference exactly when the time that both were watched covers two days or more. They show the same one, with opposite signs, and it depends only on the first reading of each day in their histories.
- If both were read on the first and last days of that time, the difference is just what those readings say.

**Forecasts and spans**
- A pier has a forecast exactly when it was read on four or more days after its last load.
- A forecast depends only on that load, and the dates and heights of the readings since, in whatever order. Earlier readings don't change it. That the fit's figures are right is only tested.
- Each two neighbors have one span, with just the Apart and the verdict that their forecasts and the table of spans' verdicts give.
- No span is called ready, or lies in a ready stretch, unless both its piers are stable and their forecasts meet every limit.
- The ready stretches are just the unbroken runs of ready spans, each once and in order.

**A load that's given by hand**
- Each pier's last load is the latest of the given dates and its own loads.
- No reading that's dated on or before any of those counts as a survey since the load, or goes into a range, a trend or a forecast.
- Giving a date changes no Sunk, Vs prev, Vs next or history, and no loop is accepted or rejected because of it.

**The command**
- The report isn't written unless every call to both servers succeeded in the end, the last page of loops was reached, and the viaduct has piers, each listed once.
- The piers come from an answer whose `next` is missing or null, and so do the revisions that are fetched for a marker.
- It's made from what was fetched and the latest load that `--loaded` gives. It goes by `--date`, if that's given, and by the options' limits for loops and piers.
- Once the report is written, the exit code is 0 if every pier in it is stable, and otherwise 1. With `--track`, it's 0 if there's a span and all are ready, and otherwise 1. If the options are valid and it isn't written in full, the code is 2 or 3.

## What's only tested
- **Fetching.** Tests show that the right addresses are asked for, that the JSON is read correctly, and that no page or upload is skipped on the way to the last page. They show that just the loops' markers are fetched, that each gets its own revisions, and that working servers do give a report.
- **The command line.** Tests show that it's read correctly, including the dates for `--loaded`, that the spans' four limits come from their options, and that today's date is China's.
- **Figures.** Tests check Range and Per 30d, the amount of a difference that needs an interpolated height, and the counts of loops and of ready spans. They also check To come, Done and Scatter, which are worked out in floating point.
- **What's printed.** Tests check the tables, the JSON and the reason that's given for a rejection.
- **Failures.** Tests check that a failure at the marker server names the marker and the cause, and the message for a list that has another page. They also check which of 2 and 3 a failure exits with, and the exit code for a wrong option.

The tests run the command against fake servers that fail at random. test/demo.py runs this page's examples. test/long_viaduct.py compares the built program's figures with a separate model's, for 5,000 piers surveyed weekly for two years, most of them twice or more in a day. With or without `--track` and `--loaded`, a run takes a few seconds and about 500 MB.

## What's checked at run time
The program checks for overflow and for indexes that are out of range, and that every loop's marker was fetched. If one of those checks fails, the command panics with exit code 101 and prints no report.

## Where things are
src/main.stet is the command, and src/report.stet shows how a report is made and what's claimed of it. The files that end in _proofs hold only proofs. Each module's tests are beside it, and src/end_to_end/ has the tests of the whole command, by subject. NOTES.md has the rules that must always hold, and some finer ones.
