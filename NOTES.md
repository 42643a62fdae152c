# Notes

## Open questions
- With `--history`, where does the line on markers that were surveyed after the report's date go? The ticket says to end the report with it, so it comes after the histories.

## Rules that must always hold
1. The adjusted differences around an accepted loop add up to exactly zero, in whole units of 0.01 mm.
2. A loop is never used unless it returns to its starting height, within the tolerance, both as a whole and each time that it comes back to its marker. The report says if it doesn't.
3. A loop's small error is spread along it by distance, and never dumped on one pier.
4. A clerical correction to a marker never appears as pier movement: the report is exactly what it would have been had that survey's figure been right from the start. That holds too for a pier that's measured from two markers, or from two surveys of one.
5. No pier is called stable without enough observations since its latest added load.
6. No pier is called stable while it's still moving, or when nobody has measured it lately.
7. If either server's data can't be fetched in full, there's no report. So none is made from a list that's known to be cut short. One marker's bad data is enough, even if only a rejected loop names it.
8. A pier's later readings on a day never change any difference between neighbors (Vs prev and Vs next). That's about readings once their loop is adjusted, so an error on the way back may still shift the whole loop.
9. Two neighbors always show the same difference, with opposite signs.
10. No pier is called stable while a rejected loop that measured it, by the report's date, is newer than its last observation. An upload that can't be read doesn't count.
11. No pier is called stable if its range, plus the move of any marker that it was read from in the recent period, is over the limit.
12. Renaming loops never changes a verdict, so long as the same uploads share an id.
13. No pier serves as a marker: a loop from one is never used.
14. No span is called ready, or lies in a ready stretch, unless both its piers are stable and their forecasts meet every limit.
15. A forecast depends only on the pier's latest load, and the dates and heights of its readings since. Earlier readings and loops' names never change it.
16. No reading that's dated on or before any date given by `--loaded` counts as a survey since the load, or goes into a range, a trend or a forecast.
17. Giving a date by `--loaded` never changes Sunk, Vs prev, Vs next or a history.
18. A marker's survey that's dated after the report changes no figure or verdict, but the report lists that marker, if a readable loop starts from it.

## Other rules
- An observation on the day of a load doesn't count, since it may have come before the load. A pier with no loads counts all of its observations, unless `--loaded` gives it one.
- The report says that a load was given by hand even if every pier has a later one on the server.
- If an option other than `--loaded` is given twice, only its last value is read.
- Several readings of a pier on one day count as one survey. All of them go into its range, its trend and its forecast, so a later one can change a span's Apart.
- With `--steady-days 0`, the recent period still reaches back to the survey before the last.
- Loop ids sort as text, so L10 comes before L9.
- A load that's dated in the future counts as the latest load, so the pier isn't stable, and has no forecast.
- A difference from a neighbor doesn't affect whether a pier is stable.
- A forecast is fitted in floating point. Two curves tie if their sums of squared misses agree to one part in 10^12, and a figure that's as close to a half is rounded as a half.
- With `--track`, a viaduct of two piers has "1 of 1 span ready for track.", in the singular. With one pier, the table of spans has just its headings.
- The spans and the ready stretches come before the rejected loops. Done is printed with no percent sign.
- A marker can really move, and only a new survey of it on the marker server says so, even if a loop that passes through it disagrees.
- A loop is also rejected if it can't be read, if it's dated after the report, or if its marker had no height by its date. A rejected loop gives no readings.
- A run is checked by itself, from one visit to the marker to the next, even if it has just one leg. Two runs in a row aren't checked together, unless they're the whole loop.
- A loop that's uploaded twice is used once. If different loops have one id, all of them are rejected, even if only one of them can be read.
- Names are compared exactly. A named point that's neither a pier nor any loop's marker is ignored. The report lists it if any readable upload has a leg to it, even one that's rejected.
- A name can't be read if it has a garbled character: U+FFFD, or half a surrogate pair. A loop with such a name in it is rejected, and if it's a pier's id or a page's `next`, there's no report.
- A loop is only said to have a pier for its marker if there's no other reason to reject it. So the marker server is asked for that pier too.
- There's no report if the viaduct has no piers or lists one twice, or if a marker has two revisions with one number or a correction to a survey that isn't listed.
- `--date` uses all the corrections and loads that are known today, so it doesn't reproduce a report that was printed on that date.
- If a marker's revisions can't be fetched or read, the message names the marker and the cause. If several fail, it names one of them.
- A call has 30 s, and is tried up to three times if it's lost or the server is busy.
