# Notes

## Rules that must always hold
1. A loop is never used if its marker is a pier, or unless it returns to its starting height, within the tolerance, both as a whole and each time that it comes back to its marker. The report lists a loop that isn't used.
2. An accepted loop's small error is spread along it by distance, and never dumped on one pier. Its adjusted differences add up to exactly zero, in whole units of 0.01 mm.
3. A clerical correction to a marker never appears as pier movement: the report is exactly what it would have been had that survey's figure been right from the start. That holds too for a pier that's measured from two markers, or from two surveys of one.
4. A marker's survey that's dated after the report changes no figure or verdict, but the report lists that marker, if a readable loop starts from it.
5. No pier is called stable without enough surveys since its last load. No reading that's dated on or before a load, whether the server lists it or `--loaded` gives it, counts as a survey, or goes into a range, a trend or a forecast. Such readings still count in Sunk, Vs prev, Vs next and the history, which `--loaded` never changes.
6. No pier is called stable while it may still be moving: its range, plus the move of any marker that it was read from in the recent period, has to be within the limit.
7. No pier is called stable when nobody has measured it lately, or while a rejected loop that measured it, by the report's date, is newer than its last survey. An upload that can't be read doesn't count.
8. Two neighbors always show the same difference (Vs prev and Vs next), with opposite signs, and a pier's later readings on a day never change it. That's about readings once their loop is adjusted, so an error on the way back may still shift the whole loop.
9. A forecast depends only on the pier's last load, and the dates and heights of its readings since.
10. No span is called ready, or lies in a ready stretch, unless both its piers are stable and their forecasts meet every limit.
11. Renaming loops never changes a verdict or a forecast, so long as the same uploads share an id.
12. If either server's data can't be fetched in full, there's no report. So none is made from a list that's known to be cut short. One marker's bad data is enough, even if only a rejected loop names it.

## Other rules
**Options**
- If an option other than `--loaded` is given twice, only its last value is read.
- `--date` uses all the corrections and loads that are known today, so it doesn't reproduce a report that was printed on that date.
- With `--steady-days 0`, the recent period still reaches back to the survey before the last.

**Loops and names**
- A loop that's uploaded twice is used once.
- A run is checked even if it has just one leg. Two runs in a row aren't checked together, unless they're the whole loop.
- If a loop has a pier for its marker, the marker server is asked for that pier too.
- Names are compared exactly, and loop ids sort as text, so L10 comes before L9.
- A name can't be read if it has a garbled character: U+FFFD, or half a surrogate pair. A loop with such a name in it is rejected, and if it's a pier's id or a page's `next`, there's no report.

**Figures**
- All of a day's readings of a pier go into its range and its trend.
- A pier with no loads counts all of its readings. A load that's dated in the future counts as the last load, so the pier isn't stable, and has no forecast.
- Two curves tie if their sums of squared misses agree to one part in 10^12, and a forecast's figure that's as close to a half is rounded as a half.

**The layout**
- The spans and the ready stretches come before the rejected loops. The line on later marker surveys is always last, even after the histories.
- The report says that a load was given by hand even if every pier has a later one on the server.
- A viaduct of two piers has "1 of 1 span ready for track.", in the singular. With one pier, the table of spans has just its headings.
- Done is printed with no percent sign.

**The servers**
- There's no report if the viaduct has no piers or lists one twice, or if a marker has two revisions with one number or a correction to a survey that isn't listed.
- If a marker's revisions can't be fetched or read, the message names the marker and the cause. If several fail, it names one of them.
- A call has 30 s, and is tried up to three times if it's lost or the server is busy.
