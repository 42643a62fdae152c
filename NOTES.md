# Notes

## Open questions
- **What counts as stable?** SPEC.md gives no figures. The defaults are this program's own, and the project's engineer should confirm them. Each is an option.
- **What do the two servers send?** SPEC.md gives no API, so README.md defines one.
- **Can a marker really move?** We suppose so. The marker server has to say whether a revision is a new survey, which holds from its date on, or a clerical correction, which replaces one survey's figure for all of that survey's time.
- **May a correction take movement away?** We suppose so. If a pier was measured from two markers, or from two surveys of one, a mistyped height puts a false step in its history. Correcting the height removes that step, so the pier's figures change.
- **Should a large difference from a neighbor keep a pier from being stable?** SPEC.md only asks to report it, so it changes no verdict.
- **What about a load that's dated in the future?** It may be planned or mistyped. Either way it counts as the latest load, so the pier isn't called stable.

## Rules that must always hold
1. The adjusted differences around an accepted loop add up to exactly zero, in whole units of 0.01 mm.
2. A loop that doesn't return to its starting height, within the tolerance, is never used, and the report says so.
3. A loop's small error is spread along it by distance, and never dumped on one pier.
4. A clerical correction to a marker never appears as pier movement.
5. No pier is called stable without enough observations since its latest added load.
6. No pier is called stable while it's still moving, or when nobody has measured it lately.
7. If either server's data can't be fetched in full, there's no report.

## Other rules
- An observation on the day of a load doesn't count, since it may have come before the load. A pier with no loads counts all of its observations.
- Several readings of a pier on one day count as one survey. All of them go into its range and its trend. The first, by loop id, stands for the day in "Sunk" and in the differences from its neighbors.
- A loop is also rejected if it can't be read, if it's dated after the report, or if its marker had no height by its date. A rejected loop changes no verdict or exit code by itself.
- A loop that's uploaded twice is used once. If different loops have one id, all of them are rejected.
- Names are compared exactly. A named point that's neither a pier nor any loop's marker is ignored, and listed in the report.
- A loop doesn't observe its own marker, even if that's a pier.
- There's no report if the viaduct has no piers or lists one twice, or if a marker has two revisions with one number or a correction to a survey that isn't listed.
- `--date` uses all the corrections and loads that are known today, so it doesn't reproduce a report that was printed on that date.
- A call has 30 s, and is tried up to three times if it's lost or the server is busy.
