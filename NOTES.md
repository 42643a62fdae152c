# Notes

## Open questions
- **What counts as stable?** SPEC.md gives no figures. The defaults are this program's own, and the project's engineer should confirm them. Each is an option.
- **What do the two servers send?** SPEC.md gives no API, so README.md defines one.
- **Can a marker really move?** We suppose so. The marker server has to say whether a revision is a new survey, which holds from its date on, or a clerical correction, which replaces one survey's figure for all of that survey's time.
- **May a correction take movement away?** We suppose so. If a pier was measured from two markers, or from two surveys of one, a mistyped height puts a false step in its history. Correcting the height removes that step, so the pier's figures change.
- **What about a load that's dated in the future?** It may be planned or mistyped. Either way it counts as the latest load, so the pier isn't called stable.

## Rules that must always hold
1. The adjusted differences around an accepted loop add up to exactly zero, in whole units of 0.01 mm.
2. A loop that doesn't return to its starting height, within the tolerance, is never used, and the report says so.
3. A loop's small error is spread along it by distance, and never dumped on one pier.
4. A clerical correction to a marker never appears as pier movement.
5. No pier is called stable without enough observations since its latest added load.
6. No pier is called stable while it's still moving, or when nobody has measured it lately.
7. If either server's data can't be fetched in full, there's no report.
