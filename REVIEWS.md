# Reviews
The owner has since settled all of the questions below. README.md gives today's rules and limits.

## 2027-01-07, at 8c850e2
**No bug found.** The built program was run against stand-in servers, on:
- 4,000 small random viaducts, compared with a new model in exact fractions. They had ties, corrections, repeated and conflicting uploads, random limits, `--track` and `--loaded`, and gave every verdict. All agreed.
- Odd names, cursors, numbers, dates and options, repeated JSON keys, and bad uploads among good ones.
- Servers that were busy, rate-limited or slow, or that dropped a call or cut it short, and a full disk. Each run gave a whole report or exited with 3.
- 5,000 piers surveyed weekly for two years, with one loop for all, a marker for each, or markers surveyed daily. No run took over 5 s. Ten years of daily loops and marker surveys, for 200 piers, took 10 s.

### For the owner to decide
Each of these could hurt a user, though most are documented. They start from this viaduct. P1 and P2 were loaded on 2025-12-01, and BM1 was surveyed on 2026-01-01. L1 to L7, on the first of January to July 2026, read P1 at 500.00 mm above BM1 and P2 at 600.00, in legs of 50 m. The report is for 2026-07-20. Both piers are stable, and the span is ready.

1. **Should a slip in an upload let a sinking pier pass?** Add L8, dated 2026-07-10, which reads only P1, at 495.00. P1 is "moving", and the exit code is 1. With any one of these slips in L8, P1 is stable, the span is ready and the exit code is 0:
   - A leg is 50.5 m long, so L8 is listed as one that can't be read, though its date and pier are plain.
   - The year is 2062, so L8 is listed as dated after the report.
   - The pier is typed "p1", which is listed as an ignored point.
   - It's typed "p1", and L8 also misses by 9.00 mm. L8 is listed as rejected, but "p1" appears nowhere, though NOTES.md says that such a point is listed. Only accepted loops' points are.
2. **Should `--loaded` be allowed twice?** Someone whose carrier passed twice may give `--loaded 2026-06-15 --loaded 2025-12-15`. The first is dropped with no warning, so both piers are stable and the exit code is 0. The report does name the date that it used. With 2026-06-15 alone, both have too few surveys. README.md doesn't mention this.
3. **Should a marker's last survey have an age limit?** If BM1 was last surveyed in 2016, the span is still ready, and the report doesn't give that date. A pier that sinks along with its marker would pass. The span is also ready if accepted loops from BM2 show BM1 sinking 12 mm, which an earlier ticket settled.
4. **Should a loop have to close each time that it passes its marker?** Add L8, dated 2026-07-10, with rises of 500 to P1, -490 to BM1, 590 to P2 and -600 to BM1. Its halves miss by 10 mm in opposite directions, and it's accepted as a survey of both piers, with no warning.

NOTES.md's open question was tried too. A pier with a later load on the server keeps it under `--loaded`, which departs from the ticket, but is the safer answer.

## 2027-01-07, a second review, at 7e3aab3
**No bug found.** This one looked at what surrounds the arithmetic. The built program was run against stand-in servers, on:
- Answers that were gzipped, chunked, in GBK or had a byte order mark, redirects, odd statuses, long Retry-After waits, connections closed between calls, and trusted and untrusted certificates.
- Server addresses with a path or a query, odd tokens, and viaduct names such as "京沪 1" and "a/b". Each token was sent only with its own server's calls.
- Empty and extreme option values, other time zones, signals during a fetch, and an output that was closed or read slowly.
- A load, a correction or an upload arriving between pages, empty and circling pages, and 13 kinds of second upload under one id.
- Forecasts from heights of thousands of km, and from a load 10,000 years earlier. None panicked.
- 5,000 piers with one loop to a page, with every loop rejected, unreadable, sent three times or under one id, and with ten years of loops. Also hourly loops, and hourly marker surveys. No run took over 10 s or 1 GB.

### For the owner to decide
These start from the first review's viaduct, and its four questions are still open. In 5 to 7, the data is at fault, but track could be laid on the answer.

5. **Should a marker survey that's dated in the future be reported?** Survey BM1 again on 2026-07-15, 4 mm lower. Both piers are "marker moved". If the year is typed as 2062, both are stable, the span is ready and the exit code is 0. Nothing mentions that survey, though a loop with the same slip is listed.
6. **Should a leg with an unknown key be refused?** Add L8, dated 2026-07-10, which reads only P1, at 495.00, but spell that leg's key `To`. The leg is taken for a turning point, so L8 is accepted though it measures nothing. P1 is stable, the span is ready and the exit code is 0, with no warning. With `to`, P1 is "moving".
7. **Should a pier that's missing from the server's list hold back the span across it?** Have L1 to L7 also read P1a, between P1 and P2, sinking 5 mm a month, but don't list it. "P1 to P2" is a ready stretch, and the exit code is 0. The only sign is P1a among the ignored points. Likewise, if the server ever pages its piers or revisions, their `next` is ignored with no warning, and the report uses just the first page.
8. **Should one upload be able to stop the whole report?** If the survey server passes on a rise of `NaN`, or a note in GBK, the page isn't valid JSON, so there's no report and the exit code is 3. That's safe, but the message names neither the loop nor the page.
