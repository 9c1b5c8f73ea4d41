# Reviews

## 2027-01-07, second review, at be0684c: one small bug

### Bug: a blank row isn't skipped if it holds certain invisible characters
Line 3 here is a blank row with a left-to-right mark, U+200E, in its first cell:

    printf 'member,joined,entered,ended\n1,2026-01-01,2026-01-01,2026-03-01\n\342\200\216,,,\n2,2026-01-01,2026-01-01,\n' |
      churn - --as-of 2026-12-31

- **Right answer:** `2 counted, 0 rejected`, no warning, and exit code 0. NOTES.md says "Blank rows are
  skipped. Spaces and invisible characters around a cell's text are ignored." That's the answer without
  the mark, or with a zero-width space in its place, and the same mark is ignored in other rows.
- **What it did:** `2 counted, 1 rejected`, `churn: line 3 rejected: member is empty`, and exit code 1.
- If a line with only that mark comes above the header, the export is refused, with `the header has no
  column named member` and exit code 2. An empty line there is skipped.
- U+200F, the soft hyphen U+00AD and U+3164 do the same. No fitted figure comes out wrong.

### What I tried
I looked where the review below didn't, and found nothing else wrong.
- 4,000 awkward gyms against a separate 60-digit fit: fixed contracts, trials, a system that's days old,
  one departure, and up to 20,000 tied spans at a time. All 3,205 fits matched, with their intervals for
  130 months, and the other 795 truly have no fit. I reran 1,000 of them on the released program.
- 1,500 simulated gyms, including small ones and closed plans with only late entrants. The interval for
  month 12 held the true retention in 96%.
- Some 55 command lines: huge numbers, odd dates, `--`, repeated options, and files named like options.
- Mixed line endings, stray quotes, a cell of 40 MB, 200,000 columns, and plan names in several scripts.
- Slow, full, closed and non-blocking streams, a file replaced during the run, and README.md's examples.
- Ten million spans (22 s, 3.5 GB), 60,000 files (1 s), and an observed share too small for a float.

### For the owner to decide
The twelve points below still stand, and these are new. The figure is retention at month 12 for another
2,000 simulated members, of whom 841 entered late. With a clean export that's **59.6%**.

13. **Should a placeholder entry date be believed?** If the members who were loaded from the old system
    have 1900-01-01 or their join date as `entered`, the correction for late entry is lost: 75.1%. There's
    no warning, and Check says `within`. The only sign is `0 entered late`.
14. **Should the report warn when the curve doesn't suit the records?** In a gym of annual contracts, where
    about 40% leave at the first renewal, it projects 86.3% (84.7% to 87.8%), and the records show 59.2%.
    README.md warns of renewals, but a run shows the miss only with `--observed`.
15. **Should one mistyped year move the fit?** One more active member, who joined and entered on
    0224-03-01, gives 56.4%, and takes the shape from 0.793 to 0.646, with no warning.
16. **Should members who leave on the day they join weigh so much?** Forty more of them give 55.2%, where
    the records show 58.3%.
17. **Should entry on the day after joining empty the observed table?** If the records always lag by a day,
    nobody is at risk in month 1. So Observed and Check are `-` throughout, with 669 at risk in month 12.
18. **Should the warning for an unreadable end date say that it skews the figures?** Only departures are
    lost that way. With a time of day on a quarter of the end dates, 255 rows are rejected: 64.2%.
19. **Should plan names ignore Turkish case?** `YILLIK` and `yıllık` are fitted as two plans, as are
    `İndirimli` and `indirimli`.

## 2027-01-07, at e48875c: no bug found

### What I tried
- 4,000 random runs of two to four files, against a separate model with a 50-digit fit. They mixed
  column orders, `-`, byte-order marks, CR LF, blank rows, cells of several lines, month ends, 0-day
  spans, overlaps across files and all of the options. Every count, rejected line, group and exit code
  matched, as did the figures of all 4,685 fits and the observed tables.
- A file given twice, through a link or a pipe, or pasted inside another, and the report piped back in.
- Files that are missing, empty, cut short, a folder, UTF-16, or have only a header, semicolons, bare
  CRs or broken quotes. Odd and very long file names, a closed standard input, and a full disk.
- Two files of a million spans (4 s), 100,000 plans (4 s), and 90,000 months (2 s).

### For the owner to decide
None of these breaks a stated rule, and most are in README.md or NOTES.md, but each could hurt an
analyst. Unless it says otherwise, the figure is retention at month 12 for 2,000 simulated members.
With a clean export that's **58.6%**, with an interval of 56.2% to 60.9%.

**With no warning**
1. **Should a move between clubs, or a plan change, be a departure?** With one member in ten exported
   as two spans that touch: 50.2%.
2. **Should a club's stale export be noticed?** Its active members are credited up to `--as-of`. With
   one of two clubs exported six months early: 62.2%. README.md doesn't warn of this.
3. **Should a departure on the day of late entry count?** Four members joined on 2026-01-01. Three left
   on 03-01, 07-01 and 10-01, and as of 2026-12-31 the shape is 1.496 and retention 23.3%. Add one who
   joined on 2020-01-01, and both entered and left on 2025-01-01: 4.595 and 4.5%. Had that one joined
   in 2005, there'd be no fit.
4. **Should a damaged file be noticed?** A last row that's cut off after its comma turns a departure
   into an active member. A note of `"a` on one row and `6"` two rows down makes three spans into one,
   with `0 rejected`.
5. **Should `7` and `000007` be one member?** The same spans in two files, one with its ids padded, are
   all counted twice. That narrows the interval to 56.9% to 60.2%. In the same way, `Gold Plus` with a
   no-break space is a second plan, with a title that looks the same.
6. **Should a placeholder join date be believed?** With ten more members, active since 1900-01-01: 57.1%.
7. **Should Observed stay at 0%?** With only late entrants, and one new member who left in month 1,
   month 12 shows 0.0% with 335 at risk, and Check says `within` of a projected 59.1%. The ticket
   accepts this, and README.md warns of it.

**With rejected rows, whose warnings don't say that the figures are skewed**

8. **Should a span that ends after `--as-of` be counted as active?** With 60 days' notice on record, 81
   rows are rejected: 56.9%. If the export marks active members by 9999-12-31, all of them are: 29.5%.
9. **Should the earlier of two rows win when they disagree about the end?** June's export and then
   December's give 65.7%, and the other order 58.6%. The reason is the same as for an exact repeat.
   Likewise, a 0-day span gets the member's real rejoin on that day rejected.
10. **Can two clubs give one id to different people?** With both numbering from 0, 701 rows are
    rejected: 53.8%.

**Smaller**

11. With one file, `the header has no column named member` doesn't name it. This is the open question
    in NOTES.md.
12. NOTES.md says that a million spans take only seconds, but that doesn't hold if they share one id. A
    million one-day visits by `guest` over 20 years took 38 s. A real export is unlikely to be like that.
