# Notes

## Open questions about the spec
None.

## Rules that must always hold
1. A span that ends before it starts, or before it entered the records, is rejected with its line
   number and has no effect on the fit.
2. No span is counted twice, even if it's in two files, and none is dropped without my being told.
3. A member counts as censored exactly when no end date is given.
4. Durations are whole days between calendar dates.
5. The shape and scale are the most likely ones, given censoring and late entry. If the data have no
   such fit, I'm told so and get no fitted numbers.
6. Projected retention never rises from one month to the next.
7. Retention and its interval stay between zero and one.
8. Observed retention never rises, and lies within its interval, between 0% and 100%.
9. A span is at risk only in months that the records cover from start to finish, and leaves at most
   once.
10. Every counted span is kept or set aside, and only kept spans are fitted or observed.
11. With one file, the report has no `From` line, and a rejected row is named by its line alone.
12. The files' counts add up to the totals.
13. With several files, each rejected row is named by its own file and its line in that file.
14. Plan names that differ only in case, invisible characters, or the kind or length of a gap between
    words are one plan.
15. A row is skipped as blank exactly when all of its cells would be read as empty.

## Other rules
- A member may rejoin, even on the day they left. A row that has the join date of a span already
  counted for that member, or overlaps one, is rejected, so a rejoin on the day of a 0-day span is too.
- Of two such rows the earlier line wins, even if they disagree about the end. Ids have to match
  exactly: `7` and `007` are two members.
- A rejected row that has the counted span's join date and a different end says so, and any other clash
  `repeats or overlaps`. An end date differs from another date and from none, but `active` and an empty
  cell are the same end. Of several clashing spans, the reason names the one with the earliest join date.
- A million rows under one member id take only seconds, in any order, however many are counted.
- A member who leaves on the day they join has a valid span of 0 days. The likelihood alone places
  that departure at half a day.
- A member who leaves on the day they entered the records late is a departure with no time watched.
  In a small group, one after a much longer stay than the rest inflates the shape, or leaves no fit.
- A valid but suspicious export gets no warning. A placeholder date such as 1900-01-01 is believed, a
  last row that's cut off after its comma is an active member, and two stray quotes that form a valid
  cell take in the rows between them.
- Each month's projected interval is the one that the inverse Hessian gives, so where the data say
  little, an end of it may rise.
- A member who entered the records before joining is watched from the join date.
- A row is also rejected if it has no member id, a date that can't be read, a join or entry date after
  the export, or a different number of cells from the header. Broken quoting refuses the whole file.
- Spaces and invisible characters around a cell's text are ignored. A row that holds nothing else is
  skipped with no warning, even above the header, and still takes up its line number.
- Column names and plan names ignore case, but member ids don't. Case is by Unicode's default rules,
  so the Turkish `YILLIK` and `yıllık` are two plans.
- When plan names are compared, invisible characters are left out, and then any run of spaces is one
  space. So `GoldPlus` isn't `Gold Plus`, even with a zero-width space in it. Inside a member id or a
  column name, spaces and invisible characters count.
- Plans are printed in the order in which they first appear, as they're first spelled, with any control
  character or direction mark replaced. Spans with an empty plan are fitted together, as "No plan".
- If a month lacks the cohort's day, its last day is used. A projection can't run past the year 9999.
- The 95% interval is symmetric in the log of the cumulative hazard.
- If the likelihood has no maximum at a shape between 0.001 and a billion, there's no fit. Nor is
  there one if it's so flat that rounding could move the best shape by 0.1%.
- If rounding ever made a projection break rule 6 or 7, that group would be reported as having no fit.
- A scale or median under 0.1 days, or of a billion or more, is printed as a power of ten.

### Several files
- A row is checked against the spans counted from earlier files too. So the earlier file wins a repeat
  or an overlap, and a file that's given twice has all of its rows rejected the second time.
- If the span that won is in another file, the reason names that file as well as the line.
- Reading stops at the first file that can't be read. Its error is all that's printed, with no warnings
  for the files before it. A file with no header at all is such a file.
- The error for a file that isn't an export, such as `the header has no column named plan`, names the
  file only if there are several.
- A file's counted spans include those that `--joined-in` then sets aside.
- A control character in a file's name is replaced in the report, and escaped in a warning.

### `--joined-in`
- A month number is digits alone, so `01` is January. A sign, a space or an empty item is an error.
- If the option is given twice, the last one wins, as with the other options.
- Rows are counted or rejected against all of the files first, so a span that's set aside still gets
  a later row that overlaps it rejected. Setting a span aside isn't a rejection.
- The groups, and their names and order, are those of an export that holds only the kept spans. With
  none kept, that's one empty group, "All plans", which has no fit.

### `--observed`
- A span's month m starts m − 1 calendar months after its own join date, and finishes m after it. A
  month that lacks the day uses its last.
- A span is at risk in a month if it entered the records on or before the start, hadn't ended on or
  before it, and the finish is on or before `--as-of`. It left if it also ended on or before the
  finish. Ending on the join date is leaving during month 1.
- Observed, S, is the product of 1 − Left / At risk over this month and the earlier ones.
- Its interval is Wilson's 95% score interval for a sample size of (1 − S) / (S × G), where G sums
  Left / (At risk × (At risk − Left)) over those months. If S is exactly 0 or 1, the size is the
  smallest At risk so far. An S that only prints as 0.0% or 100.0% isn't exactly that.
- After a month in which all who were at risk left, S stays 0, whoever is at risk later.
- Percentages have one decimal, and an exact half may round either way. Check compares them as printed.
- From the first month with nobody at risk onward, Observed and its interval are `-`, and the counts
  are still given. Check is `-` if the interval or Projected is missing.
- A million spans take only seconds, whatever `--months` is.
