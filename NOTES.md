# Notes

## Open questions about the spec
None.

## Rules that must always hold
1. A span that ends before it starts, or before it entered the records, is rejected with its line
   number and has no effect on the fit.
2. No span is counted twice, even if it's in two files, and none is dropped without my being told.
3. A member counts as censored exactly when no end date is given.
4. Durations are whole days between calendar dates.
5. The shape and scale are the most likely ones, given censoring and late entry. If the data have no
   such fit, I'm told so and get no fitted numbers.
6. Retention, whether projected or observed, never rises from one month to the next. It lies within
   its interval, and both are between 0% and 100%.
7. A span is at risk only in months that the records cover from start to finish, and leaves at most
   once.
8. Every counted span is kept or set aside, and only kept spans are fitted or observed.
9. A rejected row is named by its line in its own file. With several files it's named by that file
   too. With one file it isn't, and the report has no `From` line.
10. The files' counts add up to the totals.
11. Plan names that differ only in case, invisible characters, or the kind or length of a gap between
    words are one plan. An invisible character isn't a gap, so `GoldPlus` isn't `Gold Plus`, even with
    a zero-width space in it. Case is by Unicode's default rules, so the Turkish `YILLIK` and `yıllık`
    are two plans.
12. Spaces and invisible characters around a cell's text are ignored, and a row is skipped as blank
    exactly when all of its cells are then empty. It gets no warning, even above the header, and still
    takes up its line number.

## Other rules

### Reading an export
- A row is rejected if it has no member id, a date that can't be read, or a different number of cells
  from the header. Broken quoting, or having no header, gets the whole file refused.
- Column names ignore case, but member ids have to match exactly: `7` and `007` are two members.
  Inside a column name or a member id, spaces and invisible characters count.
- A row with the join date of one of its member's counted spans is always rejected, so a rejoin on the
  day of a 0-day span is too.
- A rejected row's end differs from a counted span's if they're two dates, or a date and none. `active`
  and an empty cell are the same end. The reason names that span's file only if it's another file.
- A last row that's cut off after its comma is an active member, two stray quotes that form a valid cell
  take in the rows between them, and a placeholder join date is believed. None of these gets a warning.
- Reading stops at the first file that can't be read. Its error is all that's printed, with no warnings
  for the files before it.
- The error for a file that isn't an export, such as `the header has no column named plan`, names the
  file only if there are several.
- A million rows take only seconds, whatever `--months` is. That holds even under one member id, in any
  order, however many are counted.

### The fit and the projection
- A member who entered the records before joining is watched from the join date.
- A member who leaves on the day they join has a valid span of 0 days. The likelihood alone places
  that departure at half a day.
- A member who leaves on the day they entered the records late is a departure with no time watched.
  In a small group, one after a much longer stay than the rest inflates the shape, or leaves no fit.
- If the likelihood has no maximum at a shape between 0.001 and a billion, there's no fit. Nor is
  there one if it's so flat that rounding could move the best shape by 0.1%.
- The 95% interval is symmetric in the log of the cumulative hazard. Each month has its own, so where
  the data say little, an end of it may rise.
- If a month lacks the cohort's day, its last day is used. A projection can't run past the year 9999.

### The report
- Plans are printed in the order in which they first appear, as they're first spelled, with any control
  character or direction mark replaced. Spans with an empty plan are fitted together, as "No plan".
- A control character in a file's name is replaced in the report, and escaped in a warning.
- A scale or median under 0.1 days, or of a billion or more, is printed as a power of ten.

### `--joined-in`
- A month number is digits alone, so `01` is January. A sign, a space or an empty item is an error.
- If this or any other option is given twice, the last one wins.
- Rows are counted or rejected against all of the files first. So a span that's set aside isn't a
  rejection, is among its file's counted spans, and still gets a later row that overlaps it rejected.
- The groups, and their names and order, are those of an export that holds only the kept spans. With
  none kept, that's one empty group, "All plans", which has no fit.

### `--observed`
- A span's month m starts m − 1 calendar months after its own join date, and finishes m after it. A
  month that lacks the day uses its last.
- A span is at risk in a month if it entered the records on or before the start, hadn't ended on or
  before it, and the finish is on or before `--as-of`. It left if it also ended on or before the
  finish. Ending on the join date is leaving during month 1.
- Observed, S, is the product of 1 − Left / At risk over this month and the earlier ones.
- Its interval is Wilson's 95% score interval for a sample size of (1 − S) / (S × G), where G sums
  Left / (At risk × (At risk − Left)) over those months. If S is exactly 0 or 1, the size is the
  smallest At risk so far. An S that only prints as 0.0% or 100.0% isn't exactly that.
- Percentages have one decimal, and an exact half may round either way. Check compares them as printed.
- Where Observed is `-`, so are its interval and Check, and the counts are still given.
