# Notes

## Open questions about the spec
- **Does a rejected span stop the run?** Here it doesn't. The other spans are fitted, the report
  says how many were rejected, and the exit code is 1.
- **When are two rows the same span?** Two members can have the same dates, so the export needs a
  member id. A member may rejoin, even on the day they left. A row that has the join date of a span
  already counted for that member, or overlaps one, is rejected, so a rejoin on the day of a 0-day
  span is too. The earlier line wins, even if the two disagree about the end, so an old export placed
  above a new one hides departures. Ids have to match exactly: `7` and `007` are two members.
- **Is a change of plan a departure?** Here every end date is one, even if the member's next span
  starts that day. If plan changes are exported as two spans, retention comes out too low.
- **Up to what day is an active member known to have stayed?** The spec gives no date, and today's
  would be wrong for an old export, so the analyst has to give the export's date.
- **What about an end date after the export's date,** as when someone has given notice? It can't be
  censored, since it has an end date, and its departure hasn't happened, so it's rejected. That
  overstates churn, since those members did stay. To count one as active, clear the end date.
- **What about a member who leaves on the day they join?** The span is valid and lasts 0 days, where
  a Weibull density is zero or infinite. The likelihood alone places that departure at half a day.
- **And one who leaves on the day they entered the records late?** That's a departure with no time
  watched. In a small group, one after a much longer stay than the rest inflates the shape, or leaves
  no fit. It could get half a day too, or be left out of the fit.
- **Should a valid but suspicious export get a warning?** Here it gets none. A placeholder date such
  as 1900-01-01 is believed, a last row that's cut off after its comma is an active member, and two
  stray quotes that form a valid cell take in the rows between them.
- **Do plans with separate shapes share a scale?** Here each plan gets its own shape and scale.
- **Must the interval never rise too?** Here it only has to stay between zero and one. Each month's
  is the one that the inverse Hessian gives, so where the data say little, an end of it may rise.

## Rules that must always hold
1. A span that ends before it starts, or before it entered the records, is rejected with its line
   number and has no effect on the fit.
2. No span is counted twice, and none is dropped without my being told.
3. A member counts as censored exactly when no end date is given.
4. Durations are whole days between calendar dates.
5. The shape and scale are the most likely ones, given censoring and late entry. If the data have no
   such fit, I'm told so and get no numbers.
6. Projected retention never rises from one month to the next.
7. Retention and its interval stay between zero and one.

## Other rules
- A member who entered the records before joining is watched from the join date.
- A row is also rejected if it has no member id, a date that can't be read, a join or entry date after
  the export, or a different number of cells from the header. Broken quoting refuses the whole file.
- Blank rows are skipped. Spaces and invisible characters around a cell's text are ignored.
- Column names and plan names ignore case, but member ids don't.
- Plans are printed in the order in which they first appear. Spans with an empty plan are fitted
  together, as "No plan".
- If a month lacks the cohort's day, its last day is used. A projection can't run past the year 9999.
- The 95% interval is symmetric in the log of the cumulative hazard.
- If the likelihood has no maximum at a shape between 0.001 and a billion, there's no fit. Nor is
  there one if it's so flat that rounding could move the best shape by 0.1%.
- If rounding ever made a projection break rule 6 or 7, that group would be reported as having no fit.
- A scale or median under 0.1 days, or of a billion or more, is printed as a power of ten.
