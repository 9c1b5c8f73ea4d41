// Counts the spans that were at risk, and those that left, in each month of membership. A span's
// months run from its own join date, since members leave on billing days.
import time { Date }
import ./span { Dates }

pub data Tally { at_risk: Size, left: Size } where left <= at_risk

// The fewest calendar months after `joined` that reach `day`, which is 0 for an earlier day.
fn months_to_reach(joined: Date, day: Date) -> Size {
  if day <= joined { return 0 }
  apart = joined.year_month().months_until(day.year_month())
  if day.with_day(joined.day) < day { apart + 1 } else { apart }
}

// The most calendar months after `joined` that don't go past `day`, which is 0 for an earlier day.
fn months_finished(joined: Date, day: Date) -> Size {
  if day <= joined { return 0 }
  apart = joined.year_month().months_until(day.year_month())
  if day.with_day(joined.day) <= day { apart } else { apart - 1 }
}

// The months in which a span is at risk, and whether it left in the last of them. There are none
// if `last` is before `first`.
data Exposure { first: Size, last: Size, has_left: Bool }

fn Exposure.of_dates(dates: Dates, as_of: Date) -> Exposure {
  first = months_to_reach(dates.joined, dates.entered) + 1
  finished = months_finished(dates.joined, as_of)
  if dates.ended is some(ended) {
    // Ending on the join date counts as leaving during month 1.
    leaving_month = max(months_to_reach(dates.joined, ended), 1)
    if leaving_month <= finished {
      return Exposure { first, last: leaving_month, has_left: true }
    }
  }

  Exposure { first, last: finished, has_left: false }
}

// How many spans are first at risk in a month, and how many are last at risk in it.
data Turnover { arrived: Size = 0, left: Size = 0, censored: Size = 0 }

// Only a span's first and last months are marked, so a long one costs no more than a short one.
fn turnover(spans: [Dates], as_of: Date, months: Size) -> List<Turnover> {
  var changes = List.filled(months, Turnover {})
  for dates in spans {
    exposure = Exposure.of_dates(dates, as_of)
    if exposure.last < exposure.first { continue }
    if exposure.first <= months { changes[exposure.first - 1].arrived += 1 }
    if exposure.last <= months {
      edit last = changes[exposure.last - 1]
      if exposure.has_left { last.left += 1 } else { last.censored += 1 }
    }
  }

  changes
}

// Returns a tally for each of the first `months` months, in an export that was made on `as_of`.
pub fn tally(spans: [Dates], as_of: Date, months: Size) -> List<Tally> {
  var tallies = List<Tally>(), staying = 0
  for change in turnover(spans, as_of, months) {
    at_risk = staying + change.arrived
    tallies.push(Tally { at_risk, left: change.left })
    staying = at_risk - change.left - change.censored
  }

  tallies
}
