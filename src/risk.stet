// Counts the spans that were at risk, and those that left, in each month of membership. A span's
// months run from its own join date, since members leave on billing days.
import time { Date }
import ./span { Dates }

// Dates run from the year 0 to 9999, so a claim about this many months covers all of any span's.
const months_in_calendar = 10_000 * 12

pub data Tally { at_risk: Size, left: Size } where left <= at_risk

// The month's start and finish are both within the time that the records cover.
spec fn is_covered(dates: Dates, month: Int, as_of: Date) -> Bool {
  1 <= month <= months_in_calendar
    and dates.joined.plus_months(month - 1) is some(start)
    and dates.joined.plus_months(month) is some(finish)
    and dates.entered <= start
    and finish <= as_of
}

// Ending on the join date counts as leaving during month 1, so nobody has ended by "month 0".
spec fn has_ended_by(dates: Dates, month: Int) -> Bool {
  1 <= month <= months_in_calendar
    and dates.ended is some(ended)
    and dates.joined.plus_months(month) is some(finish)
    and ended <= finish
}

pub spec fn is_at_risk(dates: Dates, month: Int, as_of: Date) -> Bool {
  is_covered(dates, month, as_of) and not has_ended_by(dates, month - 1)
}

pub spec fn leaves(dates: Dates, month: Int, as_of: Date) -> Bool {
  is_at_risk(dates, month, as_of) and has_ended_by(dates, month)
}

// The fewest calendar months after `joined` that reach `day`, which is 0 for an earlier day.
fn months_to_reach(joined: Date, day: Date) -> Size {
  claim every months in 0..=months_in_calendar {
    if joined.plus_months(months) is some(date) { (day <= date) == (result <= months) }
  }

  if day <= joined { return 0 }
  apart = joined.year_month().months_until(day.year_month())
  if day.with_day(joined.day) < day { apart + 1 } else { apart }
}

// The most calendar months after `joined` that don't go past `day`, which is 0 for an earlier day.
fn months_finished(joined: Date, day: Date) -> Size {
  claim result <= months_in_calendar
  claim every months in 1..=months_in_calendar {
    (joined.plus_months(months) is some(date) and date <= day) == (months <= result)
  }

  if day <= joined { return 0 }
  apart = joined.year_month().months_until(day.year_month())
  if day.with_day(joined.day) <= day { apart } else { apart - 1 }
}

// The months in which a span is at risk, and whether it left in the last of them. There are none
// if `last` is before `first`.
data MonthsAtRisk { first: Size, last: Size, has_left: Bool }

fn MonthsAtRisk.of_dates(dates: Dates, as_of: Date) -> MonthsAtRisk {
  claim every month: Int {
    is_at_risk(dates, month, as_of) == (result.first <= month <= result.last)
  }

  claim every month: Int {
    leaves(dates, month, as_of)
      == (result.has_left and result.first <= month and month == result.last)
  }

  first = months_to_reach(dates.joined, dates.entered) + 1
  finished = months_finished(dates.joined, as_of)
  if dates.ended is some(ended) {
    leaving_month = max(months_to_reach(dates.joined, ended), 1)
    if leaving_month <= finished {
      return MonthsAtRisk { first, last: leaving_month, has_left: true }
    }
  }

  MonthsAtRisk { first, last: finished, has_left: false }
}

// How many spans are first at risk in a month, and how many are last at risk in it, either because
// they left or because they're cut off.
data Turnover { arrived: Size = 0, left: Size = 0, cut_off: Size = 0 }

spec fn arrives(dates: Dates, month: Int, as_of: Date) -> Bool {
  is_at_risk(dates, month, as_of) and not is_at_risk(dates, month - 1, as_of)
}

// The member stayed through this month, and the export came before the next one finished. That
// isn't the same as being censored, since they may have an end date in the unfinished month.
spec fn is_cut_off(dates: Dates, month: Int, as_of: Date) -> Bool {
  is_at_risk(dates, month, as_of)
    and not leaves(dates, month, as_of)
    and not is_at_risk(dates, month + 1, as_of)
}

spec fn Turnover.counts(self, spans: [Dates], month: Int, as_of: Date) -> Bool {
  @arrived == spans.count(dates => arrives(dates, month, as_of))
    and @left == spans.count(dates => leaves(dates, month, as_of))
    and @cut_off == spans.count(dates => is_cut_off(dates, month, as_of))
}

// Only a span's first and last months are marked, so a long one costs no more than a short one.
fn turnover(spans: [Dates], as_of: Date, months: Size) -> List<Turnover> {
  claim result.size == months and every at, change in result { change.counts(spans, at + 1, as_of) }

  var changes = List.filled(months, Turnover {})
  for done, dates in spans {
    invariant every at, change in changes { change.counts(spans[..done], at + 1, as_of) }

    at_risk = MonthsAtRisk.of_dates(dates, as_of)
    if at_risk.last < at_risk.first { continue }
    if at_risk.first <= months { changes[at_risk.first - 1].arrived += 1 }
    if at_risk.last <= months {
      edit last = changes[at_risk.last - 1]
      if at_risk.has_left { last.left += 1 } else { last.cut_off += 1 }
    }
  }

  changes
}

proof fn at_risk_carries_over(spans: [Dates], month: Int, as_of: Date) {
  claim spans.count(dates => is_at_risk(dates, month + 1, as_of))
    == spans.count(dates => is_at_risk(dates, month, as_of))
      - spans.count(dates => leaves(dates, month, as_of))
      - spans.count(dates => is_cut_off(dates, month, as_of))
      + spans.count(dates => arrives(dates, month + 1, as_of))
}

spec fn Tally.counts(self, spans: [Dates], month: Int, as_of: Date) -> Bool {
  @at_risk == spans.count(dates => is_at_risk(dates, month, as_of))
    and @left == spans.count(dates => leaves(dates, month, as_of))
}

// Returns a tally for each of the first `months` months, in an export that was made on `as_of`.
pub fn tally(spans: [Dates], as_of: Date, months: Size) -> List<Tally> {
  claim result.size == months and every at, month in result { month.counts(spans, at + 1, as_of) }

  var tallies = List<Tally>(), staying = 0
  for done, change in turnover(spans, as_of, months) {
    invariant tallies.size == done

    // Those who stayed through the last month are this month's at risk, apart from its arrivals.
    invariant staying
      == spans.count(dates => is_at_risk(dates, done + 1, as_of))
        - spans.count(dates => arrives(dates, done + 1, as_of))

    proof at_risk_carries_over(spans, done + 1, as_of)
    at_risk = staying + change.arrived
    tallies.push(Tally { at_risk, left: change.left })
    staying = at_risk - change.left - change.cut_off
  }

  tallies
}

// A span leaves at most once, and isn't at risk again.
pub proof fn nobody_leaves_twice(dates: Dates, month: Int, later: Int, as_of: Date) {
  require month < later and leaves(dates, month, as_of)
  claim not is_at_risk(dates, later, as_of) and not leaves(dates, later, as_of)
}

// Nobody is credited with time before the records knew of them, or after the export, and nobody
// who is still active is said to have left.
pub proof fn only_records_count(dates: Dates, as_of: Date, months: Size, at: Size) {
  require at < months
  claim if tally([dates], as_of, months)[at].at_risk > 0 {
    dates.joined.plus_months(at) is some(start)
      and dates.joined.plus_months(at + 1) is some(finish)
      and dates.entered <= start < finish <= as_of
  }

  claim if dates.ended is none { tally([dates], as_of, months)[at].left == 0 }
}
