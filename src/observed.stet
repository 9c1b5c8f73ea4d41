// The retention that the records show by themselves, and how a projection compares with it.
import ./percent { Percent, normal_95 }
import ./risk { Tally }

// The share that stayed through a month, with its 95% interval.
pub data Estimate { retained: Percent, low: Percent, high: Percent } where low <= retained <= high

// There's no estimate from the first month with nobody at risk onward.
pub data Observation { tally: Tally, estimate: Estimate? }

// As with a projection, these rules are on the rounded figures.
pub data Observed { months: List<Observation> }
  where every at in 1..months.size { never_rises(months[at - 1].estimate, months[at].estimate) }

fn never_rises(earlier: Estimate?, later: Estimate?) -> Bool {
  some(now) = later else return true
  earlier is some(before) and now.retained <= before.retained
}

// What the months so far come to.
type Survival {
  share: F64 = 1.0,
  greenwood_sum: F64 = 0.0,
  smallest_at_risk: Int = Int.max_value(),

  // `share` can't tell these, since a long product may underflow to zero.
  has_any_left: Bool = false,
  has_emptied: Bool = false,  // In some month, all who were at risk left.
}

fn Survival.add(edit self, tally: Tally) {
  require tally.at_risk > 0

  (at_risk, left) = (F64(tally.at_risk), F64(tally.left))
  @share *= (at_risk - left) / at_risk
  @smallest_at_risk = min(@smallest_at_risk, tally.at_risk)
  if tally.left > 0 { @has_any_left = true }
  if tally.left == tally.at_risk {
    @has_emptied = true
  } else {
    @greenwood_sum += left / (at_risk * (at_risk - left))
  }
}

// One over the sample size, which stays finite however small the share is.
fn Survival.inverse_size(self) -> F64 {
  if @has_emptied or not @has_any_left { return 1.0 / F64(@smallest_at_risk) }
  @share * @greenwood_sum / (1.0 - @share)
}

// The interval is Wilson's score interval.
fn Survival.estimate(self) -> Estimate {
  weight = normal_95 * normal_95 * @inverse_size()
  middle = @share + weight / 2.0
  margin = (weight * @share * (1.0 - @share) + weight * weight / 4.0).sqrt()
  Estimate {
    retained: percent_or_panic(@share),
    low: percent_or_panic((middle - margin) / (1.0 + weight)),
    high: percent_or_panic((middle + margin) / (1.0 + weight)),
  }
}

fn percent_or_panic(share: F64) -> Percent {
  percent.of_share(share) else panic("a share and its Wilson interval are between 0 and 1")
}

pub fn Observed.of_tallies(tallies: [Tally]) -> Observed {
  claim result.months.map(month => month.tally) == tallies
  claim every at, month in result.months {
    (month.estimate is none) == tallies[..at + 1].any(tally => tally.at_risk == 0)
  }

  var months = List<Observation>(), survival = Survival {}, has_gap = false
  for tally in tallies {
    if tally.at_risk == 0 { has_gap = true }
    if not has_gap { survival.add(tally) }
    months.push(Observation { tally, estimate: if has_gap { none } else { survival.estimate() } })
  }

  Observed { months }
}

pub table Verdict | label: Str {
  too_high        | "too high"
  too_low         | "too low"
  within          | "within"
}

pub fn Estimate.check(self, projected: Percent) -> Verdict {
  claim (result == :within) == (@low <= projected <= @high)
  claim if result == :too_high { projected > @retained }
  claim if result == :too_low { projected < @retained }

  if projected > @high { :too_high } else if projected < @low { :too_low } else { :within }
}
