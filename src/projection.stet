// Projects a new cohort's retention from a fit.
import extra/dual { Dual }
import ./cohort { Cohort, Milestone }
import ./weibull { Fit }

type Tenths = Decimal(1)
pub type Percent = Tenths where 0 <= it <= 100

// The share of the cohort that remains at a milestone, with its 95% interval.
pub data Retention { milestone: Milestone, expected: Percent, low: Percent, high: Percent }
  where low <= expected <= high

// These rules are on the rounded figures, since those are what the analyst reads.
pub data Projection { months: List<Retention> }
  where every at in 1..months.size { months[at].expected <= months[at - 1].expected }

// 95% of a normal distribution is within this many standard deviations of its mean.
const normal_95 = 1.959963984540054

fn percent_remaining(log_hazard: F64) -> Percent {
  Tenths.from_float(100.0 * (-log_hazard.exp()).exp(), :half_up) else panic("a fit is finite")
}

// The interval is symmetric in the log of the cumulative hazard. Any value of that gives a share
// between zero and one, so nothing has to be cut off.
fn retention_at(fit: Fit, milestone: Milestone) -> Retention {
  [log_shape, log_scale] = Dual.variables([fit.log_shape, fit.log_scale])
  log_hazard = log_shape.exp() * (F64(milestone.days).ln() - log_scale)
  margin = normal_95 * fit.covariance.standard_error(log_hazard.d)

  Retention {
    milestone,
    expected: percent_remaining(log_hazard.v),
    low: percent_remaining(log_hazard.v + margin),
    high: percent_remaining(log_hazard.v - margin),
  }
}

pub fn project(fit: Fit, cohort: Cohort) -> Projection {
  Projection { months: cohort.milestones.map(milestone => retention_at(fit, milestone)) }
}
