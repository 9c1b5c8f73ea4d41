// Projects a new cohort's retention from a fit.
import extra/dual { Dual }
import ./cohort { Cohort, Milestone }
import ./percent { Percent, normal_95 }
import ./weibull { Fit, NoFit }

// The share of the cohort that remains at a milestone, with its 95% interval.
pub data Retention { milestone: Milestone, expected: Percent, low: Percent, high: Percent }
  where low <= expected <= high

// These rules are on the rounded figures, since those are what the analyst reads.
pub data Projection { months: List<Retention> }
  where every at in 1..months.size { months[at].expected <= months[at - 1].expected }

// Returns none if the hazard isn't a number.
fn percent_remaining(log_hazard: F64) -> Percent? { percent.of_share((-log_hazard.exp()).exp()) }

// The interval is symmetric in the log of the cumulative hazard. Any value of that gives a share
// between zero and one, so nothing has to be cut off.
fn retention_at(fit: Fit, milestone: Milestone) -> Retention? {
  [log_shape, log_scale] = Dual.variables([fit.log_shape, fit.log_scale])
  log_hazard = log_shape.exp() * (F64(milestone.days).ln() - log_scale)
  margin = normal_95 * fit.covariance.standard_error(log_hazard.d)

  expected = try percent_remaining(log_hazard.v)
  low = try percent_remaining(log_hazard.v + margin)
  high = try percent_remaining(log_hazard.v - margin)
  if not (low <= expected <= high) { return none }
  Retention { milestone, expected, low, high }
}

fn Projection.of_months(take months: List<Retention>) -> Projection fails NoFit {
  for at in 1..months.size {
    if months[at].expected > months[at - 1].expected { fail NoFit.unsound_projection }
  }

  Projection { months }
}

// Exact arithmetic would always keep the rules, but the prover knows too little of exp and ln.
// So the figures are checked, and a projection that broke a rule would be refused.
pub fn project(fit: Fit, cohort: Cohort) -> Projection fails NoFit {
  claim never panics  // This includes the rules on Percent, Retention and Projection.
  claim if succeeds {
    result.months.map(month => month.milestone) == cohort.milestones
  }

  Projection.of_months(cohort.milestones.map(milestone => {
    retention_at(fit, milestone) else fail NoFit.unsound_projection
  }))
}
