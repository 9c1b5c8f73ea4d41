// Fits a Weibull model by maximum likelihood.
import extra/dual { Dual }
import ./likelihood { Likelihood }
import ./span { Stay }

// The scale is in days. It's kept as a log, since a small shape can put it beyond a float's range.
pub data Fit { log_shape: F64, log_scale: F64, covariance: Covariance }

// The covariance of (log shape, log scale), as the entries of a triangular matrix L for which it's
// L times L transposed. In this form, rounding can't make a variance negative.
pub data Covariance {
  shape_error: F64,   // the standard error of the log shape
  shared_error: F64,  // the part of the log scale's error that moves with the shape's
  scale_error: F64,   // the rest of the log scale's error
}

pub table NoFit      | message: Str {
  no_departures      | "no counted span has ended"
  nobody_watched     | "no member was watched for any length of time"
  unwatched_exit     | "a member left on the day of entering the records, after a longer stay than any that was watched"
  shape_too_large    | "the departures are all bunched at the longest stay that was watched"
  shape_too_small    | "churn falls too steeply as members stay, even for a shape of 0.001"
  flat_maximum       | "the likelihood is too flat for a maximum to be found"
  unsound_projection | "the projected retention was lost in rounding"
}

// If the likelihood is still rising at either of these shapes, it's taken to have no maximum.
const smallest_shape = 0.001
const largest_shape = 1e9
const log_shape_tolerance = 1e-11

// How far from a fitted log shape the likelihood has to be clearly sloping up to it.
const log_shape_bracket = 0.001

// The log hazard is linear in the shape and one other parameter, so the profile likelihood is
// concave in the shape. Its slope changes sign at most once, and bisection can't miss the maximum.
fn best_log_shape(likelihood: Likelihood) -> F64 {
  var low = smallest_shape.ln(), high = largest_shape.ln()
  if is_clearly_falling(likelihood, low) { fail NoFit.shape_too_small }
  if is_clearly_rising(likelihood, high) {
    fail if likelihood.has_exit_past_watch { NoFit.unwatched_exit } else { NoFit.shape_too_large }
  }

  while high - low > log_shape_tolerance {
    middle = (low + high) / 2.0
    if slope(likelihood, middle) > 0.0 { low = middle } else { high = middle }
  }

  // Where the likelihood is almost level, rounding alone can change the slope's sign.
  found = (low + high) / 2.0
  if not is_clear_maximum(likelihood, found) { fail NoFit.flat_maximum }
  found
}

fn is_clear_maximum(likelihood: Likelihood, log_shape: F64) -> Bool {
  is_clearly_rising(likelihood, log_shape - log_shape_bracket)
    and is_clearly_falling(likelihood, log_shape + log_shape_bracket)
}

fn is_clearly_rising(likelihood: Likelihood, log_shape: F64) -> Bool {
  slope(likelihood, log_shape) > likelihood.slope_noise(log_shape)
}

fn is_clearly_falling(likelihood: Likelihood, log_shape: F64) -> Bool {
  slope(likelihood, log_shape) < -likelihood.slope_noise(log_shape)
}

fn slope(likelihood: Likelihood, log_shape: F64) -> F64 {
  dual.derivative(x => likelihood.profile(x), log_shape)
}

// Inverts the negated Hessian of the log-likelihood. Returns none unless that's positive definite.
fn Covariance.of_hessian(hessian: [[F64; 2]; 2]) -> Covariance? {
  scale_information = -hessian[1][1]
  scale_per_shape = hessian[0][1] / scale_information
  shape_information = -hessian[0][0] - hessian[0][1] * scale_per_shape
  if not (scale_information > 0.0 and shape_information > 0.0) { return none }

  shape_error = 1.0 / shape_information.sqrt()
  Covariance {
    shape_error,
    shared_error: scale_per_shape * shape_error,
    scale_error: 1.0 / scale_information.sqrt(),
  }
}

// The delta method: the standard error of a function of (log shape, log scale), given its gradient.
pub fn Covariance.standard_error(self, gradient: [F64; 2]) -> F64 {
  (gradient[0] * @shape_error + gradient[1] * @shared_error).hypot(gradient[1] * @scale_error)
}

fn hessian_at(likelihood: Likelihood, log_shape: F64, log_scale: F64) -> [[F64; 2]; 2] {
  inputs = Dual.variables(Dual.variables([log_shape, log_scale]))
  gradient = likelihood.log_at(inputs[0], inputs[1]).d
  [gradient[0].d, gradient[1].d]
}

pub fn fit(stays: [Stay]) -> Fit fails NoFit {
  if stays.all(stay => stay.is_censored) { fail NoFit.no_departures }
  likelihood = Likelihood.of_stays(stays) else fail NoFit.nobody_watched
  log_shape = best_log_shape(likelihood)
  log_scale = likelihood.best_log_scale(log_shape)
  covariance =
    Covariance.of_hessian(hessian_at(likelihood, log_shape, log_scale)) else fail NoFit.flat_maximum
  Fit { log_shape, log_scale, covariance }
}

// The log of the day by which half of a cohort has left.
pub fn Fit.log_median(self) -> F64 { @log_scale + (2.0).ln().ln() / @log_shape.exp() }
