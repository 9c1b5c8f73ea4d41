// Fits a Weibull model by maximum likelihood.
import extra/dual
import ./likelihood { Likelihood }
import ./span { Stay }

// The scale is in days. It's kept as a log, since a small shape can put it beyond a float's range.
pub data Fit { log_shape: F64, log_scale: F64 }

pub table NoFit   | message: Str {
  no_departures   | "no counted span has ended"
  nobody_watched  | "every span ends on the day that it enters the records"
  shape_too_large | "the departures are all bunched at the longest stay, so the shape has no estimate"
  shape_too_small | "departures fall off faster than any Weibull curve after such late entries"
}

// If the likelihood is still rising at either of these shapes, it's taken to have no maximum.
const smallest_shape = 0.001
const largest_shape = 1e9
const log_shape_tolerance = 1e-11

// The log hazard is linear in the shape and one other parameter, so the profile likelihood is
// concave in the shape. Its slope changes sign at most once, and bisection can't miss the maximum.
fn best_log_shape(likelihood: Likelihood) -> F64 {
  var low = smallest_shape.ln(), high = largest_shape.ln()
  if not is_rising(likelihood, low) { fail NoFit.shape_too_small }
  if is_rising(likelihood, high) { fail NoFit.shape_too_large }

  while high - low > log_shape_tolerance {
    middle = (low + high) / 2.0
    if is_rising(likelihood, middle) { low = middle } else { high = middle }
  }

  (low + high) / 2.0
}

fn is_rising(likelihood: Likelihood, log_shape: F64) -> Bool {
  dual.derivative(x => likelihood.profile(x), log_shape) > 0.0
}

pub fn fit(stays: [Stay]) -> Fit fails NoFit {
  if stays.all(stay => stay.is_censored) { fail NoFit.no_departures }
  likelihood = Likelihood.of_stays(stays) else fail NoFit.nobody_watched
  log_shape = best_log_shape(likelihood)
  Fit { log_shape, log_scale: likelihood.best_log_scale(log_shape) }
}

// The log of the day by which half of a cohort has left.
pub fn Fit.log_median(self) -> F64 { @log_scale + (2.0).ln().ln() / @log_shape.exp() }
