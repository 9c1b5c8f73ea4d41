// The log-likelihood of a Weibull model, for stays with right censoring and late entry.
//
// With shape k and scale s, the cumulative hazard at day t is H(t) = (t / s)^k, and the share that
// remains is exp(-H(t)). Every stay contributes H(entry) - H(last), which is the log of the chance
// of lasting until its last day, given that it lasted until its entry. A departure also contributes
// the log of the hazard on its last day.
//
// The formulas are generic, so that dual numbers give their derivatives. They take the logs of the
// shape and scale, which keeps both positive, and they leave out terms that depend on neither.
import extra/dual { Elementary }
import ./span { Stay }

// A stretch of a stay during which a departure would have been recorded.
type Exposure {
  log_end: F64,
  log_start_over_end: F64?,  // none if it starts at day 0, which has no log
}

// Times are fractions of the last day on which anyone was watched, so no power of one overflows.
pub type Likelihood {
  log_unit: F64,
  departures: F64,
  log_departure_sum: F64,
  log_departure_magnitude: F64,  // the same sum without its signs
  exposures: List<Exposure>,
  // Whether anyone left after that last day, which only a departure on the day of entry can do.
  pub readonly has_exit_past_watch: Bool,
}

// The hazard at day 0 is zero or infinite, so a departure on the join date is put at half a day.
fn exit_time(stay: Stay) -> F64 {
  if stay.last_day == 0 and not stay.is_censored { 0.5 } else { F64(stay.last_day) }
}

// ln(a / b). Dividing first would lose most of its digits when the two are close.
fn log_ratio(a: F64, b: F64) -> F64 {
  if a < b { -((b - a) / a).log1p() } else { ((a - b) / b).log1p() }
}

// Returns none if no member was watched for any length of time.
pub fn Likelihood.of_stays(stays: [Stay]) -> Likelihood? {
  watched = stays.filter(stay => exit_time(stay) > F64(stay.entry_day))
  unit = exit_time(try watched.max_by(stay => exit_time(stay)))
  log_departures =
    stays.filter_map(stay => if stay.is_censored { none } else { log_ratio(exit_time(stay), unit) })

  Likelihood {
    log_unit: unit.ln(),
    departures: F64(log_departures.size),
    log_departure_sum: log_departures.sum(),
    log_departure_magnitude: log_departures.sum(log_time => log_time.abs()),
    exposures: watched.map(stay => Exposure {
      log_end: log_ratio(exit_time(stay), unit),
      log_start_over_end: if stay.entry_day == 0 {
        none
      } else {
        log_ratio(F64(stay.entry_day), exit_time(stay))
      },
    }),
    has_exit_past_watch: log_departures.any(log_time => log_time > 0.0),
  }
}

// Adds up end^shape - start^shape. expm1 keeps the digits that subtracting the two would lose.
fn Likelihood.total_exposure<T: Elementary>(self, shape: T) -> T {
  var total: T = 0.0
  for exposure in @exposures {
    from_joining = (shape * exposure.log_end).exp()
    total += if exposure.log_start_over_end is some(log_fraction) {
      -from_joining * (shape * log_fraction).expm1()
    } else {
      from_joining
    }
  }

  total
}

pub fn Likelihood.log_at<T: Elementary>(self, log_shape: T, log_scale: T) -> T {
  shape = log_shape.exp()
  log_unit_hazard = shape * (@log_unit - log_scale)  // This is ln H(unit).
  @departures * (log_shape + log_unit_hazard)
    + shape * @log_departure_sum
    - log_unit_hazard.exp() * @total_exposure(shape)
}

// For a given shape, the most likely scale is the one that expects as many departures as were seen.
pub fn Likelihood.best_log_scale(self, log_shape: F64) -> F64 {
  shape = log_shape.exp()
  @log_unit + (@total_exposure(shape) / @departures).ln() / shape
}

// The profile log-likelihood, which is `log_at` at the shape's best scale, less a constant.
pub fn Likelihood.profile<T: Elementary>(self, log_shape: T) -> T {
  shape = log_shape.exp()
  @departures * (log_shape - @total_exposure(shape).ln()) + shape * @log_departure_sum
}

// A generous estimate of the rounding error in the profile's slope. Near a maximum, that slope is a
// difference of sums of about this magnitude, and each term that's added may round once more.
pub fn Likelihood.slope_noise(self, log_shape: F64) -> F64 {
  magnitude = @departures + log_shape.exp() * @log_departure_magnitude
  roundings = F64(@exposures.size) + @departures + 8.0  // The 8 is for those within a term.
  4.0 * F64.epsilon() * roundings * magnitude
}
