import ./helpers { active, left, simulated_stays, stay_of, textbook_log_likelihood }

// The 6-MP arm of Freireich's leukemia trial, whose Weibull fit is in many textbooks.
fn freireich() -> List<Stay> {
  [6, 6, 6, 7, 10, 13, 16, 22, 23].map(day => left(0, day))
    + [6, 9, 10, 11, 17, 19, 20, 25, 32, 32, 34, 35].map(day => active(0, day))
}

test "it matches a published fit of censored data" {
  model = fit(freireich())
  expect (model.log_shape.exp() - 1.354).abs() < 0.001
  expect (model.log_scale.exp() - 33.77).abs() < 0.01
  expect (model.log_median().exp() - 25.76).abs() < 0.01
}

test "it recovers the truth from late entries, which a fit that ignores them doesn't" {
  shape = each(0.6, 1.0, 1.8)
  stays = simulated_stays(1, 4000, shape, 500.0)
  model = fit(stays)
  expect (model.log_shape - shape.ln()).abs() < 0.06
  expect (model.log_scale - (500.0).ln()).abs() < 0.1
  expect fit(stays.map(stay => Stay { ..stay, entry_day: 0 })).log_scale - (500.0).ln() > 0.1
}

test "data with no most likely model are refused" {
  expect fit([]) fails :no_departures
  expect fit([active(0, 100), active(5, 900)]) fails :no_departures
  expect fit([left(10, 10), active(0, 0)]) fails :nobody_watched
  expect fit([left(0, 100)]) fails :shape_too_large
  expect fit([left(0, 0), left(0, 0)]) fails :shape_too_large
  expect fit([left(0, 365), left(30, 365), active(0, 200)]) fails :shape_too_large
  expect fit([left(100, 101), left(100, 102), active(100, 3000)]) fails :shape_too_small
}

fn refusal(stays: [Stay]) -> Str {
  _ = fit(stays) catch reason { return reason.message }
  panic("these stays have no fit")
}

test "a refusal names the cause that's really there" {
  expect refusal([left(0, 30), left(0, 60), active(0, 90), left(1827, 1827)])
    == "a member left on the day of entering the records, after a longer stay than any that was watched"
  expect refusal([left(0, 0)] + List.filled(30_000, active(1, 3000)))
    == "churn falls too steeply as members stay, even for a shape of 0.001"
  expect refusal([left(10, 10), active(0, 0)]) == "no member was watched for any length of time"
}

// The log-likelihood at this shape's best scale, less a constant.
fn textbook_profile(stays: [Stay], shape: F64) -> F64 {
  days = stays.filter(stay => not stay.is_censored).map(last_time)
  exposure = stays.sum(stay => last_time(stay).pow(shape) - F64(stay.entry_day).pow(shape))
  days.sum(day => shape.ln() + shape * day.ln() - exposure.ln())
}

fn last_time(stay: Stay) -> F64 {
  max(F64(stay.last_day), if stay.is_censored { 0.0 } else { 0.5 })
}

// What each reason's message says of a few short stays, which rounding can't affect.
fn is_true_of(reason: NoFit, stays: [Stay]) -> Bool {
  departures = stays.filter(stay => not stay.is_censored)
  watched = stays.filter(stay => last_time(stay) > F64(stay.entry_day))
  match reason {
    :no_departures => departures.is_empty()
    :nobody_watched => watched.is_empty()
    :unwatched_exit => departures.any(departure => {
      departure.entry_day == departure.last_day
        and watched.all(stay => stay.last_day < departure.last_day)
    })
    :shape_too_large => departures.all(departure => {
      watched.map(stay => stay.last_day).max() == departure.last_day
    })
    :shape_too_small => textbook_profile(stays, 0.001) > textbook_profile(stays, 0.002)
    :flat_maximum | :unsound_projection => false
  }
}

test "whatever reason is given for having no fit, it's true of the data" {
  var kinds = List<Stay>()
  for last_day in [0, 1, 2, 30] {
    for entry_day in [0, 1, 2, 30].filter(day => day <= last_day) {
      kinds += [left(entry_day, last_day), active(entry_day, last_day)]
    }
  }

  stays = [each(kinds), each(kinds), each(kinds)]
  _ = fit(stays) catch reason { expect is_true_of(reason, stays) }
}

test "a maximum that's lost in rounding is refused, and gets no interval" {
  day = each(240_000, 1_000_000, 3_000_000)
  expect fit([left(day, day), left(day, day + 1)]) fails :flat_maximum
}

test "rounding that builds up over many spans doesn't make a maximum" {
  day = each(100_000, 240_000, 1_000_000, 2_000_000, 3_000_000)
  stays = List.filled(20_000, left(day, day)) + List.filled(20_000, left(day, day + 1))
  expect fit(stays) fails :flat_maximum
}

test "a real maximum is refused only if it's too flat to place within 0.1%" {
  model = fit([left(10_000, 10_000), left(10_001, 10_001), left(10_000, 10_002)])
  expect (model.log_shape.exp() - 0.5).abs() < 0.0005

  stays = [left(240_000, 240_000), left(240_001, 240_001), left(240_000, 240_002)]
  expect fit(stays) fails :flat_maximum
}

// The best shape here is about 12 ln(day / 1000) / ln(1,000,000)^2.
test "the smallest shape is 0.001" {
  expect (fit([left(1017, 1017), active(1, 1_000_000)]).log_shape.exp() - 0.00106).abs() < 1e-6
  expect fit([left(1015, 1015), active(1, 1_000_000)]) fails :shape_too_small
}

// The best shape here is about the number of members times the last day.
test "the largest shape is a billion" {
  stays = [left(0, 2_999_999)] + List.filled(339, left(0, 3_000_000))
  expect (fit(stays[..330]).log_shape.exp() / 9.9e8 - 1.0).abs() < 1e-6
  expect fit(stays) fails :shape_too_large
}

// The likelihood of these rises all the way to a shape of 0, but more gently the later the day is.
test "departures at both ends of the one day that was watched never get a fit" {
  copies = each(1, 3, 50)
  var day = 1
  while day < 3_650_000 {
    stays = List.filled(copies, left(day, day)) + List.filled(copies, left(day, day + 1))
    expect fit(stays) fails _
    day += 1 + day / 50
  }
}

// With two departures at its end for one at its start, the day has a maximum. For a late day,
// shape / day there tends to the x for which 1 / (1 - e^-x) - 1 / x is 2 / 3.
test "a maximum within the one day that was watched is found, however late that day is" {
  day = each(10_000, 240_000, 1_000_000, 3_000_000)
  model = fit([left(day, day), left(day, day + 1), left(day, day + 1)])
  expect (model.log_shape.exp() / F64(day) - 2.149).abs() < 0.001
}

test "departures a day apart give a very large shape, without overflow" {
  model = fit([left(0, 3_000_000), left(0, 3_000_001)])
  expect (model.log_shape.exp() / 7.198e6 - 1.0).abs() < 0.001
  expect (model.log_median().exp() - 3_000_000.5).abs() < 0.5
}

type Days = Int where 0 <= it <= 4000

test "no nearby model is more likely, by the textbook formula" (members: List<(Days, Days, Bool)>) {
  // Every generated sample has a maximum, thanks to these three.
  stays = [left(0, 20), left(0, 300), active(0, 8001)] + members.map(member => stay_of(member))

  model = fit(stays)
  shape = model.log_shape.exp()
  scale = model.log_scale.exp()
  best = textbook_log_likelihood(stays, shape, scale)
  for shape_step in [0.5, 0.999, 1.0, 1.001, 2.0] {
    for scale_step in [0.5, 0.999, 1.0, 1.001, 2.0] {
      expect textbook_log_likelihood(stays, shape * shape_step, scale * scale_step) <= best
    }
  }
}

test "the covariance is the inverse of the negated Hessian" {
  // The inverse of [[2, -1], [-1, 3]] is [[0.6, 0.2], [0.2, 0.4]].
  covariance = Covariance.of_hessian([[-2.0, 1.0], [1.0, -3.0]]) else panic("it's a maximum")
  (gradient, variance) = each(([1.0, 0.0], 0.6), ([0.0, 1.0], 0.4), ([1.0, -2.0], 1.4))
  expect (covariance.standard_error(gradient).powi(2) - variance).abs() < 1e-12
}

test "a point that isn't a strict maximum has no covariance" {
  expect Covariance.of_hessian([[-1.0, 1.0], [1.0, -1.0]]) is none
  expect Covariance.of_hessian([[-1.0, 0.0], [0.0, each(0.0, 1.0, F64.nan())]]) is none
}

test "the standard errors match the published ones" {
  covariance = fit(freireich()).covariance
  expect (covariance.standard_error([1.0, 0.0]) - 0.278).abs() < 0.001
  expect (covariance.standard_error([0.0, 1.0]) - 0.273).abs() < 0.001
}
