import random
import ./helpers { active, date, left, simulated_stays, stay_of }
import ./span { Stay }
import ./weibull { Covariance }

fn january(months: Int) -> Cohort {
  Cohort.starting_on(date("2027-01-01"), months) else panic("it ends before the year 10000")
}

test "at the scale, 1/e remain, and the interval comes from the scale's error alone" {
  covariance = Covariance { shape_error: 0.7, shared_error: 0.03, scale_error: 0.04 }
  fit = Fit { log_shape: (2.0).ln(), log_scale: (365.0).ln(), covariance }
  year = project(fit, january(12)).months[11]

  // The margin is 1.96 * 2 * 0.05, and the ends are exp(-exp(margin)) and exp(-exp(-margin)).
  expect "{year.low} {year.expected} {year.high}" == "29.6 36.8 44.0"
}

test "about 95% of intervals hold the true retention after a year" {
  truth = 100.0 * (-(365.0 / 500.0).pow(0.8)).exp()
  var held = 0
  for seed in 0..300 {
    year = project(weibull.fit(simulated_stays(u64(seed), 150, 0.8, 500.0)), january(12)).months[11]
    if F64(year.low.units) <= 10.0 * truth <= F64(year.high.units) { held += 1 }
  }

  expect 275 <= held <= 295  // That's 285, give or take 2.6 standard deviations.
}

test "a fit that isn't finite is refused, without a panic" {
  (nan, infinity) = (F64.nan(), F64.infinity())
  (log_shape, log_scale, scale_error) = each(
    (nan, 6.0, 0.1),
    (0.0, nan, 0.1),
    (0.0, 6.0, nan),
    (infinity, 6.0, 0.1),
    (0.0, infinity, 0.1),
  )
  covariance = Covariance { shape_error: 0.1, shared_error: 0.0, scale_error }
  expect project(Fit { log_shape, log_scale, covariance }, january(12)) fails :unsound_projection
}

fn months_with(percents: [Percent]) -> List<Retention> {
  milestone = january(1).milestones[0]
  percents.map(expected => Retention { milestone, expected, low: 0, high: 100 })
}

test "retention that rises is refused, and retention that stays level isn't" {
  expect Projection.of_months(months_with([50.0, 50.1, 40.0])) fails :unsound_projection
  expect Projection.of_months(months_with([50.0, 40.0, 40.1])) fails :unsound_projection
  expect Projection.of_months(months_with([50.0, 50.0, 0.0, 0.0])) succeeds
}

// This also fails if the projection is refused, which no fit of real stays should lead to.
fn expect_sound_projection(fit: Fit) {
  var previous: Percent = 100
  for month in project(fit, january(120)).months {
    expect 0 <= month.low <= month.expected <= month.high <= 100
    expect month.expected <= previous
    previous = month.expected
  }
}

// The mix of tiny and huge spans gives extreme shapes and very wide intervals.
type Days = Int where 0 <= it <= 1_800_000

test "whatever the data, retention never rises and stays in range" (
  members: List<(Days, Days, Bool)>,
) {
  stays = members.map(member => stay_of(member))

  // These two give any sample a maximum, so every run gets as far as a projection.
  expect_sound_projection(weibull.fit(stays + [left(0, 1), active(0, 3_600_001)]))

  fit = weibull.fit(stays) catch _ { return }
  expect_sound_projection(fit)
}

// A few stays that are bunched around one day, which may be the first or thousands of years on.
fn extreme_stays(edit rng: random.Rng) -> List<Stay> {
  bunch = (10).pow(rng.below(7)) - 1
  List.filled_by(2 + rng.below(4), _ => {
    last_day = if rng.below(5) == 0 { rng.below(3_000_000) } else { bunch + rng.below(4) }
    entry_day = if rng.below(3) == 0 { 0 } else { max(last_day - rng.below(4), 0) }
    Stay { entry_day, last_day, is_censored: rng.below(4) == 0 }
  })
}

test "thousands of extreme samples reach a projection, and none is refused there" {
  var rng = random.new(1), fits = List<Fit>()
  for _ in 0..4000 {
    fits.push(weibull.fit(extreme_stays(edit rng)) catch _ { continue })
  }

  for fit in fits { expect_sound_projection(fit) }

  // The samples have to reach each kind of extreme fit, or the test would show little.
  expect fits.size >= 2900
  expect fits.count(fit => fit.log_shape.exp() < 0.1) >= 20
  expect fits.count(fit => fit.log_shape.exp() > 1000.0) >= 700
  expect fits.count(fit => fit.covariance.shape_error > 10.0) >= 10
}
