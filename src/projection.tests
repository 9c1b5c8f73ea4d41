import ./helpers { date, simulated_stays }
import ./span { Stay }
import ./weibull { Covariance }

fn january(months: Int) -> Cohort {
  Cohort.plan(date("2027-01-01"), months) else panic("it ends before the year 10000")
}

test "at the scale, 1/e remain, and the interval comes from the scale's error alone" {
  covariance = Covariance { shape_error: 0.7, shared_error: 0.03, scale_error: 0.04 }
  fit = Fit { log_shape: (2.0).ln(), log_scale: (365.0).ln(), covariance }
  year = project(fit, january(12)).months[11]

  // The margin is 1.96 * 2 * 0.05, and the ends are exp(-exp(margin)) and exp(-exp(-margin)).
  expect "{year.low} {year.expected} {year.high}" == "29.6 36.8 44.0"
}

test "about 95% of intervals hold the true retention after a year" {
  truth = 100.0 * (-(365.0 / 500.0).pow(0.8)).exp()
  var held = 0
  for seed in 0..300 {
    year = project(weibull.fit(simulated_stays(u64(seed), 150, 0.8, 500.0)), january(12)).months[11]
    if F64(year.low.units) <= 10.0 * truth <= F64(year.high.units) { held += 1 }
  }

  expect 275 <= held <= 295  // That's 285, give or take 2.6 standard deviations.
}

// The mix of tiny and huge spans gives extreme shapes and very wide intervals.
type Days = Int where 0 <= it <= 1_800_000
data Member { entry_day: Days, days_watched: Days, is_censored: Bool }

test "whatever the data, retention never rises and stays in range" (members: List<Member>) {
  stays = members.map(member => Stay {
    entry_day: member.entry_day,
    last_day: member.entry_day + member.days_watched,
    is_censored: member.is_censored,
  })

  fit = weibull.fit(stays) catch _ { return }

  var previous: Percent = 100
  for month in project(fit, january(120)).months {
    expect 0 <= month.low <= month.expected <= month.high <= 100
    expect month.expected <= previous
    previous = month.expected
  }
}
