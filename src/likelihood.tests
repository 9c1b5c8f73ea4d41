import extra/dual
import ./helpers { active, left, textbook_log_likelihood }

fn sample_stays() -> List<Stay> {
  [left(0, 30), left(0, 0), left(200, 450), left(900, 900), active(0, 0), active(400, 700)]
}

fn sample() -> Likelihood {
  Likelihood.of_stays(sample_stays()) else panic("some were watched")
}

test "it differs from the textbook formula by a constant" {
  shape = each(0.2, 1.0, 3.5)
  scale = each(40.0, 2000.0)
  change = sample().log_at(shape.ln(), scale.ln()) - sample().log_at(0.0, (300.0).ln())
  expected = textbook_log_likelihood(sample_stays(), shape, scale)
    - textbook_log_likelihood(sample_stays(), 1.0, 300.0)
  expect (change - expected).abs() < 1e-8
}

test "the likelihood is level at the best scale, and there it's the profile" {
  likelihood = sample()
  log_shape = each(-2.0, 0.0, 1.5)
  log_scale = likelihood.best_log_scale(log_shape)
  [shape_input, scale_input] = dual.Dual.variables([log_shape, log_scale])
  gradient = likelihood.log_at(shape_input, scale_input).d
  expect gradient[1].abs() < 1e-10
  expect (gradient[0] - dual.derivative(x => likelihood.profile(x), log_shape)).abs() < 1e-10
}

test "there's no likelihood if nobody was watched" {
  expect Likelihood.of_stays([active(0, 0), active(9, 9), left(5, 5)]) is none
}
