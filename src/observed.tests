// Takes each month's (at risk, left), and gives its "low retained high".
fn figures(months: [(Int, Int)]) -> List<Text> {
  Observed.of_tallies(months.map(((at_risk, left)) => Tally { at_risk, left })).months
    .map(month => {
      if month.estimate is some(it) { "{it.low} {it.retained} {it.high}" } else { "-" }
    })
}

// Newcombe (1998), "Two-sided confidence intervals for the single proportion", has these four.
test "with nobody cut off, the interval is Wilson's for the whole cohort" {
  expect figures([(263, 100), (163, 82)])[1] == "25.5 30.8 36.6"
  expect figures([(148, 133)]) == ["6.2 10.1 16.0"]
  expect figures([(20, 20)]) == ["0.0 0.0 16.1"]
  expect figures([(29, 28)]) == ["0.6 3.4 17.2"]
}

test "at exactly 0 or 1, the size is the smallest number at risk so far" {
  expect figures([(3, 0), (2, 0), (30, 0)])
    == ["43.9 100.0 100.0", "34.2 100.0 100.0", "34.2 100.0 100.0"]
  expect figures([(3, 3), (30, 1), (2, 0)]) == ["0.0 0.0 56.1", "0.0 0.0 56.1", "0.0 0.0 65.8"]
}

test "a share that only rounds to 0 or 1 keeps its own sample size" {
  expect figures([(2, 0), (1_000_000, 1)])[1] == "100.0 100.0 100.0"

  // A third to the power of 2,000 is too small for a float.
  expect figures(List.filled(2000, (3, 2)))[20..].all(month => month == "0.0 0.0 0.0")
}

test "there's no estimate from the first month with nobody at risk onward" {
  expect figures([(3, 0), (0, 0), (5, 1)]) == ["43.9 100.0 100.0", "-", "-"]
  expect figures([(0, 0), (5, 1)]) == ["-", "-"]
}

test "observed retention never rises, and lies within its interval" (months: List<(u32, u32)>) {
  tallies = months.map(((stayed, left)) => Tally { at_risk: Int(stayed) + left, left })
  var previous: Percent = 100
  for month in Observed.of_tallies(tallies).months {
    estimate = month.estimate else continue
    expect 0 <= estimate.low <= estimate.retained <= estimate.high <= 100
    expect estimate.retained <= previous
    previous = estimate.retained
  }
}

test "a projection at either end of the interval is within it" {
  estimate = Estimate { retained: 50.0, low: 40.0, high: 60.0 }
  expect estimate.check(39.9) == :too_low
  expect estimate.check(each(40.0, 50.0, 60.0)) == :within
  expect estimate.check(60.1) == :too_high
}
