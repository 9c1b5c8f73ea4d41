import ./helpers { active, left }

test "a member entered late if that was even one day after joining" {
  stays = [left(0, 0), left(0, 9), left(1, 1), active(0, 9), active(1, 9), left(2, 9)]
  expect counts("Plan a", stays) == "Plan a: 4 ended, 2 active (censored), 3 entered late"
}

test "a number of days is never printed as zero, or as a screenful of digits" {
  expect days((412.34).ln()) == "412.3 days"
  expect days(-1000.0) == "10^-434.3 days"
  expect days(1000.0) == "10^434.3 days"
}

test "days are written out from a tenth up to a billion" {
  (count, text) = each(
    (0.0999, "10^-1.0 days"),
    (0.1001, "0.1 days"),
    (100_000.0, "100000.0 days"),
    (999_999_999.0, "999999999.0 days"),
    (1_000_000_001.0, "10^9.0 days"),
  )
  expect days(count.ln()) == text
}
