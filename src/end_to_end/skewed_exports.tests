// Exports that README.md warns of. With `small_export` as it is, month 12 is 39.0%.
import server/scenarios
import ../main { churn, small_export }

test "a false entry date is believed, and its sign is that too few entered late" with scenarios {
  (first, second) = each(("1900-01-01", "1900-01-01"), ("2022-03-15", "2024-06-01"))
  input = small_export
    .replace("2022-03-15,2025-01-01", "2022-03-15,{first}")
    .replace("2024-06-01,2025-01-01", "2024-06-01,{second}")
  result = churn("- --as-of 2026-12-31", input: input)
  expect result.exit_code == 0 and result.stderr == ""

  // With the true dates, 2 entered late.
  expect result.stdout.contains("4 ended, 2 active (censored), 0 entered late\n")
  expect result.stdout.contains("   12  2028-01-01   365     56.2%")
}

test "an export that's older than --as-of credits members who have since left" with scenarios {
  input = small_export.replace("2026-03-31", "active").replace("2026-04-01", "active")
  result = churn("- --as-of 2026-12-31", input: input)
  expect result.exit_code == 0 and result.stderr == ""
  expect result.stdout.contains("   12  2028-01-01   365     66.5%")
}

test "an end date with a time of day loses a departure" with scenarios {
  input = small_export.replace("2026-03-31", "2026-03-31 18:30")
  result = churn("- --as-of 2026-12-31", input: input)
  expect result.exit_code == 1
  expect result.stderr
    == "churn: line 7 rejected: ended isn't a date as YYYY-MM-DD, \"active\" or empty\n"
  expect result.stdout.contains("   12  2028-01-01   365     45.8%")
}

test "if entry always comes after joining, nothing is observed" with scenarios {
  input = small_export
    .replace("2025-01-06,2025-01-06", "2025-01-06,2025-01-07")
    .replace("2025-02-10,2025-02-10", "2025-02-10,2025-02-11")
    .replace("2025-09-01,2025-09-01", "2025-09-01,2025-09-02")
    .replace("2026-01-02,2026-01-02", "2026-01-02,2026-01-03")
  observed = """
    Month  At risk  Left  Observed  95% low  95% high  Projected  Check
        1        0     0         -        -         -      81.0%      -
        2        3     0         -        -         -      72.9%      -
        3        3     1         -        -         -      66.3%      -

    """
  expect churn("- --as-of 2026-12-31 --months 3 --observed", input: input).stdout
    .ends_with(observed)
}
