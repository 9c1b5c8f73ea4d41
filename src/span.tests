import ./helpers { date, dates_of }

// Measures a span in an export of 2026-12-31.
fn measure(joined: Str, entered: Str, ended: Str) -> Stay {
  dates_of(joined, entered, ended).stay(date("2026-12-31"))
}

test "durations are whole calendar days, leap days included" {
  expect measure("2024-02-01", "2024-02-01", "2024-03-01").last_day == 29
  expect measure("2025-02-01", "2025-02-01", "2025-03-01").last_day == 28
  expect measure("2025-02-01", "2025-02-01", "2025-02-01").last_day == 0
}

test "an active member is censored at the export, and one who left that day isn't" {
  expect measure("2026-01-01", "2026-01-01", "")
    == Stay { entry_day: 0, last_day: 364, is_censored: true }
  expect measure("2026-01-01", "2026-01-01", "2026-12-31")
    == Stay { entry_day: 0, last_day: 364, is_censored: false }
}

test "a member is watched from joining or from entry, whichever is later" {
  expect measure("2020-01-01", "2021-01-01", "").entry_day == 366
  expect measure("2020-01-01", "2019-12-20", "").entry_day == 0
  expect measure("2020-01-01", "2021-01-01", "2021-01-01")
    == Stay { entry_day: 366, last_day: 366, is_censored: false }
}

test "dates that are out of order are rejected" {
  expect measure("2025-05-02", "2025-05-01", "2025-05-01") fails :ends_before_joining
  expect measure("2020-01-01", "2025-05-02", "2025-05-01") fails :ends_before_entry
  expect measure("2027-01-01", "2026-12-01", "") fails :joins_after_export
  expect measure("2026-12-01", "2027-01-01", "") fails :enters_after_export
  expect measure(
    "2026-12-01",
    "2026-12-01",
    each("2027-01-01", "9999-12-31"),
  ) fails :ends_after_export
}
