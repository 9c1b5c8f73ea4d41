import ./helpers { date }

fn days_from(start: Str, months: Months) -> List<Int> {
  cohort = Cohort.starting_on(date(start), months) else panic("it ends before the year 10000")
  cohort.milestones.map(milestone => milestone.days)
}

test "months are calendar months" {
  expect days_from("2027-01-01", 12) == [31, 59, 90, 120, 151, 181, 212, 243, 273, 304, 334, 365]
  expect days_from("2028-01-01", 12).last() == 366
  expect days_from("2027-01-31", 3) == [28, 59, 89]
}

test "the next January is in the year after the export" {
  expect next_january(date(each("2026-01-01", "2026-12-31"))) == date("2027-01-01")
  expect next_january(date("9999-01-01")) is none
}

test "a projection can't run past the calendar" {
  expect days_from("9999-01-01", 11).last() == 334
  expect Cohort.starting_on(date("9999-01-01"), each(12, Int.max_value())) is none
}
