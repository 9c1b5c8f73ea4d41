import ./helpers { date, read_alone }

fn chosen(text: Str) -> JoinMonths {
  JoinMonths.read(text) else panic("a test's months are valid")
}

test "months are named once each, in calendar order" {
  expect chosen(each("12,1", "1,12", "12,1,12", "01,12")).names() == "January, December"
  expect chosen("10,9,2").names() == "February, September, October"
}

test "anything but month numbers and commas is refused" {
  expect JoinMonths.read(each("0", "13", "1,13", "99999999999999999999", "-1", "+1", "1.0")) is none
  expect JoinMonths.read(each("", ",", "1,", ",1", "1,,2", "1, 2", " 1", "1-3", "January")) is none
}

test "any list of months reads back as it's printed" (first: Month, others: List<Month>) {
  months = JoinMonths { months: Set.of([first] + others) }
  expect chosen("{months}") == months
}

test "a span is kept by the month of its join date, in any year, and by no other date" {
  text = """
    member,joined,entered,ended
    a,2025-12-31,2026-01-01,2026-01-31
    b,2026-01-01,2025-12-01,2026-02-01
    c,2026-02-01,2026-02-01,
    d,2019-01-31,2025-06-01,
    """
  spans = read_alone(text, date("2026-12-31")).roster.spans
  expect chosen("1").keep(spans).map(span => span.member) == ["b", "d"]
  expect chosen("2,12").keep(spans).map(span => span.member) == ["a", "c"]
  expect chosen("6").keep(spans).is_empty()
}
