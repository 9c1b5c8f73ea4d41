import ./helpers { date, dates_of }

fn span_on(line: Size, member: Str, joined: Str, ended: Str) -> Span {
  dates = dates_of(joined, joined, ended)
  Span {
    place: Place { file: 0, line },
    member,
    plan: "",
    dates,
    stay: dates.stay(date("2026-12-31")),
  }
}

fn roster_with_ann() -> Roster {
  var roster = Roster.new(date("2026-12-31"))
  roster.add(span_on(2, "ann", "2025-03-01", "2025-06-01"))
  roster
}

test "a repeat or an overlap is refused, with the line that was counted" {
  var roster = roster_with_ann()
  (joined, ended, has_different_end) = each(
    ("2025-03-01", "2025-06-01", false),
    ("2025-03-01", "", true),
    ("2025-03-01", "2025-03-01", true),
    ("2025-05-31", "2025-08-01", false),
    ("2025-01-01", "2025-03-02", false),
    ("2025-01-01", "", false),
    ("2025-04-01", "2025-04-01", false),
  )
  expect roster.add(span_on(3, "ann", joined, ended)) fails AlreadyCounted {
    place: Place { file: 0, line: 2 },
    has_different_end,
  }

  expect roster.spans.size == 1
}

test "a member may rejoin on the day they left, and spans may come in any order" {
  var roster = roster_with_ann()
  roster.add(span_on(3, "ann", "2025-06-01", ""))
  roster.add(span_on(4, "ann", "2024-01-01", "2025-03-01"))
  expect roster.spans.map(span => span.place.line) == [2, 3, 4]
  expect roster.add(span_on(5, "ann", "2026-01-01", "")) fails AlreadyCounted {
    place: Place { file: 0, line: 3 },
    has_different_end: false,
  }
}

test "two members with the same dates are both counted" {
  var roster = roster_with_ann()
  roster.add(span_on(3, each("bo", "Ann"), "2025-03-01", "2025-06-01"))
  expect roster.spans.size == 2
}
