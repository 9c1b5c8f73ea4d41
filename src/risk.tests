import ./helpers { date, dates_of }

// Draws one span's first four months: `r` if it's at risk, `L` if it also left, and `.` otherwise.
fn months_of(joined: Str, entered: Str, ended: Str, as_of: Str = "2026-12-31") -> Text {
  tally([dates_of(joined, entered, ended)], date(as_of), 4)
    .map(month => if month.left == 1 { "L" } else if month.at_risk == 1 { "r" } else { "." })
    .join("")
}

test "leaving on a billing day belongs to the month that it finishes" {
  expect months_of("2026-02-10", "2026-02-10", "2026-03-10") == "L..."
  expect months_of("2026-02-10", "2026-02-10", "2026-03-11") == "rL.."
  expect months_of("2026-02-10", "2026-02-10", "2026-02-10") == "L..."
}

test "a month that lacks the join day uses its last, and doesn't shift the later ones" {
  expect months_of("2024-01-31", "2024-01-31", "2024-02-29") == "L..."
  expect months_of("2023-01-31", "2023-01-31", "2023-03-01") == "rL.."
  expect months_of("2024-01-31", "2024-01-31", "2024-03-31") == "rL.."
  expect months_of("2024-01-31", "2024-01-31", "", as_of: "2024-04-30") == "rrr."
}

test "a month that began before the entry into the records doesn't count" {
  expect months_of("2026-03-05", "2026-01-01", "") == "rrrr"
  expect months_of("2026-03-05", "2026-04-05", "") == ".rrr"
  expect months_of("2026-03-05", "2026-04-06", "") == "..rr"
  expect months_of("2026-03-05", "2026-04-05", "2026-04-05") == "...."
  expect months_of("2026-03-05", "2026-04-06", "2026-04-20") == "...."
}

test "a month that's unfinished at the export doesn't count, even if the member left in it" {
  expect months_of("2026-10-15", "2026-10-15", "2026-12-20") == "rr.."
  expect months_of("2026-12-10", "2026-12-10", "2026-12-10") == "...."
  expect months_of("9999-11-01", "9999-11-01", "9999-12-31", as_of: "9999-12-31") == "r..."
}

// The rules for At risk and Left in NOTES.md, tried on each span in turn. It's a plain model, so it
// must share no code with risk.stet.
fn plain_tally(spans: [Dates], as_of: Date, month: Int) -> Tally {
  var at_risk = 0, left = 0
  for dates in spans {
    start = dates.joined.plus_months(month - 1) else continue
    finish = dates.joined.plus_months(month) else continue
    if dates.entered > start or finish > as_of { continue }
    if month > 1 and dates.ended is some(ended) and ended <= start { continue }
    at_risk += 1
    if dates.ended is some(ended) and ended <= finish { left += 1 }
  }

  Tally { at_risk, left }
}

// A day near the turn of a month, where months differ, in the ten months around a leap day.
data NearTurn { month: Int, offset: Int } where 0 <= month < 10 and -4 <= offset <= 1

fn NearTurn.date(self) -> Date {
  date("2023-11-01").plus_months(@month)?.plus_days(@offset) else panic("it's in 2023 or 2024")
}

test "the tallies agree with a plain count" (
  rows: List<(NearTurn, NearTurn, NearTurn?)>,
  export_day: NearTurn,
) {
  as_of = export_day.date()
  spans = rows.map(((joined, entered, ended)) => {
    start = joined.date()
    Dates {
      joined: start,
      entered: entered.date(),
      ended: ended.map(end => max(end.date(), start)),
    }
  })

  for months in 1..=11 {
    expect tally(spans, as_of, months)
      == List.filled_by(months, at => plain_tally(spans, as_of, at + 1))
  }
}
