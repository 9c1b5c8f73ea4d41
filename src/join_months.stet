// Chooses spans by the month of the year in which they began.
import time { Month }
import ./span { Span, borrow_each }

pub type JoinMonths { months: Set<Month> }

// Month numbers separated by commas, such as 12,1.
pub JoinMonths is FromText {
  misfit = "must be month numbers from 1 to 12, separated by commas"

  fn read(text: Str) -> JoinMonths? {
    var months = Set<Month>()
    for number in text.split(',') { months.add(try Month.of(try number.parse_digits(10))) }
    JoinMonths { months }
  }
}

pub JoinMonths is Shown {
  fn text(self) -> Text { @in_order().map(month => "{month}").join(",") }
}

fn JoinMonths.in_order(self) -> List<Month> { @months.keys().sorted() }

pub fn JoinMonths.names(self) -> Text {
  @in_order().map(month => time.month_names[month - 1]).join(", ")
}

pub spec fn JoinMonths.include(self, span: Span) -> Bool { @months.has(span.dates.joined.month) }

// Returns the spans that began in one of these months, in any year.
fn JoinMonths.keep(self, spans: [Span]) -> List<read Span> {
  from spans
  claim result == spans.filter(span => @include(span))

  var kept = List<read Span>()
  for span in spans {
    if @months.has(span.dates.joined.month) { kept.push(span) }
  }

  kept
}

// What `--joined-in` makes of the counted spans. Without it, there are no months.
pub data Selection { months: JoinMonths?, kept: List<read Span>, set_aside: Int }

pub fn select(counted: [Span], joined_in: JoinMonths?) -> Selection {
  from counted

  // Each counted span is kept or set aside.
  claim identical(result.months, joined_in)
  claim if joined_in is some(months) {
    result.kept == counted.filter(span => months.include(span))
      and result.kept.size == counted.count(span => months.include(span))
      and result.set_aside == counted.count(span => not months.include(span))
  } else {
    result.kept == counted and result.set_aside == 0
  }

  kept = if joined_in is some(months) { months.keep(counted) } else { borrow_each(counted) }
  set_aside = counted.size - kept.size
  Selection { months: joined_in, kept, set_aside }
}
