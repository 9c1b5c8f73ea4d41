// Chooses spans by the month of the year in which they began.
import time { Month }
import ./span { Span }

pub type JoinMonths { months: Set<Month> }

// Month numbers separated by commas, such as 12,1.
pub JoinMonths is FromText {
  misfit = "must be month numbers from 1 to 12, separated by commas"

  fn read(text: Str) -> JoinMonths? {
    var months = Set<Month>()
    for number in text.split(',') { months.add(try Month.of(try number.parse_digits(10))) }
    JoinMonths { months }
  }
}

pub JoinMonths is Shown {
  fn text(self) -> Text { @in_order().map(month => "{month}").join(",") }
}

fn JoinMonths.in_order(self) -> List<Month> { @months.keys().sorted() }

pub fn JoinMonths.names(self) -> Text {
  @in_order().map(month => time.month_names[month - 1]).join(", ")
}

pub spec fn JoinMonths.include(self, span: Span) -> Bool { @months.has(span.dates.joined.month) }

// Returns the spans that began in one of these months, in any year.
pub fn JoinMonths.keep(self, spans: [Span]) -> List<read Span> {
  from spans
  claim result == spans.filter(span => @include(span))

  var kept = List<read Span>()
  for span in spans {
    if @months.has(span.dates.joined.month) { kept.push(span) }
  }

  kept
}
