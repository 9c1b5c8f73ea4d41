// One membership, and the rules that turn its dates into days.
import time { Date }

// A row of an export whose dates are in order.
pub data Span { place: Place, member: Text, plan: Text, dates: Dates, stay: Stay }

// Where a row is: the position of its file among those that were read, and its line in that file.
pub data Place { file: Size, line: Size }

// The dates of a membership, as the export gives them.
pub data Dates {
  joined: Date,
  entered: Date,  // when the member entered the records
  ended: Date?,
}

pub table Flaw        | message: Str {
  ends_before_joining | "the span ends before it starts"
  ends_before_entry   | "the span ends before its entry into the records"
  joins_after_export  | "the span starts after the --as-of date"
  enters_after_export | "the span enters the records after the --as-of date"
  ends_after_export   | "the span ends after the --as-of date"
}

// What the model needs of a span. Both numbers count whole days from the join date.
pub data Stay {
  entry_day: Int,  // Had the member left before this, the records wouldn't have them.
  last_day: Int,
  is_censored: Bool,
} where 0 <= entry_day <= last_day

// Whether `stay` is what these dates come to, in an export that was made on `as_of`.
pub spec fn Dates.comes_to(self, stay: Stay, as_of: Date) -> Bool {
  stay.is_censored == (@ended is none)
    and stay.last_day == (@ended else as_of).day_number() - @joined.day_number()
    and stay.entry_day == max(@entered.day_number() - @joined.day_number(), 0)
}

// The span ends no earlier than its start and its entry, and none of its dates is after the export.
pub spec fn Dates.are_in_order(self, as_of: Date) -> Bool {
  @joined <= (@ended else as_of)
    and @entered <= (@ended else as_of)
    and (@ended else as_of) <= as_of
}

// Measures the span in an export that was made on `as_of`.
pub fn Dates.stay(self, as_of: Date) -> Stay fails Flaw {
  claim succeeds == @are_in_order(as_of)
  claim if succeeds { @comes_to(result, as_of) }

  // Nobody is credited with time before the records knew of them, or after the export.
  claim if succeeds {
    result.last_day - result.entry_day <= as_of.day_number() - @entered.day_number()
  }

  if @ended is some(ended) {
    if ended < @joined { fail Flaw.ends_before_joining }
    if ended < @entered { fail Flaw.ends_before_entry }
    if ended > as_of { fail Flaw.ends_after_export }
  }

  if @joined > as_of { fail Flaw.joins_after_export }
  if @entered > as_of { fail Flaw.enters_after_export }

  Stay {
    // A member who was entered ahead of joining has been watched from the first day.
    entry_day: if @entered < @joined { 0 } else { time.days_between(@joined, @entered) },
    last_day: time.days_between(@joined, @ended else as_of),
    is_censored: @ended is none,
  }
}

// Groups hold borrows, so that choosing and dividing the spans never copies one. The closure looks
// idle, but it turns each Span into a `read Span`.
pub fn borrow_each(spans: [Span]) -> List<read Span> {
  from spans

  spans.map(span => span)
}

pub fn Span.join_day(self) -> Int { @dates.joined.day_number() }

pub spec fn Span.is_measured(self, as_of: Date) -> Bool {
  @dates.are_in_order(as_of) and @dates.comes_to(@stay, as_of)
}
