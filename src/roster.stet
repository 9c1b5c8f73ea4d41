// The spans that are counted. A roster can't hold the same span twice.
import sorted { SortedMap }
import time { Date }
import ./span { Dates, Place, Span }

// The failure for a span that repeats or overlaps the one at `place`.
pub data AlreadyCounted {
  place: Place,
  has_different_end: Bool,  // The two share a join date, but disagree about the end.
}

// Where one member's spans are in the roster, by the day numbers of their join dates.
type Timeline = SortedMap<Int, Size>

pub type Roster {
  pub readonly as_of: Date,  // the day of the export
  pub readonly spans: List<Span> = [],
  timelines: Map<Text, Timeline> = Map(),  // by member
}
  // Each span's days, and whether it's censored, come from its own dates.
  claim every span in @spans { span.is_measured(@as_of) }

  // No two spans of a member begin on the same date, or share any time.
  claim every later in 0..@spans.size {
    every earlier in 0..later { not is_counted_twice(@spans[earlier], @spans[later]) }
  }

  // Each member's timeline has all of their spans, and nothing else.
  claim every at, span in @spans {
    @timelines.get(span.member) is some(own) and own.value_of(span.join_day()) == at
  }
  claim every member, own in @timelines {
    own.is_valid() and every entry in own.entries() {
      entry.value < @spans.size
        and @spans[entry.value].member == member
        and @spans[entry.value].join_day() == entry.key
    }
  }

// The member is in the gym from the join date up to, but not including, the end date.
spec fn covers(dates: Dates, day: Date) -> Bool {
  dates.joined <= day and not (dates.ended is some(ended) and ended <= day)
}

// If two spans share any day, then they share the later of their join dates.
pub spec fn overlap(a: Dates, b: Dates) -> Bool {
  a.joined == b.joined or covers(a, b.joined) or covers(b, a.joined)
}

spec fn is_counted_twice(a: Span, b: Span) -> Bool {
  a.member == b.member and overlap(a.dates, b.dates)
}

spec fn disagree_on_end(a: Span, b: Span) -> Bool {
  a.member == b.member and a.dates.joined == b.dates.joined and a.dates.ended != b.dates.ended
}

// Of the spans that `refused` clashes with, the one at `place` has the earliest join date.
spec fn is_earliest_clash(spans: [Span], refused: Span, place: Place) -> Bool {
  any named in spans {
    named.place == place and is_counted_twice(named, refused) and every other in spans {
      if is_counted_twice(other, refused) { named.dates.joined <= other.dates.joined }
    }
  }
}

// Whatever the day, a roster has a member in the gym at most once.
pub proof fn no_day_is_counted_twice(roster: Roster, earlier: Size, later: Size, day: Date) {
  require earlier < later < roster.spans.size
  require roster.spans[earlier].member == roster.spans[later].member
  claim not (covers(roster.spans[earlier].dates, day) and covers(roster.spans[later].dates, day))
}

// Whether `second` is a new membership, which began after `first` and no sooner than its end.
fn follows(first: Dates, second: Dates) -> Bool {
  first.joined < second.joined and first.ended is some(ended) and ended <= second.joined
}

fn clash(a: Dates, b: Dates) -> Bool { not (follows(a, b) or follows(b, a)) }

pub fn Roster.new(as_of: Date) -> Roster { Roster { as_of } }

// The position of the span with the earliest join date, among those that `span` clashes with.
fn Roster.earliest_clash(self, span: Span) -> Size? {
  claim (result is none) == every counted in @spans { not is_counted_twice(counted, span) }
  claim if result is some(at) {
    at < @spans.size and is_counted_twice(@spans[at], span) and every other in @spans {
      if is_counted_twice(other, span) { @spans[at].dates.joined <= other.dates.joined }
    }
  }

  // A member's spans don't overlap, so only the two beside this join date need to be looked at.
  own = try @timelines.get(span.member)
  before = own.iter().at_most(span.join_day()).descending().first()?.value
  if before is some(at) and clash(@spans[at].dates, span.dates) { return at }
  after = own.iter().greater_than(span.join_day()).first()?.value
  if after is some(at) and clash(@spans[at].dates, span.dates) { return at }
  none
}

pub fn Roster.add(edit self, take span: Span) fails AlreadyCounted {
  proved require span.is_measured(@as_of)

  // A span is refused only if it would be counted twice, and otherwise it's added once.
  claim fails == any counted in old @spans { is_counted_twice(counted, old span) }
  claim @spans == if succeeds { old @spans + [old span] } else { old @spans }
  claim if fails AlreadyCounted(refusal) { is_earliest_clash(@spans, old span, refusal.place) }

  // A different end is never passed off as a repeat, whatever else the span clashes with.
  claim if fails AlreadyCounted(refusal) {
    refusal.has_different_end == any counted in @spans { disagree_on_end(counted, old span) }
  }

  if @earliest_clash(span) is some(at) {
    counted = @spans[at]
    fail AlreadyCounted {
      place: counted.place,
      has_different_end: counted.dates.joined == span.dates.joined
        and counted.dates.ended != span.dates.ended,
    }
  }

  _ = @timelines.get_or_insert(span.member, SortedMap.new()).put(span.join_day(), @spans.size)
  @spans.push(span)
}
