import random
import time { Date }
import unicode
import ./export { Exports }
import ./span { Dates, Stay }

pub fn date(text: Str) -> Date { Date.parse(text) else panic("a test's date is valid") }

// An empty `ended` means that there's no end date.
pub fn dates_of(joined: Str, entered: Str, ended: Str) -> Dates {
  Dates { joined: date(joined), entered: date(entered), ended: Date.parse(ended) }
}

pub fn read_alone(bytes: [u8], as_of: Date, with_plans: Bool = false) -> Exports {
  var exports = Exports.new(as_of)
  exports.read("spans.csv", bytes, with_plans)
  exports
}

// What a spreadsheet, a web page or a joined file can leave in a cell.
pub table Unseen   | written: Str | is_space: Bool {
  space            | " "          | true
  tab              | "\t"         | true
  no_break_space   | "\u{a0}"     | true
  wide_space       | "\u{3000}"   | true
  soft_hyphen      | "\u{ad}"     | false
  zero_width_space | "\u{200b}"   | false
  word_joiner      | "\u{2060}"   | false
  direction_mark   | "\u{200e}"   | false
  direction_end    | "\u{202c}"   | false
  emoji_variation  | "\u{fe0f}"   | false
  byte_order_mark  | "\u{feff}"   | false
}

fn chars_with(property: Str) -> List<Char> {
  ranges = unicode.property_ranges(property) else panic("Unicode has this property")
  var chars = List<Char>()
  for range in ranges.chunks(2) {
    for code in range[0]..=range[1] {
      chars.push(Char.of(u32(code)) else panic("it's a character"))
    }
  }

  chars
}

pub fn all_spaces() -> List<Char> { chars_with("White_Space") }
pub fn all_invisible() -> List<Char> { chars_with("Default_Ignorable_Code_Point") }

pub fn left(entry_day: Int, last_day: Int) -> Stay {
  Stay { entry_day, last_day, is_censored: false }
}

pub fn active(entry_day: Int, last_day: Int) -> Stay {
  Stay { entry_day, last_day, is_censored: true }
}

// Turns a drawn member into a stay. It's a tuple, so that each test can draw its own range of days.
pub fn stay_of(member: (Int, Int, Bool)) -> Stay {
  (entry_day, days_watched, is_censored) = member
  Stay { entry_day, last_day: entry_day + days_watched, is_censored }
}

// A plain model that shares nothing with the program. A departure contributes its density, an
// active member the chance of lasting, and each is divided by the chance of lasting until entry.
pub fn textbook_log_likelihood(stays: [Stay], shape: F64, scale: F64) -> F64 {
  var total = 0.0
  for stay in stays {
    if stay.is_censored {
      total -= (F64(stay.last_day) / scale).pow(shape)
    } else {
      ratio = max(F64(stay.last_day), 0.5) / scale
      total += (shape / scale).ln() + (shape - 1.0) * ratio.ln() - ratio.pow(shape)
    }

    total += (F64(stay.entry_day) / scale).pow(shape)
  }

  total
}

// A gym that opened 3,000 days ago and whose records began 1,000 days ago. Members who left before
// that are missing, as they would be from a real export.
pub fn simulated_stays(seed: u64, count: Size, shape: F64, scale: F64) -> List<Stay> {
  var rng = random.new(seed), stays = List<Stay>()
  while stays.size < count {
    days_since_joining = rng.below(3000)
    entry_day = max(days_since_joining - 1000, 0)
    length = scale * (-(1.0 - rng.float()).ln()).pow(1.0 / shape)
    if length < F64(entry_day) { continue }
    stays.push(
      if length > F64(days_since_joining) {
        active(entry_day, days_since_joining)
      } else {
        left(entry_day, length.round().to_int() else panic("it's at most 3,000"))
      }
    )
  }

  stays
}
