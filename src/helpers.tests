import time { Date }
import ./span { Stay }

pub fn date(text: Str) -> Date { Date.parse(text) else panic("a test's date is valid") }

pub fn left(entry_day: Int, last_day: Int) -> Stay {
  Stay { entry_day, last_day, is_censored: false }
}

pub fn active(entry_day: Int, last_day: Int) -> Stay {
  Stay { entry_day, last_day, is_censored: true }
}

// A plain model that shares nothing with the program. A departure contributes its density, an
// active member the chance of lasting, and each is divided by the chance of lasting until entry.
pub fn textbook_log_likelihood(stays: [Stay], shape: F64, scale: F64) -> F64 {
  var total = 0.0
  for stay in stays {
    if stay.is_censored {
      total -= (F64(stay.last_day) / scale).pow(shape)
    } else {
      ratio = max(F64(stay.last_day), 0.5) / scale
      total += (shape / scale).ln() + (shape - 1.0) * ratio.ln() - ratio.pow(shape)
    }

    total += (F64(stay.entry_day) / scale).pow(shape)
  }

  total
}
