// The dates at which a new cohort's retention is projected.
import time { Date }

pub type Months = Int where it >= 1, "must be at least 1"

// The day on which the cohort has been in the gym for `month` whole months.
pub data Milestone { month: Int, date: Date, days: Int }

pub type Cohort { pub readonly start: Date, pub readonly milestones: List<Milestone> }
  claim every milestone in @milestones {
    milestone.days == milestone.date.day_number() - @start.day_number()
  }

// Returns none if it would be after the year 9999.
pub fn next_january(as_of: Date) -> Date? { Date.of(as_of.year + 1, 1, 1) }

// Returns none if the last month would end after the year 9999.
pub fn Cohort.starting_on(start: Date, months: Months) -> Cohort? {
  claim (result is not none) == (start.plus_months(months) is not none)
  claim if result is some(cohort) {
    cohort.start == start
      and cohort.milestones.size == months
      and every at, milestone in cohort.milestones {
        milestone.month == at + 1 and start.plus_months(at + 1) == milestone.date
      }
  }

  if start.plus_months(months) is none { return none }
  milestones = List.filled_by(months, at => {
    // Counting from the start each time keeps a short month from shifting the later ones.
    date = start.plus_months(at + 1) else panic("it's no later than the last month")
    Milestone { month: at + 1, date, days: time.days_between(start, date) }
  })

  Cohort { start, milestones }
}
