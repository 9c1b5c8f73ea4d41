// The percentages and 95% intervals that the projected and the observed tables both show.

pub type Tenths = Decimal(1)
pub type Percent = Tenths where 0 <= it <= 100

// 95% of a normal distribution is within this many standard deviations of its mean.
pub const normal_95 = 1.959963984540054

// Returns none unless the share rounds to a figure from 0% to 100%.
pub fn of_share(share: F64) -> Percent? {
  Percent.of(try Tenths.from_float(100.0 * share, :half_up))
}
