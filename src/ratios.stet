// From one sale to its assessment ratio (R1 to R3).
must not panic

import time

// A price or an assessed value, in whole currency units.
pub type Amount = Int where 1 <= it <= 999_999_999_999

// The change in prices, in basis points per month.
pub type Rate = Int where -500 <= it <= 500

pub type StudyDate = time.Date where 1900 <= it.year <= 2199

// The next three ranges aren't limits of their own. They hold all that the ranges above can give.
pub type Months = Int where -3599 <= it <= 3599
pub type AdjustedPrice = Int where 1 <= it <= 181_000_000_000_000

// Assessed value over adjusted price, in millionths.
pub type Ratio = Int where 1 <= it <= 1_000_000_000_000_000_000

// SPEC.md's Round(a/b), in which halves go up. Only claims use it.
pub spec fn round(a: Int, b: Int) -> Int {
  if b > 0 { (2 * a + b).floor_div(2 * b) } else { 0 }
}

// R1. The result is negative for a sale after the valuation date's month.
pub fn months_between(sold: StudyDate, valued: StudyDate) -> Months {
  claim result == (12 * valued.year + valued.month) - (12 * sold.year + sold.month)

  12 * (valued.year - sold.year) + valued.month - sold.month
}

// R2. Returns none if the adjusted price would be below 1.
pub fn adjust(price: Amount, rate: Rate, months: Months) -> AdjustedPrice? {
  // P2
  claim (result is none) == (price * (10_000 + rate * months) < 5000)
  claim if result is some(a) {
    20_000 * a <= 2 * price * (10_000 + rate * months) + 10_000 < 20_000 * (a + 1)
  }

  // A flat market, or a sale in the valuation month, leaves the price as it was.
  claim if rate == 0 or months == 0 { result == price }

  scaled = price * (10_000 + rate * months)
  if scaled < 5000 { return none }
  (scaled + 5000) / 10_000
}

// R3. Returns none if the ratio would be 0.
pub fn ratio_of(assessed: Amount, adjusted: AdjustedPrice) -> Ratio? {
  claim (result is none) == (round(1_000_000 * assessed, adjusted) == 0)
  claim if result is some(ratio) { ratio == round(1_000_000 * assessed, adjusted) }

  millionths = (2_000_000 * assessed + adjusted) / (2 * adjusted)
  if millionths == 0 { return none }
  millionths
}
