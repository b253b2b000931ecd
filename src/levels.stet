// What an estimate says about the level of assessment, and how to correct it (R14 to R16).
must not panic

import ./estimates { Confidence, Estimate, Interval, PrintedRatio }

// In whole percent of market value.
pub type LegalLevel = Int where 1 <= it <= 100

// The allowed miss, in whole percent of the legal level.
pub type Tolerance = Int where 1 <= it <= 50

pub data Standard { level: LegalLevel, tolerance: Tolerance, confidence: Confidence }

// Where an interval lies against a band, and the word for that in each column of verdicts.
pub table Side | level_word: Str | relative_word: Str {
  under        | "low"           | "below"
  over         | "high"          | "above"
  within       | "within"        | "within"
  unsure       | "unsure"        | "unsure"
}

// R14
pub fn against_law(estimate: Estimate, standard: Standard) -> Side {
  side_of(estimate.interval, 100 * standard.level, standard.tolerance)
}

// R15. `overall` is the median of the whole jurisdiction.
pub fn against_jurisdiction(estimate: Estimate, overall: PrintedRatio) -> Side {
  side_of(estimate.interval, overall, 5)
}

// The band reaches `percent` percent to each side of `target`, and includes both its ends.
fn side_of(interval: Interval?, target: PrintedRatio, percent: Tolerance) -> Side {
  bounds = interval else return :unsure

  // These are in millionths, so that the band's ends aren't rounded.
  (bottom, top) = (target * (100 - percent), target * (100 + percent))
  (lower, upper) = (100 * bounds.lower, 100 * bounds.upper)
  if upper < bottom { return :under }
  if lower > top { return :over }
  if bottom <= lower and upper <= top { :within } else { :unsure }
}

// R16, in ten-thousandths. Returns none unless the level is low or high.
pub fn correcting_factor(estimate: Estimate, standard: Standard) -> Int? {
  if against_law(estimate, standard) is :within | :unsure { return none }
  (400_000_000 * standard.level + estimate.doubled_median) / (2 * estimate.doubled_median)
}
