// What an estimate says about the level of assessment, and how to correct it (R14 to R16).
must not panic

import ./estimates {
  Confidence, Estimate, Interval, PrintedRatio, interval_holds_median, is_estimate_of, k_of,
  lower_of, upper_of,
}
import ./ratios { round }
import ./summary { Valuation, m2_among, median_of }

// In whole percent of market value.
pub type LegalLevel = Int where 1 <= it <= 100

// The allowed miss, in whole percent of the legal level.
pub type Tolerance = Int where 1 <= it <= 50

pub data Standard { level: LegalLevel, tolerance: Tolerance, confidence: Confidence }

// Where an interval lies against a band, and the word for that in each column of verdicts.
pub table Side | level_word: Str | relative_word: Str {
  under        | "low"           | "below"
  over         | "high"          | "above"
  within       | "within"        | "within"
  unsure       | "unsure"        | "unsure"
}

// R14
pub fn against_law(estimate: Estimate, standard: Standard) -> Side {
  side_of(estimate.interval, 100 * standard.level, standard.tolerance)
}

// R15. `overall` is the median of the whole jurisdiction.
pub fn against_jurisdiction(estimate: Estimate, overall: PrintedRatio) -> Side {
  side_of(estimate.interval, overall, 5)
}

// The band reaches `percent` percent to each side of `target`, and includes both its ends.
fn side_of(interval: Interval?, target: PrintedRatio, percent: Tolerance) -> Side {
  bounds = interval else return :unsure

  // These are in millionths, so that the band's ends aren't rounded.
  (bottom, top) = (target * (100 - percent), target * (100 + percent))
  (lower, upper) = (100 * bounds.lower, 100 * bounds.upper)
  if upper < bottom { return :under }
  if lower > top { return :over }
  if bottom <= lower and upper <= top { :within } else { :unsure }
}

// R16, in ten-thousandths. Returns none unless the level is low or high.
pub fn correcting_factor(estimate: Estimate, standard: Standard) -> Int? {
  if against_law(estimate, standard) is :within | :unsure { return none }
  (400_000_000 * standard.level + estimate.doubled_median) / (2 * estimate.doubled_median)
}

// R14's verdict on some used sales.
pub spec fn level_of(used: [Valuation], standard: Standard) -> Side {
  if k_of(used.size, standard.confidence) == 0 { return :unsure }

  (lower, upper) = (lower_of(used, standard.confidence), upper_of(used, standard.confidence))
  start = standard.level * (100 - standard.tolerance)
  end = standard.level * (100 + standard.tolerance)
  if upper < start { return :under }
  if lower > end { return :over }
  if start <= lower <= end and start <= upper <= end { :within } else { :unsure }
}

// R15's, where `overall` is the printed median of `*`.
pub spec fn relative_of(used: [Valuation], confidence: Confidence, overall: Int) -> Side {
  if k_of(used.size, confidence) == 0 { return :unsure }

  (lower, upper) = (100 * lower_of(used, confidence), 100 * upper_of(used, confidence))
  (start, end) = (95 * overall, 105 * overall)
  if upper < start { return :under }
  if lower > end { return :over }
  if start <= lower <= end and start <= upper <= end { :within } else { :unsure }
}

// R16's figure, where there is one.
pub spec fn factor_of(used: [Valuation], level: Int) -> Int {
  round(200_000_000 * level, m2_among(used))
}

// P9. A line is only called low or high if it has an interval, and all of that, with its median, is
// on that side of the band.
pub proof fn level_is_sure(used: [Valuation], standard: Standard) {
  spec confidence = standard.confidence
  claim if level_of(used, standard) is :under {
    k_of(used.size, confidence) > 0
      and lower_of(used, confidence)
        <= median_of(used)
        <= upper_of(used, confidence)
        < standard.level * (100 - standard.tolerance)
  }

  claim if level_of(used, standard) is :over {
    k_of(used.size, confidence) > 0
      and standard.level * (100 + standard.tolerance)
        < lower_of(used, confidence)
        <= median_of(used)
        <= upper_of(used, confidence)
  }

  if k_of(used.size, confidence) > 0 { interval_holds_median(used, confidence) }
}

// P9, for below and above.
pub proof fn relative_is_sure(used: [Valuation], confidence: Confidence, overall: Int) {
  claim if relative_of(used, confidence, overall) is :under {
    k_of(used.size, confidence) > 0
      and every bound in [lower_of(used, confidence), upper_of(used, confidence)] {
        100 * bound < 95 * overall
      }
  }

  claim if relative_of(used, confidence, overall) is :over {
    k_of(used.size, confidence) > 0
      and every bound in [lower_of(used, confidence), upper_of(used, confidence)] {
        100 * bound > 105 * overall
      }
  }

  if k_of(used.size, confidence) > 0 { interval_holds_median(used, confidence) }
}

// P10. Even after rounding, a factor raises low assessments and lowers high ones.
pub proof fn factor_corrects(used: [Valuation], standard: Standard) {
  require used.size <= Size.max_items()
  claim if level_of(used, standard) is :under { factor_of(used, standard.level) > 10_000 }
  claim if level_of(used, standard) is :over { factor_of(used, standard.level) < 10_000 }

  level_is_sure(used, standard)
}

// The code's verdicts and factor are those of the rules.
pub proof fn follows_the_rules(found: Estimate, used: [Valuation], standard: Standard) {
  require is_estimate_of(found, used, standard.confidence)
  claim against_law(found, standard) == level_of(used, standard)
  claim every overall: PrintedRatio {
    against_jurisdiction(found, overall) == relative_of(used, standard.confidence, overall)
  }

  claim (correcting_factor(found, standard) is not none)
    == (level_of(used, standard) is :under | :over)
  claim if correcting_factor(found, standard) is some(factor) {
    factor == factor_of(used, standard.level) >= 0
  }

  if k_of(used.size, standard.confidence) > 0 { interval_holds_median(used, standard.confidence) }
}
