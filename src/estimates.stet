// The median of a group of sales, with its confidence interval (R13).
must not panic

import ./median { DoubledMedian, doubled_median }
import ./ratios { Ratio, round }
import ./summary { Valuation, m2_among, median_of }

// `z` is in thousandths.
pub table Confidence | z: Int {
  ninety             | 1645
  ninety_five        | 1960
}

// A ratio as the reports print it, in ten-thousandths.
pub type PrintedRatio = Int where 0 <= it <= 10_000_000_000_000_000

pub data Interval { lower: PrintedRatio, upper: PrintedRatio }

// `interval` is none if there are too few sales to reach the confidence.
pub data Estimate { doubled_median: DoubledMedian, interval: Interval? }

pub fn Estimate.median(self) -> PrintedRatio { (@doubled_median + 100) / 200 }

// R13's test of a k, among n ratios.
spec fn is_wide_enough(k: Int, n: Int, confidence: Confidence) -> Bool {
  z = if confidence is :ninety_five { 1960 } else { 1645 }
  d = n + 1 - 2 * k
  k >= 1 and d > 0 and 1_000_000 * d * d >= z * z * n
}

// The largest k that passes, or 0 if there's none.
pub spec fn k_of(n: Int, confidence: Confidence) -> Int {
  opaque

  claim result == 0 or is_wide_enough(result, n, confidence)
  claim every k in result + 1..n + 1 { not is_wide_enough(k, n, confidence) }

  range_list(0, n + 1).find_last_where(k => is_wide_enough(k, n, confidence)) else 0
}

// R13's xk.
spec fn x(used: [Valuation], k: Int) -> Int {
  if used.size > Size.max_items() { return 0 }  // No list that a program holds is that long.
  used.map(sale => sale.ratio).sorted().get(k - 1) else 0
}

// R13's bounds, where there's a k.
pub spec fn lower_of(used: [Valuation], confidence: Confidence) -> Int {
  round(x(used, k_of(used.size, confidence)), 100)
}

pub spec fn upper_of(used: [Valuation], confidence: Confidence) -> Int {
  round(x(used, used.size + 1 - k_of(used.size, confidence)), 100)
}

pub spec fn is_estimate_of(found: Estimate, used: [Valuation], confidence: Confidence) -> Bool {
  found.doubled_median == m2_among(used)
    and (found.interval is none) == (k_of(used.size, confidence) == 0)
    and if found.interval is some(bounds) {
      bounds.lower == lower_of(used, confidence) and bounds.upper == upper_of(used, confidence)
    }
}

pub proof fn bounds_ignore_order(a: [Valuation], b: [Valuation], confidence: Confidence) {
  require is_permutation(a, b)
  claim lower_of(a, confidence) == lower_of(b, confidence)
  claim upper_of(a, confidence) == upper_of(b, confidence)
}

// P8
pub proof fn interval_holds_median(used: [Valuation], confidence: Confidence) {
  require k_of(used.size, confidence) > 0
  claim lower_of(used, confidence) <= median_of(used) <= upper_of(used, confidence)
}

// Returns none if the figures are suppressed (R9).
pub fn estimate(used: [Valuation], minimum: Int, confidence: Confidence) -> Estimate? {
  require minimum >= 1
  claim (result is none) == (used.size < minimum)
  claim if result is some(found) { is_estimate_of(found, used, confidence) }

  if used.size < minimum { return none }

  ascending = used.map(sale => sale.ratio).sorted()
  Estimate {
    doubled_median: doubled_median(ascending),
    interval: interval_of(ascending, confidence),
  }
}

fn interval_of(ascending: [Ratio], confidence: Confidence) -> Interval? {
  rank = try bound_rank(ascending.size, confidence)
  Interval {
    lower: as_printed(ascending[rank - 1]),
    upper: as_printed(ascending[ascending.size - rank]),
  }
}

// R13's k, which is each bound's place from its own end, counting from 1. The search goes outward
// from the middle, and takes about √count steps.
fn bound_rank(count: Int, confidence: Confidence) -> Int? {
  require 0 <= count <= Size.max_items()
  claim (result is none) == (k_of(count, confidence) == 0)
  claim if result is some(rank) { rank == k_of(count, confidence) }

  needed = i128(confidence.z * confidence.z) * count
  for rank in reverse 1..count / 2 + 1 {
    // Every larger rank was too narrow, so the first that passes is the largest.
    invariant k_of(count, confidence) < rank

    span = i128(count + 1 - 2 * rank)
    prove is_wide_enough(rank, count, confidence) == (1_000_000 * span * span >= needed)
    if 1_000_000 * span * span >= needed { return rank }
  }

  none
}

fn as_printed(ratio: Ratio) -> PrintedRatio { (ratio + 50) / 100 }
