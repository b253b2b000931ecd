// The median of a group of sales, with its confidence interval (R13).
must not panic

import ./median { DoubledMedian, doubled_median }
import ./ratios { Ratio }
import ./summary { Valuation }

// `z` is in thousandths.
pub table Confidence | z: Int {
  ninety             | 1645
  ninety_five        | 1960
}

// A ratio as the reports print it, in ten-thousandths.
pub type PrintedRatio = Int where 0 <= it <= 10_000_000_000_000_000

pub data Interval { lower: PrintedRatio, upper: PrintedRatio }

// `interval` is none if there are too few sales to reach the confidence.
pub data Estimate { doubled_median: DoubledMedian, interval: Interval? }

pub fn Estimate.median(self) -> PrintedRatio { (@doubled_median + 100) / 200 }

// Returns none if the figures are suppressed (R9).
pub fn estimate(used: [Valuation], minimum: Int, confidence: Confidence) -> Estimate? {
  require minimum >= 1

  if used.size < minimum { return none }

  ascending = used.map(sale => sale.ratio).sorted()
  Estimate {
    doubled_median: doubled_median(ascending),
    interval: interval_of(ascending, confidence),
  }
}

fn interval_of(ascending: [Ratio], confidence: Confidence) -> Interval? {
  rank = try bound_rank(ascending.size, confidence)
  Interval {
    lower: as_printed(ascending[rank - 1]),
    upper: as_printed(ascending[ascending.size - rank]),
  }
}

// R13's k, which is each bound's place from its own end, counting from 1. The search goes outward
// from the middle, and takes about √count steps.
fn bound_rank(count: Int, confidence: Confidence) -> Int? {
  require 0 <= count <= Size.max_items()

  needed = i128(confidence.z * confidence.z) * count
  for rank in reverse 1..count / 2 + 1 {
    span = i128(count + 1 - 2 * rank)
    if 1_000_000 * span * span >= needed { return rank }
  }

  none
}

fn as_printed(ratio: Ratio) -> PrintedRatio { (ratio + 50) / 100 }
