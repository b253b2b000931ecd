// Which of a neighborhood's sales are trimmed as outliers (R5 to R7, R18 and R19).
must not panic

part proofs/trimming

import ./median { DoubledMedian, doubled_distance, doubled_median, gap, m2_of }
import ./ratios { Ratio }

// R6's t, which is twice the fence factor, or 0 for no trimming.
pub type DoubledFactor = Int where it == 0 or it == 3 or it == 6

pub type LimitPercent = Int where 0 <= it <= 1000

// R18's LOW and HIGH.
pub data Limits { low: LimitPercent, high: LimitPercent } where low < high

// What makes a ratio an outlier. If t is 0, nothing is trimmed, whatever the limits are.
pub data Trim { t: DoubledFactor, limits: Limits? = none }

// R6's qj. The spec's xk is `ascending[k - 1]`.
pub spec fn q(ascending: [Int], j: Int) -> Int {
  k = j * (ascending.size + 1) / 4
  f = j * (ascending.size + 1) % 4
  (4 - f) * (ascending.get(k - 1) else 0) + f * (ascending.get(k) else 0)
}

// R6
pub spec fn is_beyond_fences(r: Int, q1: Int, q3: Int, t: Int) -> Bool {
  8 * r < 2 * q1 - t * (q3 - q1) or 8 * r > 2 * q3 + t * (q3 - q1)
}

// R18
pub spec fn is_beyond_limits(r: Int, limits: Limits?) -> Bool {
  limits is some(given) and (r < 10_000 * given.low or r > 10_000 * given.high)
}

// R19
pub spec fn has_too_many_beyond(ratios: [Int], trim: Trim) -> Bool {
  trim.t != 0 and ratios.count(r => is_beyond_limits(r, trim.limits)) > ratios.size / 5
}

pub spec fn is_outlier(r: Int, q1: Int, q3: Int, trim: Trim) -> Bool {
  is_beyond_fences(r, q1, q3, trim.t) or is_beyond_limits(r, trim.limits)
}

// Whether the ratio at a is farther from the median than the one at b, or as far and earlier.
spec fn is_farther(ratios: [Int], m2: Int, a: Int, b: Int) -> Bool {
  gap_a = gap(ratios.get(a) else 0, m2)
  gap_b = gap(ratios.get(b) else 0, m2)
  gap_a > gap_b or (gap_a == gap_b and a < b)
}

// R7's order, on two positions: one that's beyond the limits goes first, and then the farther.
pub spec fn precedes(ratios: [Int], m2: Int, trim: Trim, a: Int, b: Int) -> Bool {
  is_a_beyond = is_beyond_limits(ratios.get(a) else 0, trim.limits)
  is_b_beyond = is_beyond_limits(ratios.get(b) else 0, trim.limits)
  if is_a_beyond == is_b_beyond { is_farther(ratios, m2, a, b) } else { is_a_beyond }
}

// How many of the ratios at some positions precede the one at `at`.
pub spec fn count_preceding(positions: [Int], ratios: [Int], m2: Int, trim: Trim, at: Int) -> Int {
  positions.count(other => precedes(ratios, m2, trim, other, at))
}

// The positions of a neighborhood's outliers.
pub spec fn outliers_of(ratios: [Ratio], trim: Trim) -> [Int] {
  if ratios.size > Size.max_items() { return [] }  // No list that a program holds is that long.

  (q1, q3) = (q(ratios.sorted(), 1), q(ratios.sorted(), 3))
  range_list(0, ratios.size).filter(at => is_outlier(ratios[at], q1, q3, trim))
}

// P1. A ratio is trimmed exactly when it's an outlier, and fewer outliers than the cap precede it.
pub spec fn is_picked(ratios: [Ratio], trim: Trim, at: Int) -> Bool {
  if ratios.size > Size.max_items() { return false }

  outliers = outliers_of(ratios, trim)
  trim.t != 0
    and outliers.has(at)
    and count_preceding(outliers, ratios, m2_of(ratios.sorted()), trim, at) < ratios.size / 5
}

// Takes a neighborhood's ratios in input order, and returns the positions of those to trim. The
// proofs at the end of this file say what follows for the limits.
pub fn trimmed_positions(ratios: [Ratio], trim: Trim) -> List<Int> {
  // P1. Each ratio that the rule picks is given once, and nothing else is.
  claim every at in 0..ratios.size { result.has(at) == is_picked(ratios, trim, at) }
  claim result.all_distinct(at => at) and every at in result { 0 <= at < ratios.size }

  // R5 and R7. That's all the outliers, or as many as the cap.
  claim result.size
    == if trim.t == 0 { 0 } else { min(outliers_of(ratios, trim).size, ratios.size / 5) }

  cap = ratios.size / 5
  if trim.t == 0 or cap == 0 { return [] }

  ascending = ratios.sorted()
  lower_quartile = quadrupled_quartile(ascending, 1)
  upper_quartile = quadrupled_quartile(ascending, 3)
  outliers = outlier_positions(ratios, lower_quartile, upper_quartile, trim)

  // As many outliers precede each one as its index in `ranked`, so the first `cap` are P1's.
  var ranked = in_trimming_order(outliers, ratios, doubled_median(ascending), trim)
  prove every at in 0..ratios.size { ranked.has(at) == outliers.has(at) }
  ranked.truncate(cap)
  ranked
}

// R19. Whether more of a neighborhood's ratios are beyond the limits than may be trimmed.
pub fn exceeds_cap(ratios: [Ratio], trim: Trim) -> Bool {
  claim result == has_too_many_beyond(ratios, trim)

  trim.t != 0 and ratios.count(ratio => falls_beyond_limits(ratio, trim.limits)) > ratios.size / 5
}

fn quadrupled_quartile(ascending: [Ratio], quarter: Int) -> Int {
  require ascending.size >= 5, quarter == 1 or quarter == 3
  claim result == q(ascending, quarter)

  place = quarter * (ascending.size + 1)
  below = ascending[place / 4 - 1]
  above = ascending[place / 4]
  4 * below + place % 4 * (above - below)
}

fn outlier_positions(ratios: [Ratio], q1: Int, q3: Int, trim: Trim) -> List<Int> {
  claim result == range_list(0, ratios.size).filter(at => is_outlier(ratios[at], q1, q3, trim))

  // The fences are in eighths of a millionth, which outgrows an Int.
  reach = trim.t * (i128(q3) - q1)
  lower_fence = 2 * i128(q1) - reach
  upper_fence = 2 * i128(q3) + reach

  var positions = List<Int>()
  for at, ratio in ratios {
    is_inside_fences = lower_fence <= 8 * ratio <= upper_fence
    if not is_inside_fences or falls_beyond_limits(ratio, trim.limits) { positions.push(at) }
  }

  positions
}

pub fn falls_beyond_limits(ratio: Ratio, limits: Limits?) -> Bool {
  claim result == is_beyond_limits(ratio, limits)

  given = limits else return false
  not 10_000 * given.low <= ratio <= 10_000 * given.high
}

// Puts positions in R7's order: those beyond the limits, then the farthest, then the earliest.
fn in_trimming_order(
  positions: [Int],
  ratios: [Ratio],
  median: DoubledMedian,
  trim: Trim,
) -> List<Int> {
  proved require every at in positions { 0 <= at < ratios.size }
  proved require positions.all_distinct(at => at)
  claim is_permutation(result, positions)
  claim every index, at in result {
    count_preceding(positions, ratios, median, trim, at) == index
  }

  ranked = positions.sorted_by(at => {
    turn: u8 = if falls_beyond_limits(ratios[at], trim.limits) { 1 } else { 2 }
    (turn, -doubled_distance(ratios[at], median), at)
  })

  prove every index, at in ranked {
    count_preceding(ranked, ratios, median, trim, at) == index
  } by {
    count_of_prefix(ranked, index, other => precedes(ratios, median, trim, other, at))
  }

  ranked
}

// P12. Without limits, the fences alone make an outlier, and distance alone orders them.
pub proof fn fences_alone_decide(ratios: [Int], q1: Int, q3: Int, m2: Int, trim: Trim) {
  require trim.limits is none
  claim every r in ratios {
    is_outlier(r, q1, q3, trim) == is_beyond_fences(r, q1, q3, trim.t)
  }

  claim every a: Int, b: Int {
    precedes(ratios, m2, trim, a, b) == is_farther(ratios, m2, a, b)
  }
}

// P13. In a neighborhood that R19 accepts, every ratio beyond the limits is trimmed.
pub proof fn beyond_limits_are_picked(ratios: [Ratio], trim: Trim) {
  require ratios.size <= Size.max_items()
  claim if trim.t != 0 and not has_too_many_beyond(ratios, trim) {
    every at, ratio in ratios {
      if is_beyond_limits(ratio, trim.limits) { is_picked(ratios, trim, at) }
    }
  }
}

// So one stays only in a neighborhood that R19 refuses, and no run gets as far as trimming that.
// P1 covers it all the same: the cap is full of others beyond the limits, none nearer the median.
pub proof fn beyond_limits_stay_only_if_refused(ratios: [Ratio], trim: Trim, at: Int) {
  require ratios.size <= Size.max_items(), 0 <= at < ratios.size

  spec trimmed = trimmed_positions(ratios, trim)
  spec m2 = m2_of(ratios.sorted())

  require trim.t != 0, is_beyond_limits(ratios[at], trim.limits), not trimmed.has(at)

  claim has_too_many_beyond(ratios, trim)
  claim trimmed.size == ratios.size / 5
  claim every other in trimmed {
    is_beyond_limits(ratios[other], trim.limits) and gap(ratios[other], m2) >= gap(ratios[at], m2)
  }

  beyond_limits_are_picked(ratios, trim)
  beyond_limits_is_outlier(ratios, trim, at)
  cap_is_full_of_earlier(trimmed, ratios, trim, at)
}
