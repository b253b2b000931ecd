// Which of a neighborhood's sales are trimmed as outliers (R5 to R7, R18 and R19).
must not panic

import ./median { DoubledMedian, doubled_distance, doubled_median, gap, m2_of }
import ./ratios { Ratio }

// R6's t, which is twice the fence factor, or 0 for no trimming.
pub type DoubledFactor = Int where it == 0 or it == 3 or it == 6

pub type LimitPercent = Int where 0 <= it <= 1000

// R18's LOW and HIGH.
pub data Limits { low: LimitPercent, high: LimitPercent } where low < high

// What makes a ratio an outlier. If t is 0, nothing is trimmed, whatever the limits are.
pub data Trim { t: DoubledFactor, limits: Limits? = none }

// R6's qj. The spec's xk is `ascending[k - 1]`.
pub spec fn q(ascending: [Int], j: Int) -> Int {
  k = j * (ascending.size + 1) / 4
  f = j * (ascending.size + 1) % 4
  (4 - f) * (ascending.get(k - 1) else 0) + f * (ascending.get(k) else 0)
}

// R6
pub spec fn is_beyond_fences(r: Int, q1: Int, q3: Int, t: Int) -> Bool {
  8 * r < 2 * q1 - t * (q3 - q1) or 8 * r > 2 * q3 + t * (q3 - q1)
}

// R18
pub spec fn is_beyond_limits(r: Int, limits: Limits?) -> Bool {
  limits is some(given) and (r < 10_000 * given.low or r > 10_000 * given.high)
}

// R19
pub spec fn has_too_many_beyond(ratios: [Int], trim: Trim) -> Bool {
  trim.t != 0 and ratios.count(r => is_beyond_limits(r, trim.limits)) > ratios.size / 5
}

pub spec fn is_outlier(r: Int, q1: Int, q3: Int, trim: Trim) -> Bool {
  is_beyond_fences(r, q1, q3, trim.t) or is_beyond_limits(r, trim.limits)
}

// Whether the ratio at a is farther from the median than the one at b, or as far and earlier.
spec fn is_farther(ratios: [Int], m2: Int, a: Int, b: Int) -> Bool {
  gap_a = gap(ratios.get(a) else 0, m2)
  gap_b = gap(ratios.get(b) else 0, m2)
  gap_a > gap_b or (gap_a == gap_b and a < b)
}

// R7's order, on two positions: one that's beyond the limits goes first, and then the farther.
pub spec fn precedes(ratios: [Int], m2: Int, trim: Trim, a: Int, b: Int) -> Bool {
  is_a_beyond = is_beyond_limits(ratios.get(a) else 0, trim.limits)
  is_b_beyond = is_beyond_limits(ratios.get(b) else 0, trim.limits)
  if is_a_beyond == is_b_beyond { is_farther(ratios, m2, a, b) } else { is_a_beyond }
}

// R5 to R7 as one term, for claims in other modules: whether the ratio at a position is trimmed.
pub spec fn is_picked(ratios: [Ratio], trim: Trim, at: Int) -> Bool {
  n = ratios.size
  if n > Size.max_items() { return false }  // No list that a program holds is that long.

  q1 = q(ratios.sorted(), 1)
  q3 = q(ratios.sorted(), 3)
  m2 = m2_of(ratios.sorted())
  trim.t != 0
    and 0 <= at < n
    and is_outlier(ratios[at], q1, q3, trim)
    and range_list(0, n).count(
      other => is_outlier(ratios[other], q1, q3, trim) and precedes(ratios, m2, trim, other, at)
    ) < n / 5
}

// Takes a neighborhood's ratios in input order, and returns the positions of those to trim.
pub fn trimmed_positions(ratios: [Ratio], trim: Trim) -> List<Int> {
  // P1
  spec n = ratios.size
  spec q1 = q(ratios.sorted(), 1)
  spec q3 = q(ratios.sorted(), 3)
  spec m2 = m2_of(ratios.sorted())
  claim result.size <= n / 5
  claim every at in result { 0 <= at < n }
  claim result.all_distinct(at => at)
  claim if trim.t == 0 or n / 5 == 0 { result.is_empty() }
  claim if trim.t != 0 and n / 5 >= 1 {
    every at in 0..n {
      result.has(at)
        == (is_outlier(ratios[at], q1, q3, trim)
          and range_list(0, n).count(
            other => is_outlier(ratios[other], q1, q3, trim)
              and precedes(ratios, m2, trim, other, at)
          ) < n / 5)
    }
  }

  claim every at in 0..n { result.has(at) == is_picked(ratios, trim, at) }

  // A ratio beyond the limits stays only if the cap is full, of others like it.
  claim every at in 0..n {
    if trim.t != 0 and is_beyond_limits(ratios[at], trim.limits) and not result.has(at) {
      result.size == n / 5 and every other in result {
        is_beyond_limits(ratios[other], trim.limits)
          and gap(ratios[other], m2) >= gap(ratios[at], m2)
      }
    }
  }

  // If the ratios beyond the limits fit in the cap, none of them stays.
  claim if trim.t != 0 and ratios.count(ratio => is_beyond_limits(ratio, trim.limits)) <= n / 5 {
    every at in 0..n {
      if is_beyond_limits(ratios[at], trim.limits) { result.has(at) }
    }
  }

  // P12. This is P1 with the fences alone.
  claim if trim.limits is none and trim.t != 0 and n / 5 >= 1 {
    every at in 0..n {
      result.has(at)
        == (is_beyond_fences(ratios[at], q1, q3, trim.t)
          and range_list(0, n).count(
            other => is_beyond_fences(ratios[other], q1, q3, trim.t)
              and is_farther(ratios, m2, other, at)
          ) < n / 5)
    }
  }

  proof beyond_limits_are_picked(ratios, trim)
  cap = ratios.size / 5
  if trim.t == 0 or cap == 0 { return [] }

  ascending = ratios.sorted()
  lower_quartile = quadrupled_quartile(ascending, 1)
  upper_quartile = quadrupled_quartile(ascending, 3)
  outliers = outlier_positions(ratios, lower_quartile, upper_quartile, trim)
  var ranked = in_trimming_order(outliers, ratios, doubled_median(ascending), trim)

  // As many outliers precede each one as its index in `ranked`, so the first `cap` are P1's.
  prove every index, at in ranked {
    range_list(0, n).count(
      other => is_outlier(ratios[other], q1, q3, trim) and precedes(ratios, m2, trim, other, at)
    ) == index
  } by {
    count_among_outliers(ratios, q1, q3, trim, m2, at)
  }

  prove every at in 0..n { ranked.has(at) == is_outlier(ratios[at], q1, q3, trim) }

  ranked.truncate(cap)
  ranked
}

// R19. Whether more of a neighborhood's ratios are beyond the limits than may be trimmed.
pub fn exceeds_cap(ratios: [Ratio], trim: Trim) -> Bool {
  claim result == has_too_many_beyond(ratios, trim)

  trim.t != 0 and ratios.count(ratio => falls_beyond_limits(ratio, trim.limits)) > ratios.size / 5
}

fn quadrupled_quartile(ascending: [Ratio], quarter: Int) -> Int {
  require ascending.size >= 5, quarter == 1 or quarter == 3
  claim result == q(ascending, quarter)

  place = quarter * (ascending.size + 1)
  below = ascending[place / 4 - 1]
  above = ascending[place / 4]
  4 * below + place % 4 * (above - below)
}

fn outlier_positions(ratios: [Ratio], q1: Int, q3: Int, trim: Trim) -> List<Int> {
  claim result == range_list(0, ratios.size).filter(at => is_outlier(ratios[at], q1, q3, trim))

  // The fences are in eighths of a millionth, which outgrows an Int.
  reach = trim.t * (i128(q3) - q1)
  lower_fence = 2 * i128(q1) - reach
  upper_fence = 2 * i128(q3) + reach

  var positions = List<Int>()
  for at, ratio in ratios {
    is_inside_fences = lower_fence <= 8 * ratio <= upper_fence
    if not is_inside_fences or falls_beyond_limits(ratio, trim.limits) { positions.push(at) }
  }

  positions
}

pub fn falls_beyond_limits(ratio: Ratio, limits: Limits?) -> Bool {
  claim result == is_beyond_limits(ratio, limits)

  given = limits else return false
  not 10_000 * given.low <= ratio <= 10_000 * given.high
}

// Puts positions in R7's order: those beyond the limits, then the farthest, then the earliest.
fn in_trimming_order(
  positions: [Int],
  ratios: [Ratio],
  median: DoubledMedian,
  trim: Trim,
) -> List<Int> {
  proved require every at in positions { 0 <= at < ratios.size }
  proved require positions.all_distinct(at => at)
  claim is_permutation(result, positions)
  claim every index, at in result {
    positions.count(other => precedes(ratios, median, trim, other, at)) == index
  }

  ranked = positions.sorted_by(at => {
    turn: u8 = if falls_beyond_limits(ratios[at], trim.limits) { 1 } else { 2 }
    (turn, -doubled_distance(ratios[at], median), at)
  })

  prove every index, at in ranked {
    ranked.count(other => precedes(ratios, median, trim, other, at)) == index
  } by {
    count_of_prefix(ranked, index, other => precedes(ratios, median, trim, other, at))
  }

  ranked
}

// Only others like it precede a ratio that's beyond the limits.
pub proof fn beyond_limits_are_picked(ratios: [Ratio], trim: Trim) {
  require ratios.size <= Size.max_items()

  spec n = ratios.size
  spec beyond = ratios.count(ratio => is_beyond_limits(ratio, trim.limits))
  claim if trim.t != 0 and beyond <= n / 5 {
    every at in 0..n {
      if is_beyond_limits(ratios[at], trim.limits) { is_picked(ratios, trim, at) }
    }
  }
}

proof fn count_of_prefix(items: [Int], size: Int, passes: fn(Int) -> Bool) {
  require 0 <= size <= items.size, every index, item in items { passes(item) == (index < size) }
  claim items.count(passes) == size
}

proof fn count_among_outliers(ratios: [Int], q1: Int, q3: Int, trim: Trim, m2: Int, at: Int) {
  require 0 <= at < ratios.size
  claim range_list(0, ratios.size)
      .filter(other => is_outlier(ratios[other], q1, q3, trim))
      .count(other => precedes(ratios, m2, trim, other, at))
    == range_list(0, ratios.size).count(
      other => is_outlier(ratios[other], q1, q3, trim) and precedes(ratios, m2, trim, other, at)
    )
}
