// The median of some ratios (R4). It's kept doubled, so that it's always a whole number.
must not panic

import ./ratios { Ratio }

pub type DoubledMedian = Int where 2 <= it <= 2_000_000_000_000_000_000

// R4's m2, of ratios in ascending order.
pub spec fn m2_of(ascending: [Int]) -> Int {
  n = ascending.size
  if n == 0 { return 0 }
  if n % 2 == 1 { 2 * ascending[n / 2] } else { ascending[n / 2 - 1] + ascending[n / 2] }
}

// |2r − m2|, which R7 and R10 both use.
pub spec fn gap(r: Int, m2: Int) -> Int { max(2 * r - m2, m2 - 2 * r) }

pub fn doubled_median(ascending: [Ratio]) -> DoubledMedian {
  require ascending.size > 0
  claim result == m2_of(ascending)

  // For an odd count, these are the same ratio.
  ascending[(ascending.size - 1) / 2] + ascending[ascending.size / 2]
}

// Returns twice the distance between a ratio and the median.
pub fn doubled_distance(ratio: Ratio, median: DoubledMedian) -> Int {
  claim result == gap(ratio, median)

  (2 * ratio - median).abs()
}

expect doubled_median([7]) == 14
expect doubled_median([1, 2, 9]) == 4
expect doubled_median([1, 2, 5, 9]) == 7
expect doubled_distance(1, 7) == 5
expect doubled_distance(9, 7) == 11
