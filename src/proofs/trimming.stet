// The counting that the proofs of R7's order need.
part of trimming

proof fn count_of_prefix(items: [Int], size: Int, passes: fn(Int) -> Bool) {
  require 0 <= size <= items.size, every index, item in items { passes(item) == (index < size) }
  claim items.count(passes) == size
}

proof fn beyond_limits_is_outlier(ratios: [Ratio], trim: Trim, at: Int) {
  require 0 <= at < ratios.size <= Size.max_items(), is_beyond_limits(ratios[at], trim.limits)
  claim outliers_of(ratios, trim).has(at)

  prove range_list(0, ratios.size)[at] == at
}

// An outlier that isn't picked comes after all those that are, and there's no room left for it.
proof fn cap_is_full_of_earlier(picked: [Int], ratios: [Ratio], trim: Trim, at: Int) {
  require ratios.size <= Size.max_items()

  spec outliers = outliers_of(ratios, trim)
  spec m2 = m2_of(ratios.sorted())

  require trim.t != 0, outliers.has(at), not is_picked(ratios, trim, at)
  require every other in picked { is_picked(ratios, trim, other) }

  claim outliers.size >= ratios.size / 5
  claim every other in picked { precedes(ratios, m2, trim, other, at) }

  prove every other in picked { precedes(ratios, m2, trim, other, at) } by {
    fewer_precede_the_earlier(outliers, ratios, m2, trim, at, other)
  }
}

proof fn fewer_precede_the_earlier(
  positions: [Int],
  ratios: [Int],
  m2: Int,
  trim: Trim,
  a: Int,
  b: Int,
) {
  claim if precedes(ratios, m2, trim, a, b) {
    count_preceding(positions, ratios, m2, trim, a)
      <= count_preceding(positions, ratios, m2, trim, b)
  }
}
