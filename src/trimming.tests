test "a ratio beyond a fence is trimmed, and one on it stays" {
  expect trimmed_positions([100, 100, 200, 100, 100, 100], Trim { t: 3 }) == [2]
  expect trimmed_positions([100, 100, 200, 100, 100, 100], Trim { t: 6 }).is_empty()
  expect trimmed_positions([100, 100, 50, 100, 100, 100], Trim { t: 3 }) == [2]
  expect trimmed_positions([100, 100, 50, 100, 100, 100], Trim { t: 6 }).is_empty()
}

test "nothing is trimmed with no factor, or from fewer than five sales" {
  expect trimmed_positions([100, 100, 200, 100, 100, 100], Trim { t: 0 }).is_empty()
  expect trimmed_positions([100, 100, 100, 9000], Trim { t: 3 }).is_empty()
  expect trimmed_positions([], Trim { t: 3 }).is_empty()
}

test "past the cap, the farthest outlier goes" {
  expect trimmed_positions([50, 100, 100, 100, 100, 100, 151], Trim { t: 3 }) == [6]
  expect trimmed_positions([150, 100, 100, 100, 100, 100, 49], Trim { t: 3 }) == [6]
}

test "of two outliers that are as far, the earlier goes" {
  expect trimmed_positions([100, 50, 100, 100, 100, 100, 150], Trim { t: 3 }) == [1]
  expect trimmed_positions([100, 150, 100, 100, 100, 100, 50], Trim { t: 3 }) == [1]
}

test "the widest fences don't overflow" {
  top = 1_000_000_000_000_000_000
  expect trimmed_positions([1, 1, 1, top, top, top], Trim { t: 6 }).is_empty()
  expect trimmed_positions([top, top, 1, top, top, top, top], Trim { t: 6 }) == [2]
}

// Trims ratios that are given in percent, with limits of 50 and 200.
fn trimmed_with_limits(percents: [Int], t: DoubledFactor = 3) -> List<Int> {
  ratios = percents.map(percent => Ratio.of(10_000 * percent) else never)
  trimmed_positions(ratios, Trim { t, limits: Limits { low: 50, high: 200 } })
}

test "a ratio beyond a limit is trimmed, and one on it stays" {
  (ratio, is_beyond) =
    each((499_999, true), (500_000, false), (2_000_000, false), (2_000_001, true))
  trim = Trim { t: each(3, 6), limits: Limits { low: 50, high: 200 } }
  expected: List<Int> = if is_beyond { [2] } else { [] }
  expect trimmed_positions([900_000, 950_000, ratio, 1_050_000, 1_100_000], trim) == expected
}

test "the fences still apply, and come from the ratios beyond the limits too" {
  expect trimmed_with_limits([100, 100, 100, 100, 100, 150]) == [5]

  // Without the 300, the 125 would be beyond a fence.
  expect trimmed_with_limits([100, 100, 100, 100, 100, 100, 100, 110, 125, 300]) == [9]
}

test "the limits trim nothing with no factor, or from fewer than five sales" {
  expect trimmed_with_limits([100, 100, 100, 100, 9000], t: 0).is_empty()
  expect trimmed_with_limits([100, 100, 100, 9000]).is_empty()
}

test "the cap holds, however many ratios are beyond the limits" {
  expect trimmed_with_limits([300, 100, 100, 100, 400]) == [4]
  expect trimmed_with_limits(List.filled(10, 300)) == [0, 1]
}

test "past the cap, a ratio beyond a limit goes before one that's only beyond a fence" {
  expect trimmed_with_limits([40, 100, 100, 100, 100, 100, 190]) == [0]
  expect trimmed_with_limits([150, 100, 100, 100, 100, 100, 40]) == [6]
  expect trimmed_with_limits([160, 100, 100, 100, 100, 100, 40]) == [6]
  expect trimmed_with_limits([40, 100, 100, 100, 100, 100, 160]) == [0]
}
