test "a ratio beyond a fence is trimmed, and one on it stays" {
  expect trimmed_positions([100, 100, 200, 100, 100, 100], 3) == [2]
  expect trimmed_positions([100, 100, 200, 100, 100, 100], 6).is_empty()
  expect trimmed_positions([100, 100, 50, 100, 100, 100], 3) == [2]
  expect trimmed_positions([100, 100, 50, 100, 100, 100], 6).is_empty()
}

test "nothing is trimmed with no factor, or from fewer than five sales" {
  expect trimmed_positions([100, 100, 200, 100, 100, 100], 0).is_empty()
  expect trimmed_positions([100, 100, 100, 9000], 3).is_empty()
  expect trimmed_positions([], 3).is_empty()
}

test "past the cap, the farthest outlier goes" {
  expect trimmed_positions([50, 100, 100, 100, 100, 100, 151], 3) == [6]
  expect trimmed_positions([150, 100, 100, 100, 100, 100, 49], 3) == [6]
}

test "of two outliers that are as far, the earlier goes" {
  expect trimmed_positions([100, 50, 100, 100, 100, 100, 150], 3) == [1]
  expect trimmed_positions([100, 150, 100, 100, 100, 100, 50], 3) == [1]
}

test "the widest fences don't overflow" {
  top = 1_000_000_000_000_000_000
  expect trimmed_positions([1, 1, 1, top, top, top], 6).is_empty()
  expect trimmed_positions([top, top, 1, top, top, top, top], 6) == [2]
}
