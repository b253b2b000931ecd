// An estimate whose median is halfway between its bounds.
fn between(lower: Int, upper: Int) -> Estimate {
  Estimate { doubled_median: 100 * (lower + upper), interval: Interval { lower, upper } }
}

// Its band is 0.3325 to 0.3675.
const standard = Standard { level: 35, tolerance: 5, confidence: :ninety }

test "both ends of the legal band are inside it" {
  (lower, upper, side) = each(
    (3000, 3324, Side.under),
    (3000, 3325, Side.unsure),
    (3324, 3675, Side.unsure),
    (3325, 3675, Side.within),
    (3325, 3676, Side.unsure),
    (3000, 4000, Side.unsure),
    (3675, 4000, Side.unsure),
    (3676, 4000, Side.over),
  )
  expect against_law(between(lower, upper), standard) == side
}

test "the band around the jurisdiction's median isn't rounded" {
  // Around 1.0001, it's 0.950095 to 1.050105.
  expect against_jurisdiction(between(9300, 9500), 10_001) == :under
  expect against_jurisdiction(between(9501, 10_501), 10_001) == :within
  expect against_jurisdiction(between(10_502, 10_900), 10_001) == :over

  // Around 0.9999, it's 0.949905 to 1.049895.
  expect against_jurisdiction(between(9300, 9499), 9999) == :under
  expect against_jurisdiction(between(10_499, 10_900), 9999) == :over
}

test "without an interval, nothing is sure, however far off the median is" {
  estimate = Estimate { doubled_median: 2, interval: none }
  expect against_law(estimate, standard) == :unsure
  expect against_jurisdiction(estimate, 10_000) == :unsure
  expect correcting_factor(estimate, standard) is none
}

test "only a low or a high level has a factor, and its halves go up" {
  expect correcting_factor(between(3100, 3300), standard) == 10_938
  expect correcting_factor(between(3900, 4100), standard) == 8750
  expect correcting_factor(between(3400, 3500), standard) is none
  expect correcting_factor(between(3000, 3400), standard) is none
}

test "a factor comes from the exact median, even one that prints as 0" {
  estimate = Estimate { doubled_median: 2, interval: Interval { lower: 0, upper: 0 } }
  expect correcting_factor(estimate, standard) == 3_500_000_000
}

test "a factor rounds to 0 once the median is over 20,000 times the legal level" {
  expect correcting_factor(between(70_000_000, 70_000_000), standard) == 1
  expect correcting_factor(between(70_000_000, 70_000_001), standard) == 0
}
