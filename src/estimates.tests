fn estimate_text(ratios: [Int], minimum: Int, confidence: Confidence) -> Text {
  used = ratios.map(ratio => Valuation { adjusted: 1, assessed: 1, ratio })
  found = estimate(used, minimum, confidence) else return "suppressed"
  interval = found.interval else return "{found.median()}"
  "{found.median()} in {interval.lower} to {interval.upper}"
}

test "an interval takes six sales at 95%, and five at 90%" {
  ratios = [300, 100, 500, 200, 400, 600]
  expect estimate_text(ratios[..5], 1, :ninety_five) == "3"
  expect estimate_text(ratios, 1, :ninety_five) == "4 in 1 to 6"
  expect estimate_text(ratios[..4], 1, :ninety) == "3"
  expect estimate_text(ratios[..5], 1, :ninety) == "3 in 1 to 5"
}

test "with more sales, the bounds move in from both ends" {
  ratios = List.filled_by(100, index => 100 * (100 - index))
  expect estimate_text(ratios, 1, :ninety_five) == "51 in 40 to 61"
  expect estimate_text(ratios, 1, :ninety) == "51 in 42 to 59"
}

test "a span that's exactly wide enough is taken" {
  // 1000000·329² = 1645²·40000
  expect bound_rank(40_000, :ninety) == (40_001 - 329) / 2
}

test "too few sales are suppressed" {
  expect estimate_text([1, 2, 3, 4, 5, 6], 7, :ninety) == "suppressed"
  expect estimate_text([], 1, :ninety) == "suppressed"
}

test "a bound that ends in a half goes up" {
  expect estimate_text([49, 100, 100, 100, 149], 5, :ninety) == "1 in 0 to 1"
  expect estimate_text([50, 100, 100, 100, 150], 5, :ninety) == "1 in 1 to 2"
}
