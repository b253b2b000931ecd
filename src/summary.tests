fn figures_text(used: [Valuation], minimum: Int) -> Text {
  figures = summarize(used, minimum) else return "suppressed"
  "{figures.median} {figures.cod} {figures.prd}"
}

const first_example: List<Valuation> = [
  Valuation { adjusted: 112_000, assessed: 112_000, ratio: 1_000_000 },
  Valuation { adjusted: 196_000, assessed: 147_000, ratio: 750_000 },
]

test "the figures of the spec's first example" {
  expect figures_text(first_example, 2) == "8750 1429 1041"
}

test "too few sales are suppressed" {
  expect figures_text(first_example, 3) == "suppressed"
  expect figures_text([], 1) == "suppressed"
}

test "a median that ends in a half goes up" {
  expect figures_text([Valuation { adjusted: 20_000, assessed: 1, ratio: 50 }], 1) == "1 0 1000"
}

test "figures too large for an Int are exact" {
  low = Valuation { adjusted: 999_999_999_999, assessed: 500_000, ratio: 1 }
  high = Valuation { adjusted: 1, assessed: 999_999_999_999, ratio: 999_999_999_999_000_000 }
  expect figures_text([low, high, low], 1) == "0 3333333333329999996667 666666000000333"
}
