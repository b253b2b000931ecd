fn sales_in(neighborhood: Str, ratios: [Int]) -> List<Sale> {
  ratios.map(ratio => Sale {
    line_number: 2,
    id: "any",
    neighborhood,
    valuation: Valuation { adjusted: 1_000_000, assessed: ratio, ratio },
  })
}

test "neighborhoods are in byte order" {
  sales = sales_in("a", [1]) + sales_in("B9", [1]) + sales_in("B10", [1]) + sales_in("B", [1])
  expect Study(sales, Trim { t: 3 }).neighborhoods.map(area => area.name) == ["B", "B10", "B9", "a"]
}

test "each neighborhood is trimmed by itself, and the pool isn't trimmed again" {
  sales = sales_in("A", [10, 10, 10]) + sales_in("B", [900]) + sales_in("A", [10, 20, 10])
  studied = Study(sales, Trim { t: 3 })
  expect studied.neighborhoods.map(area => area.trimmed) == [[5], []]

  whole = studied.jurisdiction()
  expect whole.sale_count == 7 and whole.trimmed == [5]
  expect whole.used.map(valuation => valuation.ratio) == [10, 10, 10, 10, 10, 900]
}
