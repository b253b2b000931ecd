// Why, with no trimming, two orders of the same sales give the same report (P6).
part of output_rules

proof fn same_names(a: Study, b: Study) {
  require is_permutation(a.sales, b.sales)
  claim a.neighborhoods.size == b.neighborhoods.size
  claim every at, area in a.neighborhoods { area.name == b.neighborhoods[at].name }

  names_are_among(a, b)
  names_are_among(b, a)
  same_members_sorted(
    a.neighborhoods.map(area => area.name),
    b.neighborhoods.map(area => area.name),
    (x, y) => x < y,
  )
}

proof fn names_are_among(a: Study, b: Study) {
  require is_permutation(a.sales, b.sales)
  claim every area in a.neighborhoods { b.neighborhoods.map(other => other.name).has(area.name) }

  prove every area in a.neighborhoods { b.neighborhoods.map(other => other.name).has(area.name) }
}

proof fn same_neighborhood_line(a: Study, b: Study, name: [u8], minimum: Int, cod_limit: Int) {
  require a.t == 0, b.t == 0, is_permutation(a.sales, b.sales)
  claim line_about(name, members(a.sales, name), a, minimum, cod_limit)
    == line_about(name, members(b.sales, name), b, minimum, cod_limit)

  valuations_of_members(a.sales, name)
  valuations_of_members(b.sales, name)
  same_line(name, a, members(a.sales, name), b, members(b.sales, name), minimum, cod_limit)
}

proof fn valuations_of_members(sales: [Sale], name: [u8]) {
  claim valuations_at(sales, members(sales, name))
    == sales.filter(sale => sale.neighborhood.bytes == name).map(sale => sale.valuation)

  prove every n in 0..=sales.size {
    range_list(0, n)
        .filter(at => sales[at].neighborhood.bytes == name)
        .map(at => sales[at].valuation)
      == sales[..n].filter(sale => sale.neighborhood.bytes == name).map(sale => sale.valuation)
  }
}

proof fn same_jurisdiction_line(a: Study, b: Study, minimum: Int, cod_limit: Int) {
  require a.t == 0, b.t == 0, is_permutation(a.sales, b.sales)
  claim line_about("*", range_list(0, a.sales.size), a, minimum, cod_limit)
    == line_about("*", range_list(0, b.sales.size), b, minimum, cod_limit)

  prove valuations_at(a.sales, range_list(0, a.sales.size)) == a.sales.map(sale => sale.valuation)
  prove valuations_at(b.sales, range_list(0, b.sales.size)) == b.sales.map(sale => sale.valuation)

  same_line("*", a, range_list(0, a.sales.size), b, range_list(0, b.sales.size), minimum, cod_limit)
}

proof fn same_line(
  name: [u8],
  a: Study,
  in_a: [Int],
  b: Study,
  in_b: [Int],
  minimum: Int,
  cod_limit: Int,
) {
  require a.t == 0, b.t == 0
  require every at in in_a { 0 <= at < a.sales.size }, every at in in_b { 0 <= at < b.sales.size }
  require is_permutation(valuations_at(a.sales, in_a), valuations_at(b.sales, in_b))
  claim line_about(name, in_a, a, minimum, cod_limit)
    == line_about(name, in_b, b, minimum, cod_limit)

  all_are_used(a.sales, in_a)
  all_are_used(b.sales, in_b)
  figures_ignore_order(valuations_at(a.sales, in_a), valuations_at(b.sales, in_b))
  prove figure_columns(valuations_at(a.sales, in_a), minimum, cod_limit)
    == figure_columns(valuations_at(b.sales, in_b), minimum, cod_limit)
}

proof fn all_are_used(sales: [Sale], positions: [Int]) {
  require every at in positions { 0 <= at < sales.size }
  claim trimmed_among(sales, 0, positions).size == 0
  claim used_among(sales, 0, positions) == valuations_at(sales, positions)
}
