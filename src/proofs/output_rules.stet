// Why, with no trimming, two orders of the same sales give the same report (P6).
part of output_rules

proof fn same_neighborhood_lines(a: Study, b: Study, minimum: Int, columns: Columns) {
  require a.trim.t == 0, b.trim.t == 0, are_reordered(a.sales, b.sales)
  claim neighborhood_lines(a.neighborhoods, a, minimum, columns)
    == neighborhood_lines(b.neighborhoods, b, minimum, columns)

  same_names(a, b)
  prove every area in a.neighborhoods {
    line_about(area.name.bytes, members(a.sales, area.name.bytes), a, minimum, columns)
      == line_about(area.name.bytes, members(b.sales, area.name.bytes), b, minimum, columns)
  } by {
    same_neighborhood_line(a, b, area.name.bytes, minimum, columns)
  }

  prove neighborhood_lines(a.neighborhoods, a, minimum, columns)
      == neighborhood_lines(b.neighborhoods, b, minimum, columns) by {
    flat_map_same(
      a.neighborhoods,
      area => line_about(area.name.bytes, members(a.sales, area.name.bytes), a, minimum, columns),
      b.neighborhoods,
      area => line_about(area.name.bytes, members(b.sales, area.name.bytes), b, minimum, columns),
    )
  }
}

proof fn same_overall_median(a: Study, b: Study) {
  require a.trim.t == 0, b.trim.t == 0, are_reordered(a.sales, b.sales)
  claim overall_median(a) == overall_median(b)

  all_are_used(a.sales, a.trim, range_list(0, a.sales.size))
  all_are_used(b.sales, b.trim, range_list(0, b.sales.size))
  same_valuations(a.sales, b.sales)
  figures_ignore_order(
    used_among(a.sales, a.trim, range_list(0, a.sales.size)),
    used_among(b.sales, b.trim, range_list(0, b.sales.size)),
  )
}

proof fn same_names(a: Study, b: Study) {
  require are_reordered(a.sales, b.sales)
  claim a.neighborhoods.size == b.neighborhoods.size
  claim every at, area in a.neighborhoods { area.name == b.neighborhoods[at].name }

  names_are_among(a, b)
  names_are_among(b, a)
  same_members_sorted(
    a.neighborhoods.map(area => area.name),
    b.neighborhoods.map(area => area.name),
    (x, y) => x < y,
  )
}

proof fn names_are_among(a: Study, b: Study) {
  require are_reordered(a.sales, b.sales)
  claim every area in a.neighborhoods { b.neighborhoods.map(other => other.name).has(area.name) }

  prove every area in a.neighborhoods { members(b.sales, area.name.bytes).size > 0 } by {
    same_members(a.sales, b.sales, area.name.bytes)
  }
}

proof fn same_neighborhood_line(a: Study, b: Study, name: [u8], minimum: Int, columns: Columns) {
  require a.trim.t == 0, b.trim.t == 0, are_reordered(a.sales, b.sales)
  claim line_about(name, members(a.sales, name), a, minimum, columns)
    == line_about(name, members(b.sales, name), b, minimum, columns)

  same_members(a.sales, b.sales, name)
  same_line(name, a, members(a.sales, name), b, members(b.sales, name), minimum, columns)
}

proof fn same_members(a: [Sale], b: [Sale], name: [u8]) {
  require are_reordered(a, b)
  claim is_permutation(valuations_at(a, members(a, name)), valuations_at(b, members(b, name)))

  members_when_anonymous(a, name)
  members_when_anonymous(b, name)

  // Both sides are the same filter, of two orders of one list.
  members_by_filter(anonymous(a), name)
  members_by_filter(anonymous(b), name)  // The prover can find this one, but a reader expects it.
}

proof fn members_when_anonymous(sales: [Sale], name: [u8]) {
  spec others = anonymous(sales)
  claim valuations_at(sales, members(sales, name)) == valuations_at(others, members(others, name))

  prove members(sales, name) == members(others, name) by {
    filter_same(
      range_list(0, sales.size),
      at => sales[at].neighborhood.bytes == name,
      at => others[at].neighborhood.bytes == name,
    )
  }
}

proof fn same_valuations(a: [Sale], b: [Sale]) {
  require are_reordered(a, b)
  claim is_permutation(
    valuations_at(a, range_list(0, a.size)),
    valuations_at(b, range_list(0, b.size)),
  )

  prove valuations_at(a, range_list(0, a.size)) == anonymous(a).map(sale => sale.valuation)
  prove valuations_at(b, range_list(0, b.size)) == anonymous(b).map(sale => sale.valuation)
}

proof fn same_jurisdiction_line(a: Study, b: Study, minimum: Int, columns: Columns) {
  require a.trim.t == 0, b.trim.t == 0, are_reordered(a.sales, b.sales)
  claim line_about("*", range_list(0, a.sales.size), a, minimum, columns)
    == line_about("*", range_list(0, b.sales.size), b, minimum, columns)

  same_valuations(a.sales, b.sales)
  same_line("*", a, range_list(0, a.sales.size), b, range_list(0, b.sales.size), minimum, columns)
}

proof fn same_line(
  name: [u8],
  a: Study,
  in_a: [Int],
  b: Study,
  in_b: [Int],
  minimum: Int,
  columns: Columns,
) {
  require a.trim.t == 0, b.trim.t == 0
  require every at in in_a { 0 <= at < a.sales.size }, every at in in_b { 0 <= at < b.sales.size }
  require is_permutation(valuations_at(a.sales, in_a), valuations_at(b.sales, in_b))
  claim line_about(name, in_a, a, minimum, columns) == line_about(name, in_b, b, minimum, columns)

  all_are_used(a.sales, a.trim, in_a)
  all_are_used(b.sales, b.trim, in_b)
  columns_ignore_order(valuations_at(a.sales, in_a), valuations_at(b.sales, in_b), minimum, columns)
}

proof fn all_are_used(sales: [Sale], trim: Trim, positions: [Int]) {
  require trim.t == 0, every at in positions { 0 <= at < sales.size }
  claim trimmed_among(sales, trim, positions).size == 0
  claim used_among(sales, trim, positions) == valuations_at(sales, positions)
}

pub proof fn columns_ignore_order(a: [Valuation], b: [Valuation], minimum: Int, columns: Columns) {
  require is_permutation(a, b)
  claim figure_columns(a, minimum, columns) == figure_columns(b, minimum, columns)

  figures_ignore_order(a, b)
  if columns is :levels(standard, _) { bounds_ignore_order(a, b, standard.confidence) }
}
