// Why pooling the neighborhoods neither loses a sale nor counts one twice, and what R19 needs.
part of study

spec fn is_in_one_of(areas: [Area], sales: [Sale], at: Int) -> Bool {
  sales.get(at) is some(sale) and any area in areas { area.name.bytes == sale.neighborhood.bytes }
}

// The positions of the sales that belong to any of these areas.
spec fn covered(areas: [Area], sales: [Sale]) -> [Int] {
  claim every at in result { 0 <= at < sales.size }

  range_list(0, sales.size).filter(at => is_in_one_of(areas, sales, at))
}

// Whether pooling the areas gives the sales at these positions, in some order.
spec fn pools(areas: [Area], sales: [Sale], trim: Trim, positions: [Int]) -> Bool {
  opaque
  (every at in positions { 0 <= at < sales.size })
    and areas.sum(area => area.sale_count) == positions.size
    and is_permutation(areas.flat_map(area => area.trimmed), trimmed_among(sales, trim, positions))
    and is_permutation(areas.flat_map(area => area.used), used_among(sales, trim, positions))
}

proof fn pool_is_whole(areas: [Area], sales: [Sale], trim: Trim) {
  require are_neighborhoods(areas, sales, trim)
  claim pools(areas, sales, trim, range_list(0, sales.size))

  pool_holds_covered(areas, sales, trim)
  prove every at in 0..sales.size { is_in_one_of(areas, sales, at) }
  prove covered(areas, sales) == range_list(0, sales.size)
}

// This is by induction, taking off the last area.
proof fn pool_holds_covered(areas: [Area], sales: [Sale], trim: Trim) {
  require every area in areas { is_neighborhood(area, sales, trim) }
  require areas.all_distinct(area => area.name)
  claim pools(areas, sales, trim, covered(areas, sales))

  if areas.size > 0 {
    earlier = areas[..areas.size - 1]
    last = areas[areas.size - 1]
    prove areas == earlier + [last]
    pool_holds_covered(earlier, sales, trim)
    covers_one_more(earlier, last, sales)
    pools_one_more(earlier, last, sales, trim, covered(earlier, sales))
    pools_in_any_order(
      areas,
      sales,
      trim,
      covered(earlier, sales) + members(sales, last.name.bytes),
      covered(areas, sales),
    )
  } else {
    prove covered(areas, sales).size == 0
  }
}

proof fn covers_one_more(earlier: [Area], last: Area, sales: [Sale]) {
  require every area in earlier { area.name != last.name }
  claim is_permutation(
    covered(earlier, sales) + members(sales, last.name.bytes),
    covered(earlier + [last], sales),
  )

  prove every at in 0..sales.size {
    is_in_one_of(earlier + [last], sales, at)
      == (is_in_one_of(earlier, sales, at) or sales[at].neighborhood.bytes == last.name.bytes)
  }
}

proof fn pools_one_more(earlier: [Area], last: Area, sales: [Sale], trim: Trim, positions: [Int]) {
  require pools(earlier, sales, trim, positions), is_neighborhood(last, sales, trim)

  spec own = members(sales, last.name.bytes)
  claim pools(earlier + [last], sales, trim, positions + own)

  prove used_among(sales, trim, positions + own) == used_among(sales, trim, positions) + last.used
  prove (earlier + [last]).flat_map(area => area.trimmed)
    == earlier.flat_map(area => area.trimmed) + last.trimmed
  prove (earlier + [last]).flat_map(area => area.used)
    == earlier.flat_map(area => area.used) + last.used
  prove is_permutation(
    (earlier + [last]).flat_map(area => area.trimmed),
    trimmed_among(sales, trim, positions + own),
  )
  prove is_permutation(
    (earlier + [last]).flat_map(area => area.used),
    used_among(sales, trim, positions + own),
  )
}

proof fn pools_in_any_order(areas: [Area], sales: [Sale], trim: Trim, a: [Int], b: [Int]) {
  require pools(areas, sales, trim, a), is_permutation(a, b)
  claim pools(areas, sales, trim, b)

  prove is_permutation(used_among(sales, trim, a), used_among(sales, trim, b))
}

proof fn counts_add_up(areas: [Area]) {
  require every area in areas { area.sale_count == area.trimmed.size + area.used.size }
  claim areas.sum(area => area.sale_count)
    == areas.flat_map(area => area.trimmed).size + areas.flat_map(area => area.used).size
}

proof fn some_are_refused(sales: [Sale], trim: Trim, name: [u8]) {
  claim if has_too_many_beyond(ratios_in(sales, name), trim) {
    any sale in sales { is_refused(sale, sales, trim) }
  }
}

proof fn untouched_if_within_cap(sales: [Sale], trim: Trim, name: [u8]) {
  spec rest = sales.filter(sale => not is_refused(sale, sales, trim))
  claim if not has_too_many_beyond(ratios_in(sales, name), trim) {
    ratios_in(rest, name) == ratios_in(sales, name)
  }

  members_by_filter(sales, name)
  members_by_filter(rest, name)
  prove if not has_too_many_beyond(ratios_in(sales, name), trim) {
    every n in 0..=sales.size {
      sales[..n]
          .filter(sale => not is_refused(sale, sales, trim))
          .filter(sale => sale.neighborhood.bytes == name)
        == sales[..n].filter(sale => sale.neighborhood.bytes == name)
    }
  }
}
