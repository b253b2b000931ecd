// Why pooling the neighborhoods neither loses a sale nor counts one twice.
part of study

spec fn is_in_one_of(areas: [Area], sales: [Sale], at: Int) -> Bool {
  sales.get(at) is some(sale) and any area in areas { area.name.bytes == sale.neighborhood.bytes }
}

// The positions of the sales that belong to any of these areas.
spec fn covered(areas: [Area], sales: [Sale]) -> [Int] {
  claim every at in result { 0 <= at < sales.size }

  range_list(0, sales.size).filter(at => is_in_one_of(areas, sales, at))
}

// Whether pooling the areas gives the sales at these positions, in some order.
spec fn pools(areas: [Area], sales: [Sale], trim: Trim, positions: [Int]) -> Bool {
  opaque
  (every at in positions { 0 <= at < sales.size })
    and areas.sum(area => area.sale_count) == positions.size
    and is_permutation(areas.flat_map(area => area.trimmed), trimmed_among(sales, trim, positions))
    and is_permutation(areas.flat_map(area => area.used), used_among(sales, trim, positions))
}

proof fn pool_is_whole(areas: [Area], sales: [Sale], trim: Trim) {
  require are_neighborhoods(areas, sales, trim)
  claim pools(areas, sales, trim, range_list(0, sales.size))

  pool_holds_covered(areas, sales, trim)
  prove every at in 0..sales.size { is_in_one_of(areas, sales, at) }
  prove covered(areas, sales) == range_list(0, sales.size)
}

// This is by induction, taking off the last area.
proof fn pool_holds_covered(areas: [Area], sales: [Sale], trim: Trim) {
  require every area in areas { is_neighborhood(area, sales, trim) }
  require areas.all_distinct(area => area.name)
  claim pools(areas, sales, trim, covered(areas, sales))

  if areas.size > 0 {
    earlier = areas[..areas.size - 1]
    last = areas[areas.size - 1]
    prove areas == earlier + [last]
    pool_holds_covered(earlier, sales, trim)
    covers_one_more(earlier, last, sales)
    pools_one_more(earlier, last, sales, trim, covered(earlier, sales))
    pools_in_any_order(
      areas,
      sales,
      trim,
      covered(earlier, sales) + members(sales, last.name.bytes),
      covered(areas, sales),
    )
  } else {
    prove covered(areas, sales).size == 0
  }
}

proof fn covers_one_more(earlier: [Area], last: Area, sales: [Sale]) {
  require every area in earlier { area.name != last.name }
  claim is_permutation(
    covered(earlier, sales) + members(sales, last.name.bytes),
    covered(earlier + [last], sales),
  )

  prove every at in 0..sales.size {
    is_in_one_of(earlier + [last], sales, at)
      == (is_in_one_of(earlier, sales, at) or sales[at].neighborhood.bytes == last.name.bytes)
  }
}

proof fn pools_one_more(earlier: [Area], last: Area, sales: [Sale], trim: Trim, positions: [Int]) {
  require pools(earlier, sales, trim, positions), is_neighborhood(last, sales, trim)

  spec own = members(sales, last.name.bytes)
  claim pools(earlier + [last], sales, trim, positions + own)

  prove used_among(sales, trim, positions + own) == used_among(sales, trim, positions) + last.used
  prove (earlier + [last]).flat_map(area => area.trimmed)
    == earlier.flat_map(area => area.trimmed) + last.trimmed
  prove (earlier + [last]).flat_map(area => area.used)
    == earlier.flat_map(area => area.used) + last.used
  prove is_permutation(
    (earlier + [last]).flat_map(area => area.trimmed),
    trimmed_among(sales, trim, positions + own),
  )
  prove is_permutation(
    (earlier + [last]).flat_map(area => area.used),
    used_among(sales, trim, positions + own),
  )
}

proof fn pools_in_any_order(areas: [Area], sales: [Sale], trim: Trim, a: [Int], b: [Int]) {
  require pools(areas, sales, trim, a), is_permutation(a, b)
  claim pools(areas, sales, trim, b)

  prove is_permutation(used_among(sales, trim, a), used_among(sales, trim, b))
}

proof fn counts_add_up(areas: [Area]) {
  require every area in areas { area.sale_count == area.trimmed.size + area.used.size }
  claim areas.sum(area => area.sale_count)
    == areas.flat_map(area => area.trimmed).size + areas.flat_map(area => area.used).size
}

// What Study claims of each neighborhood's trimming, as one term for the functions that make one.
spec fn is_fairly_trimmed(area: Area, trim: Trim) -> Bool {
  area.sale_count == area.trimmed.size + area.used.size
    and 5 * area.trimmed.size <= area.sale_count
    and (trim.t == 0 or uses_none_beyond_limits(area, trim))
}

proof fn areas_match_groups(areas: [Area], groups: Groups, sales: [Sale], trim: Trim) {
  require are_groups_of(groups, sales), areas.size == groups.size
  require every index, entry in groups.entry_list() {
    areas[index].name == entry.key and is_neighborhood(areas[index], sales, trim)
  }

  claim areas.all_distinct(area => area.name)
  claim every area in areas { is_neighborhood(area, sales, trim) and area.sale_count > 0 }
  claim every sale in sales {
    any area in areas { area.name == sale.neighborhood }
  }
}

proof fn trimmed_if_picked(sales: [Sale], trim: Trim, name: [u8], index: Int) {
  spec own = members(sales, name)

  require 0 <= index < own.size

  claim is_trimmed(sales, trim, own[index]) == is_picked(ratios_in(sales, name), trim, index)

  prove own.find(own[index]) == index
}

proof fn used_are_within_limits(area: Area, sales: [Sale], trim: Trim) {
  require sales.size <= Size.max_items(), is_neighborhood(area, sales, trim)
  require not has_too_many_beyond(ratios_in(sales, area.name.bytes), trim)
  claim if trim.t != 0 { uses_none_beyond_limits(area, trim) }

  beyond_limits_are_picked(ratios_in(sales, area.name.bytes), trim)
  prove every index, at in members(sales, area.name.bytes) {
    if trim.t != 0 and is_beyond_limits(sales[at].valuation.ratio, trim.limits) {
      is_trimmed(sales, trim, at)
    }
  } by {
    trimmed_if_picked(sales, trim, area.name.bytes, index)
  }
}

// `picked` holds indexes among a neighborhood's members, and `is_trimmed` takes positions.
proof fn picked_are_trimmed(picked: [Int], ratios: [Ratio], sales: [Sale], trim: Trim, name: [u8]) {
  spec own = members(sales, name)

  require ratios == ratios_in(sales, name)
  require every index in 0..own.size { picked.has(index) == is_picked(ratios, trim, index) }

  claim every index, at in own { picked.has(index) == is_trimmed(sales, trim, at) }
  claim trimmed_among(sales, trim, own).size <= picked.size

  prove every index, at in own { picked.has(index) == is_trimmed(sales, trim, at) } by {
    trimmed_if_picked(sales, trim, name, index)
  }

  prove every n in 0..=own.size {
    trimmed_among(sales, trim, own[..n]).size == range_list(0, n).count(index => picked.has(index))
  }

  spec indexes = range_list(0, own.size).filter(index => picked.has(index))
  pigeonhole(indexes, index => index, picked)
}
