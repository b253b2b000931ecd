// Sorts the sales into neighborhoods, and each one's into trimmed and used (R5 and R8).
must not panic

part proofs/study

import ./neighborhoods { Groups, are_groups_of, group_positions, members, ratios_in, valuations_at }
import ./ratios { Ratio }
import ./refusal { BeyondLimits, is_refused, refuse_beyond_limits, refused_lines }
import ./sales { Sale }
import ./summary { Valuation }
import ./trimming {
  Trim, has_too_many_beyond, is_beyond_limits, is_picked, trimmed_positions,
  beyond_limits_are_picked,
}

// A neighborhood, or the whole jurisdiction. `trimmed` holds positions in the list of all sales.
pub data Area { name: Text, sale_count: Int, trimmed: List<Int>, used: List<Valuation> }

// The sales, and what became of them. Other modules can't put one study's positions with another's
// sales.
pub type Study {
  pub readonly sales: [Sale],
  pub readonly trim: Trim,
  pub readonly neighborhoods: List<Area>,
}
  claim are_neighborhoods(@neighborhoods, @sales, @trim)

  // P5
  claim every area in @neighborhoods { area.sale_count == area.trimmed.size + area.used.size }

  // However many outliers it has, a neighborhood keeps four fifths of its sales.
  claim every area in @neighborhoods { 5 * area.trimmed.size <= area.sale_count }

  // P13. Every report is made from a Study, so no sale beyond the limits counts in its figures.
  claim if @trim.t != 0 {
    every area in @neighborhoods { uses_none_beyond_limits(area, @trim) }
  }

pub spec fn uses_none_beyond_limits(area: Area, trim: Trim) -> Bool {
  every valuation in area.used { not is_beyond_limits(valuation.ratio, trim.limits) }
}

// R5. Whether the trimming picks a sale, when it's given the ratios of that sale's neighborhood.
pub spec fn is_trimmed(sales: [Sale], trim: Trim, at: Int) -> Bool {
  opaque
  sale = sales.get(at) else return false
  name = sale.neighborhood.bytes
  is_picked(ratios_in(sales, name), trim, members(sales, name).find(at) else -1)
}

// The positions of those of some sales that are trimmed.
pub spec fn trimmed_among(sales: [Sale], trim: Trim, positions: [Int]) -> [Int] {
  positions.filter(at => is_trimmed(sales, trim, at))
}

// R8. The valuations of the others.
pub spec fn used_among(sales: [Sale], trim: Trim, positions: [Int]) -> [Valuation] {
  require every at in positions { 0 <= at < sales.size }

  valuations_at(sales, positions.filter(at => not is_trimmed(sales, trim, at)))
}

// Whether an area holds exactly the sales that have its name, each as trimmed or as used.
pub spec fn is_neighborhood(area: Area, sales: [Sale], trim: Trim) -> Bool {
  own = members(sales, area.name.bytes)
  area.sale_count == own.size
    and area.trimmed == trimmed_among(sales, trim, own)
    and area.used == used_among(sales, trim, own)
}

// Whether each neighborhood that has a sale is there once, in ascending byte order.
pub spec fn are_neighborhoods(areas: [Area], sales: [Sale], trim: Trim) -> Bool {
  (every area in areas { is_neighborhood(area, sales, trim) and area.sale_count > 0 })
    and (every sale in sales {
      any area in areas { area.name == sale.neighborhood }
    })
    and (every i in 0..areas.size {
      every j in 0..i { areas[j].name < areas[i].name }
    })
}

// R8. Whether an area holds every sale once, as trimmed or as used, in any order.
pub spec fn is_jurisdiction(area: Area, sales: [Sale], trim: Trim) -> Bool {
  all = range_list(0, sales.size)
  area.sale_count == sales.size
    and is_permutation(area.trimmed, trimmed_among(sales, trim, all))
    and is_permutation(area.used, used_among(sales, trim, all))
}

pub fn Study.new(sales: [Sale], trim: Trim) -> Study {
  claim if succeeds { result.sales == sales and result.trim == trim }

  // P14
  claim fails == any sale in sales { is_refused(sale, sales, trim) }
  claim if fails BeyondLimits(refusal) { refusal.line_numbers == refused_lines(sales, trim) }

  // P12
  claim if trim.t == 0 or trim.limits is none { succeeds }

  groups = group_positions(sales)
  refuse_beyond_limits(groups, sales, trim)
  Study { sales, trim, neighborhoods: trim_neighborhoods(groups, sales, trim) }
}

fn trim_neighborhoods(take groups: Groups, sales: [Sale], trim: Trim) -> List<Area> {
  proved require are_groups_of(groups, sales)
  proved require every name, _ in groups {
    not has_too_many_beyond(ratios_in(sales, name.bytes), trim)
  }

  claim are_neighborhoods(result, sales, trim)
  claim every area in result { is_fairly_trimmed(area, trim) }

  var areas = groups.map((name, positions) => trim_neighborhood(name, positions, sales, trim))
  proof areas_match_groups(areas, groups, sales, trim)
  drop(groups)  // With many neighborhoods, the sort needs the room.
  areas.sort_by(area => area.name[..])
  areas
}

fn trim_neighborhood(name: Str, positions: [Int], sales: [Sale], trim: Trim) -> Area {
  proved require positions == members(sales, name.bytes)
  proved require not has_too_many_beyond(ratios_in(sales, name.bytes), trim)
  claim result.name == name and is_neighborhood(result, sales, trim)
  claim is_fairly_trimmed(result, trim)

  valuations = positions.map(at => sales[at].valuation)
  picked = trimmed_positions(valuations.map(valuation => valuation.ratio), trim)
  trimmed = Set.of(picked)
  spec ratios = valuations.map(valuation => valuation.ratio)
  proof picked_are_trimmed(picked, ratios, sales, trim, name.bytes)

  var area = Area { name, sale_count: positions.size, trimmed: [], used: [] }
  for index, at in positions {
    invariant area.trimmed == trimmed_among(sales, trim, positions[..index])
    invariant area.used == used_among(sales, trim, positions[..index])

    if trimmed.has(index) { area.trimmed.push(at) } else { area.used.push(valuations[index]) }
  }

  proof used_are_within_limits(area, sales, trim)
  area
}

// R8. Suppressed neighborhoods count too, and nothing is trimmed again.
pub fn Study.jurisdiction(self) -> Area {
  claim result.name == "*" and is_jurisdiction(result, @sales, @trim)

  // P13
  claim if @trim.t != 0 { uses_none_beyond_limits(result, @trim) }

  // P5
  claim result.sale_count == result.trimmed.size + result.used.size
  claim result.sale_count == @neighborhoods.sum(area => area.sale_count)
  claim result.trimmed.size == @neighborhoods.sum(area => area.trimmed.size)
  claim result.used.size == @neighborhoods.sum(area => area.used.size)

  proof pool_is_whole(@neighborhoods, @sales, @trim)

  // The prover can do without this step, but only by a long search.
  proof counts_add_up(@neighborhoods)
  Area {
    name: "*",
    sale_count: @sales.size,
    trimmed: @neighborhoods.flat_map(area => area.trimmed),
    used: @neighborhoods.flat_map(area => area.used),
  }
}

pub fn Study.trimmed_in_input_order(self) -> List<Int> {
  claim result == trimmed_among(@sales, @trim, range_list(0, @sales.size))

  // P11. No sale is listed twice, and the list is as long as the reports' trimmed counts say.
  claim result.all_distinct(at => at)
  claim result.size == @neighborhoods.sum(area => area.trimmed.size)

  proof pool_is_whole(@neighborhoods, @sales, @trim)
  positions = @neighborhoods.flat_map(area => area.trimmed)
  spec expected = trimmed_among(@sales, @trim, range_list(0, @sales.size))
  prove every i in 1..expected.size { expected[i - 1] < expected[i] }
  positions.sorted()
}
