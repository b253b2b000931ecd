// What the report and the trimmed list have to say, byte for byte, in SPEC.md's terms. Only claims
// use this, and it calls none of the code that it judges.
part proofs/output_rules

import ./sales { Sale }
import ./study { Area, Study, is_trimmed, members, trimmed_among, used_among, valuations_at }
import ./summary { Valuation, cod_of, figures_ignore_order, median_of, prd_of }

// The whole report. It takes only their names from the neighborhoods.
pub spec fn report_text(studied: Study, minimum: Int, cod_limit: Int) -> [u8] {
  "neighborhood,sales,trimmed,used,median,cod,prd,uniformity,equity\n".bytes
    + neighborhood_lines(studied.neighborhoods, studied, minimum, cod_limit)
    + line_about("*", range_list(0, studied.sales.size), studied, minimum, cod_limit)
}

pub spec fn neighborhood_lines(
  areas: [Area],
  studied: Study,
  minimum: Int,
  cod_limit: Int,
) -> [u8] {
  areas.flat_map(
    area => line_about(
      area.name.bytes,
      members(studied.sales, area.name.bytes),
      studied,
      minimum,
      cod_limit,
    )
  )
}

// The report's line about the sales at some positions.
pub spec fn line_about(
  name: [u8],
  positions: [Int],
  studied: Study,
  minimum: Int,
  cod_limit: Int,
) -> [u8] {
  opaque
  if not every at in positions { 0 <= at < studied.sales.size } { return [] }

  trimmed = trimmed_among(studied.sales, studied.t, positions)
  used = used_among(studied.sales, studied.t, positions)
  name
    + count_columns(positions.size, trimmed.size, used.size)
    + figure_columns(used, minimum, cod_limit)
    + "\n"
}

pub spec fn count_columns(sales: Int, trimmed: Int, used: Int) -> [u8] {
  ",".bytes
    + signed_decimal(sales)
    + ","
    + signed_decimal(trimmed)
    + ","
    + signed_decimal(used)
    + ","
}

// R9 to R12, as the five columns after the counts.
pub spec fn figure_columns(used: [Valuation], minimum: Int, cod_limit: Int) -> [u8] {
  opaque
  if used.size < minimum { return "-,-,-,suppressed,suppressed".bytes }

  (cod, prd) = (cod_of(used), prd_of(used))
  uniformity_word = if cod < 500 {
    "low"
  } else if cod > 100 * cod_limit {
    "uneven"
  } else {
    "uniform"
  }

  equity_word = if prd > 1030 {
    "regressive"
  } else if prd < 980 {
    "progressive"
  } else {
    "neutral"
  }

  decimal_text(median_of(used), 4)
    + ","
    + decimal_text(cod, 2)
    + ","
    + decimal_text(prd, 3)
    + ","
    + uniformity_word
    + ","
    + equity_word
}

// P6
pub proof fn order_is_ignored(a: Study, b: Study, minimum: Int, cod_limit: Int) {
  require a.t == 0, b.t == 0, is_permutation(a.sales, b.sales)
  claim report_text(a, minimum, cod_limit) == report_text(b, minimum, cod_limit)

  same_names(a, b)
  prove every area in a.neighborhoods {
    line_about(area.name.bytes, members(a.sales, area.name.bytes), a, minimum, cod_limit)
      == line_about(area.name.bytes, members(b.sales, area.name.bytes), b, minimum, cod_limit)
  } by {
    same_neighborhood_line(a, b, area.name.bytes, minimum, cod_limit)
  }

  prove neighborhood_lines(a.neighborhoods, a, minimum, cod_limit)
      == neighborhood_lines(b.neighborhoods, b, minimum, cod_limit) by {
    flat_map_same(
      a.neighborhoods,
      area => line_about(area.name.bytes, members(a.sales, area.name.bytes), a, minimum, cod_limit),
      b.neighborhoods,
      area => line_about(area.name.bytes, members(b.sales, area.name.bytes), b, minimum, cod_limit),
    )
  }

  same_jurisdiction_line(a, b, minimum, cod_limit)
}

// The whole trimmed list.
pub spec fn trimmed_list_text(studied: Study) -> [u8] {
  trimmed = trimmed_among(studied.sales, studied.t, range_list(0, studied.sales.size))
  "id,neighborhood,adjusted,ratio\n".bytes + trimmed.flat_map(at => listed_line(studied.sales, at))
}

pub spec fn listed_line(sales: [Sale], at: Int) -> [u8] {
  sale = sales.get(at) else return []
  "{sale.id},{sale.neighborhood},{sale.valuation.adjusted},".bytes
    + decimal_text(sale.valuation.ratio, 6)
    + "\n".bytes
}

// The digits of a count of units, with a point before the last `places` and a digit before that.
pub spec fn decimal_text(units: Int, places: Size) -> [u8] {
  digits = zero_padded(units, places + 1)
  digits[..digits.size - places] + ".".bytes + digits[digits.size - places..]
}
