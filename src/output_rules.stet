// What the two reports and the trimmed list have to say, byte for byte, in SPEC.md's terms. Only
// claims use this, and it calls none of the code that it judges.
part proofs/output_rules

import ./estimates { bounds_ignore_order, k_of, lower_of, upper_of }
import ./levels { Side, Standard, factor_of, level_of, relative_of }
import ./neighborhoods { members, members_by_filter, valuations_at }
import ./sales { Sale }
import ./study { Area, Study, trimmed_among, used_among }
import ./summary { Valuation, cod_of, figures_ignore_order, median_of, prd_of }
import ./trimming { Trim }

// What a line has after its median. `overall` is the median of `*`, or none on that line itself.
pub spec type Columns = measures(cod_limit: Int) | levels(Standard, overall: Int?)

// The whole report. It takes only their names from the neighborhoods.
pub spec fn report_text(studied: Study, minimum: Int, cod_limit: Int) -> [u8] {
  "neighborhood,sales,trimmed,used,median,cod,prd,uniformity,equity\n".bytes
    + neighborhood_lines(studied.neighborhoods, studied, minimum, :measures(cod_limit))
    + line_about("*", range_list(0, studied.sales.size), studied, minimum, :measures(cod_limit))
}

pub spec fn level_report_text(studied: Study, minimum: Int, standard: Standard) -> [u8] {
  "neighborhood,sales,trimmed,used,median,lower,upper,level,relative,factor\n".bytes
    + neighborhood_lines(
      studied.neighborhoods,
      studied,
      minimum,
      :levels(standard, overall_median(studied)),
    )
    + line_about("*", range_list(0, studied.sales.size), studied, minimum, :levels(standard, none))
}

pub spec fn overall_median(studied: Study) -> Int {
  median_of(used_among(studied.sales, studied.trim, range_list(0, studied.sales.size)))
}

pub spec fn neighborhood_lines(
  areas: [Area],
  studied: Study,
  minimum: Int,
  columns: Columns,
) -> [u8] {
  areas.flat_map(
    area => line_about(
      area.name.bytes,
      members(studied.sales, area.name.bytes),
      studied,
      minimum,
      columns,
    )
  )
}

// A line about the sales at some positions. Up to its median, it's the same in both reports (P8).
pub spec fn line_about(
  name: [u8],
  positions: [Int],
  studied: Study,
  minimum: Int,
  columns: Columns,
) -> [u8] {
  opaque
  if not every at in positions { 0 <= at < studied.sales.size } { return [] }

  trimmed = trimmed_among(studied.sales, studied.trim, positions)
  used = used_among(studied.sales, studied.trim, positions)
  name
    + count_columns(positions.size, trimmed.size, used.size)
    + figure_columns(used, minimum, columns)
    + "\n"
}

pub spec fn count_columns(sales: Int, trimmed: Int, used: Int) -> [u8] {
  ",".bytes
    + signed_decimal(sales)
    + ","
    + signed_decimal(trimmed)
    + ","
    + signed_decimal(used)
    + ","
}

// The columns after the counts.
pub spec fn figure_columns(used: [Valuation], minimum: Int, columns: Columns) -> [u8] {
  opaque
  figure_if(used.size >= minimum, median_of(used)) + "," + match columns {
    :measures(cod_limit) => measure_columns(used, minimum, cod_limit)
    :levels(standard, overall) =>
      level_columns(used, minimum, standard, relative_column(used, minimum, standard, overall))
  }
}

// R9 to R12, as the four columns after the median.
pub spec fn measure_columns(used: [Valuation], minimum: Int, cod_limit: Int) -> [u8] {
  if used.size < minimum { return "-,-,suppressed,suppressed".bytes }

  (cod, prd) = (cod_of(used), prd_of(used))
  uniformity_word = if cod < 500 {
    "low"
  } else if cod > 100 * cod_limit {
    "uneven"
  } else {
    "uniform"
  }

  equity_word = if prd > 1030 {
    "regressive"
  } else if prd < 980 {
    "progressive"
  } else {
    "neutral"
  }

  decimal_text(cod, 2) + "," + decimal_text(prd, 3) + "," + uniformity_word + "," + equity_word
}

// R13 to R17, as the five columns after the median.
pub spec fn level_columns(
  used: [Valuation],
  minimum: Int,
  standard: Standard,
  relative: [u8],
) -> [u8] {
  if used.size < minimum { return "-,-,suppressed,".bytes + relative + ",-" }

  has_interval = k_of(used.size, standard.confidence) > 0
  level = level_of(used, standard)
  figure_if(has_interval, lower_of(used, standard.confidence))
    + ","
    + figure_if(has_interval, upper_of(used, standard.confidence))
    + ","
    + level_word(level)
    + ","
    + relative
    + ","
    + figure_if(level is :under | :over, factor_of(used, standard.level))
}

pub spec fn figure_if(is_printed: Bool, ten_thousandths: Int) -> [u8] {
  opaque
  if is_printed { decimal_text(ten_thousandths, 4) } else { "-".bytes }
}

pub spec fn level_word(level: Side) -> [u8] {
  match level {
    :under => "low".bytes
    :over => "high".bytes
    :within => "within".bytes
    :unsure => "unsure".bytes
  }
}

pub spec fn relative_column(
  used: [Valuation],
  minimum: Int,
  standard: Standard,
  overall: Int?,
) -> [u8] {
  median = overall else return "-".bytes
  if used.size < minimum { return "suppressed".bytes }
  match relative_of(used, standard.confidence, median) {
    :under => "below".bytes
    :over => "above".bytes
    :within => "within".bytes
    :unsure => "unsure".bytes
  }
}

// Whether two inputs have the same sales in any order.
pub spec fn are_reordered(a: [Sale], b: [Sale]) -> Bool {
  is_permutation(anonymous(a), anonymous(b))
}

// The sales without their ids and line numbers, which no report shows.
spec fn anonymous(sales: [Sale]) -> [Sale] {
  sales.map(sale => Sale { ..sale, id: "", line_number: 0 })
}

// P6
pub proof fn order_is_ignored(a: Study, b: Study, minimum: Int, cod_limit: Int) {
  require a.trim.t == 0, b.trim.t == 0, are_reordered(a.sales, b.sales)
  claim report_text(a, minimum, cod_limit) == report_text(b, minimum, cod_limit)

  same_neighborhood_lines(a, b, minimum, :measures(cod_limit))
  same_jurisdiction_line(a, b, minimum, :measures(cod_limit))
}

// P6, for the level report.
pub proof fn levels_ignore_order(a: Study, b: Study, minimum: Int, standard: Standard) {
  require a.trim.t == 0, b.trim.t == 0, are_reordered(a.sales, b.sales)
  claim level_report_text(a, minimum, standard) == level_report_text(b, minimum, standard)

  same_overall_median(a, b)
  same_neighborhood_lines(a, b, minimum, :levels(standard, overall_median(a)))
  same_jurisdiction_line(a, b, minimum, :levels(standard, none))
}

// The whole trimmed list.
pub spec fn trimmed_list_text(studied: Study) -> [u8] {
  trimmed = trimmed_among(studied.sales, studied.trim, range_list(0, studied.sales.size))
  "id,neighborhood,adjusted,ratio\n".bytes + trimmed.flat_map(at => listed_line(studied.sales, at))
}

pub spec fn listed_line(sales: [Sale], at: Int) -> [u8] {
  sale = sales.get(at) else return []
  "{sale.id},{sale.neighborhood},{sale.valuation.adjusted},".bytes
    + decimal_text(sale.valuation.ratio, 6)
    + "\n".bytes
}

// The digits of a count of units, with a point before the last `places` and a digit before that.
pub spec fn decimal_text(units: Int, places: Size) -> [u8] {
  digits = zero_padded(units, places + 1)
  digits[..digits.size - places] + ".".bytes + digits[digits.size - places..]
}
