// The text of the report, the level report and the trimmed list.
must not panic

part proofs/output

import big { Integer }
import ./estimates { Estimate, PrintedRatio, estimate, is_estimate_of, k_of, lower_of, upper_of }
import ./levels {
  Standard, against_jurisdiction, against_law, correcting_factor, factor_of, follows_the_rules,
  level_of,
}
import ./neighborhoods { members }
import ./options { Minimum }
import ./output_rules {
  Columns, columns_ignore_order, count_columns, decimal_text, figure_columns, figure_if, level_word,
  level_report_text, line_about, listed_line, neighborhood_lines, overall_median, relative_column,
  report_text, trimmed_list_text,
}
import ./sales { Sale }
import ./study { Area, Study, is_jurisdiction, trimmed_among, used_among }
import ./summary { Valuation, figures_ignore_order, median_of, summarize }
import ./verdicts { CodLimit, equity, uniformity }

pub fn report(studied: Study, minimum: Minimum, cod_limit: CodLimit) -> Text {
  claim result == report_text(studied, minimum, cod_limit)

  var text = "neighborhood,sales,trimmed,used,median,cod,prd,uniformity,equity\n"
  spec header = text.bytes
  spec columns = Columns.measures(cod_limit)
  for index, area in studied.neighborhoods {
    invariant text == header + area_lines(studied.neighborhoods[..index], minimum, columns)

    text.add(report_line(area, minimum, cod_limit))
  }

  whole = studied.jurisdiction()
  text.add(report_line(whole, minimum, cod_limit))
  proof report_is_its_lines(studied, whole, minimum, cod_limit)
  text
}

fn report_line(area: Area, minimum: Minimum, cod_limit: CodLimit) -> Text {
  claim result == area_line(area, minimum, :measures(cod_limit))

  counts = name_and_counts(area)
  figures = summarize(area.used, minimum) else return "{counts},-,-,-,suppressed,suppressed\n"

  median = with_decimals(figures.median, 4)
  cod = with_decimals(figures.cod, 2)
  prd = with_decimals(figures.prd, 3)
  verdicts = "{uniformity(figures.cod, cod_limit).name},{equity(figures.prd).name}"
  "{counts},{median},{cod},{prd},{verdicts}\n"
}

pub fn level_report(studied: Study, minimum: Minimum, standard: Standard) -> Text {
  claim result == level_report_text(studied, minimum, standard)

  // The last line's estimate comes first, since the others are compared with its median.
  whole = studied.jurisdiction()
  pooled = estimate(whole.used, minimum, standard.confidence)
  overall = pooled?.median()
  proof overall_is_known(studied, whole, pooled, minimum, standard)

  var text = "neighborhood,sales,trimmed,used,median,lower,upper,level,relative,factor\n"
  spec header = text.bytes
  spec columns = Columns.levels(standard, overall_median(studied))
  for index, area in studied.neighborhoods {
    invariant text == header + area_lines(studied.neighborhoods[..index], minimum, columns)

    text.add(neighborhood_level_line(area, minimum, standard, overall))
  }

  text.add(level_line(whole, pooled, standard, "-"))
  proof level_report_is_its_lines(studied, whole, pooled, minimum, standard)
  text
}

inline fn neighborhood_level_line(
  area: Area,
  minimum: Minimum,
  standard: Standard,
  overall: PrintedRatio?,
) -> Text {
  proved require if area.used.size >= minimum { overall is not none }
  claim is_level_line(result.bytes, area, minimum, standard, overall)

  own = estimate(area.used, minimum, standard.confidence)
  proof neighborhood_line_is_area_line(area, own, minimum, standard, overall)
  level_line(area, own, standard, relative_word(own, overall))
}

// The jurisdiction pools every neighborhood, so it has a median if any of them does.
fn relative_word(own: Estimate?, overall: PrintedRatio?) -> Str {
  proved require if own is not none { overall is not none }

  found = own else return "suppressed"
  against_jurisdiction(found, overall else never).relative_word
}

fn level_line(area: Area, own: Estimate?, standard: Standard, relative: Str) -> Text {
  counts = name_and_counts(area)
  found = own else return "{counts},-,-,-,suppressed,{relative},-\n"

  median = figure_or_dash(found.median())
  lower = figure_or_dash(found.interval?.lower)
  upper = figure_or_dash(found.interval?.upper)
  level = against_law(found, standard).level_word
  factor = figure_or_dash(correcting_factor(found, standard))
  "{counts},{median},{lower},{upper},{level},{relative},{factor}\n"
}

fn name_and_counts(area: Area) -> Text {
  "{area.name},{area.sale_count},{area.trimmed.size},{area.used.size}"
}

fn figure_or_dash(ten_thousandths: Int?) -> Text {
  proved require if ten_thousandths is some(units) { units >= 0 }
  claim result == if ten_thousandths is some(units) { decimal_text(units, 4) } else { "-".bytes }

  with_decimals(Integer.from_int(ten_thousandths else return "-"), 4)
}

pub fn trimmed_list(studied: Study) -> Text {
  claim result == trimmed_list_text(studied)

  var text = "id,neighborhood,adjusted,ratio\n"
  positions = studied.trimmed_in_input_order()
  for index, at in positions {
    invariant text
      == "id,neighborhood,adjusted,ratio\n".bytes
        + positions[..index].flat_map(done => listed_line(studied.sales, done))

    text.add(trimmed_line(studied.sales, at))
  }

  text
}

fn trimmed_line(sales: [Sale], at: Int) -> Text {
  proved require 0 <= at < sales.size
  claim result == listed_line(sales, at)

  sale = sales[at]
  ratio = with_decimals(Integer.from_int(sale.valuation.ratio), 6)
  "{sale.id},{sale.neighborhood},{sale.valuation.adjusted},{ratio}\n"
}

// Writes a count of units of the last decimal place, such as 875 thousandths, as 0.875.
fn with_decimals(units: Integer, places: Size) -> Text {
  proved require units.value() >= 0
  claim result == decimal_text(units.value(), places)

  // Whatever the padding, the digits are the same number, with the point in the right place.
  spec point = result.size - places - 1
  claim point >= 1 and result[point] == '.'
  claim parsed_int(result.bytes[..point] + result.bytes[point + 1..]) == units.value()

  var digits = units.decimal().pad_start(places + 1, '0')
  spec plain = signed_decimal(units.value())
  prove plain.char_count() == plain.size by { ascii_is_a_byte_each(plain) }
  proof int_reads_back(units.value(), places + 1)
  digits.insert(digits.size - places, ".")
  digits
}

expect with_decimals(Integer.from_int(0), 2) == "0.00"
expect with_decimals(Integer.from_int(7), 4) == "0.0007"
expect with_decimals(Integer.from_int(875), 3) == "0.875"
expect with_decimals(Integer.from_int(1429), 2) == "14.29"
