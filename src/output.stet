// The text of the report and of the trimmed list.
must not panic

import big { Integer }
import ./options { Minimum }
import ./sales { Sale }
import ./study { Area, Study, trimmed_among }
import ./summary { summarize }
import ./verdicts { CodLimit, equity, uniformity }

pub fn report(studied: Study, minimum: Minimum, cod_limit: CodLimit) -> Text {
  var text = "neighborhood,sales,trimmed,used,median,cod,prd,uniformity,equity\n"
  for area in studied.neighborhoods { text.add(report_line(area, minimum, cod_limit)) }
  text.add(report_line(studied.jurisdiction(), minimum, cod_limit))
  text
}

fn report_line(area: Area, minimum: Minimum, cod_limit: CodLimit) -> Text {
  counts = "{area.name},{area.sale_count},{area.trimmed.size},{area.used.size}"
  figures = summarize(area.used, minimum) else return "{counts},-,-,-,suppressed,suppressed\n"

  median = with_decimals(figures.median, 4)
  cod = with_decimals(figures.cod, 2)
  prd = with_decimals(figures.prd, 3)
  verdicts = "{uniformity(figures.cod, cod_limit).name},{equity(figures.prd).name}"
  "{counts},{median},{cod},{prd},{verdicts}\n"
}

spec fn listed_line(sales: [Sale], at: Int) -> [u8] {
  sale = sales.get(at) else return []
  "{sale.id},{sale.neighborhood},{sale.valuation.adjusted},".bytes
    + decimal_text(sale.valuation.ratio, 6)
    + "\n".bytes
}

pub fn trimmed_list(studied: Study) -> Text {
  spec trimmed = trimmed_among(studied.sales, studied.t, range_list(0, studied.sales.size))
  claim result
    == "id,neighborhood,adjusted,ratio\n".bytes
      + trimmed.flat_map(at => listed_line(studied.sales, at))

  var text = "id,neighborhood,adjusted,ratio\n"
  positions = studied.trimmed_in_input_order()
  for index, at in positions {
    invariant text
      == "id,neighborhood,adjusted,ratio\n".bytes
        + positions[..index].flat_map(done => listed_line(studied.sales, done))

    text.add(trimmed_line(studied.sales, at))
  }

  text
}

fn trimmed_line(sales: [Sale], at: Int) -> Text {
  proved require 0 <= at < sales.size
  claim result == listed_line(sales, at)

  sale = sales[at]
  ratio = with_decimals(Integer.from_int(sale.valuation.ratio), 6)
  "{sale.id},{sale.neighborhood},{sale.valuation.adjusted},{ratio}\n"
}

spec fn decimal_text(units: Int, places: Size) -> [u8] {
  digits = zero_padded(units, places + 1)
  digits[..digits.size - places] + ".".bytes + digits[digits.size - places..]
}

// Writes a count of units of the last decimal place, such as 875 thousandths, as 0.875.
fn with_decimals(units: Integer, places: Size) -> Text {
  proved require units.value() >= 0
  claim result == decimal_text(units.value(), places)

  // Whatever the padding, the digits are the same number, with the point in the right place.
  spec point = result.size - places - 1
  claim point >= 1 and result[point] == '.'
  claim parsed_int(result.bytes[..point] + result.bytes[point + 1..]) == units.value()

  var digits = units.decimal().pad_start(places + 1, '0')
  spec plain = signed_decimal(units.value())
  prove every c in plain { '0' <= c <= '9' }
  prove plain.char_count() == plain.size by { ascii_is_a_byte_each(plain) }
  prove digits == zero_padded(units.value(), places + 1)
  prove every c in digits.bytes { c < 128 }
  proof int_reads_back(units.value(), places + 1)
  spec padded = digits.bytes
  spec cut = padded.size - places
  digits.insert(digits.size - places, ".")
  prove digits == padded[..cut] + ".".bytes + padded[cut..]
  prove digits.bytes[..cut] + digits.bytes[cut + 1..] == padded
  digits
}

proof fn ascii_is_a_byte_each(text: [u8]) {
  require every c in text { c < 128 }
  claim text.char_count() == text.size

  if text.size > 0 { ascii_is_a_byte_each(text[..text.size - 1]) }
}

expect with_decimals(Integer.from_int(0), 2) == "0.00"
expect with_decimals(Integer.from_int(7), 4) == "0.0007"
expect with_decimals(Integer.from_int(875), 3) == "0.875"
expect with_decimals(Integer.from_int(1429), 2) == "14.29"
