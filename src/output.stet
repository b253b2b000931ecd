// The text of the report and of the trimmed list.
import big { Integer }
import ./options { Minimum }
import ./study { Area, Study }
import ./summary { summarize }
import ./verdicts { CodLimit, equity, uniformity }

pub fn report(studied: Study, minimum: Minimum, cod_limit: CodLimit) -> Text {
  var text = "neighborhood,sales,trimmed,used,median,cod,prd,uniformity,equity\n"
  for area in studied.neighborhoods { text.add(report_line(area, minimum, cod_limit)) }
  text.add(report_line(studied.jurisdiction(), minimum, cod_limit))
  text
}

fn report_line(area: Area, minimum: Minimum, cod_limit: CodLimit) -> Text {
  counts = "{area.name},{area.sale_count},{area.trimmed.size},{area.used.size}"
  figures = summarize(area.used, minimum) else return "{counts},-,-,-,suppressed,suppressed\n"

  median = with_decimals(figures.median, 4)
  cod = with_decimals(figures.cod, 2)
  prd = with_decimals(figures.prd, 3)
  verdicts = "{uniformity(figures.cod, cod_limit).name},{equity(figures.prd).name}"
  "{counts},{median},{cod},{prd},{verdicts}\n"
}

pub fn trimmed_list(studied: Study) -> Text {
  var text = "id,neighborhood,adjusted,ratio\n"
  for at in studied.neighborhoods.flat_map(area => area.trimmed).sorted() {
    sale = studied.sales[at]
    ratio = with_decimals(Integer.from_int(sale.valuation.ratio), 6)
    text.add("{sale.id},{sale.neighborhood},{sale.valuation.adjusted},{ratio}\n")
  }

  text
}

// Writes a count of units of the last decimal place, such as 875 thousandths, as 0.875.
fn with_decimals(units: Integer, places: Size) -> Text {
  require not units.negative

  var digits = units.decimal().pad_start(places + 1, '0')
  digits.insert(digits.size - places, ".")
  digits
}

expect with_decimals(Integer.from_int(0), 2) == "0.00"
expect with_decimals(Integer.from_int(7), 4) == "0.0007"
expect with_decimals(Integer.from_int(875), 3) == "0.875"
expect with_decimals(Integer.from_int(1429), 2) == "14.29"
