// A slow, plain version of R1 to R12, written from SPEC.md's words. It calls none of the program.
import big { Integer }

pub data Row { id: Text, neighborhood: Text, year: Int, month: Int, price: Int, assessed: Int }

// The year and the month are the valuation date's.
pub data Choices { year: Int, month: Int, rate: Int, t: Int, min: Int, cod: Int }

// The line on standard error, for input that's refused.
pub data Failure { message: Text }

pub data Measured { line: Int, row: Row, adjusted: i128, r: i128 }

fn round(a: i128, b: i128) -> i128 { (2 * a + b).floor_div(2 * b) }

// Round(a/b), where a and b are each a product that may be too large for an i128.
fn round_products(a: [i128], b: [i128]) -> i128 {
  quotient = product(a).mul_int(2).add(product(b)).div_rounded(product(b).mul_int(2), :floor)
  quotient?.to_i128() else never
}

fn product(factors: [i128]) -> Integer {
  var total = Integer.from_int(1)
  for factor in factors { total = total.mul(Integer.from_i128(factor)) }
  total
}

pub fn measure(line: Int, row: Row, choices: Choices) -> Measured {
  months = (12 * choices.year + choices.month) - (12 * row.year + row.month)
  adjusted = round(i128(row.price) * (10_000 + choices.rate * months), 10_000)
  if adjusted < 1 { fail Failure { message: "line {line}: bad-adjusted" } }

  r = round(1_000_000 * i128(row.assessed), adjusted)
  if r == 0 { fail Failure { message: "line {line}: bad-ratio" } }
  Measured { line, row, adjusted, r }
}

fn measure_all(rows: [Row], choices: Choices) -> List<Measured> {
  var measured = List<Measured>()
  for index, row in rows { measured.push(measure(index + 2, row, choices)) }
  measured
}

fn m2(sales: [Measured]) -> i128 {
  x = sales.map(sale => sale.r).sorted()
  if x.size % 2 == 1 { 2 * x[x.size / 2] } else { x[x.size / 2 - 1] + x[x.size / 2] }
}

fn q(sales: [Measured], j: Int) -> i128 {
  x = sales.map(sale => sale.r).sorted()
  k = j * (x.size + 1) / 4
  f = j * (x.size + 1) % 4
  if f == 0 { 4 * x[k - 1] } else { (4 - f) * x[k - 1] + f * x[k] }
}

fn names(sales: [Measured]) -> List<Text> {
  Set.of(sales.map(sale => sale.row.neighborhood)).keys().sorted()
}

fn trimmed_lines(sales: [Measured], t: Int) -> List<Int> {
  names(sales)
    .flat_map(name => trimmed_among(sales.filter(sale => sale.row.neighborhood == name), t))
    .map(sale => sale.line)
}

fn trimmed_among(neighbors: [Measured], t: Int) -> List<Measured> {
  cap = neighbors.size / 5
  if cap == 0 or t == 0 { return [] }

  (q1, q3, middle) = (q(neighbors, 1), q(neighbors, 3), m2(neighbors))
  var outliers = neighbors.filter(
    other => 8 * other.r < 2 * q1 - t * (q3 - q1) or 8 * other.r > 2 * q3 + t * (q3 - q1)
  )
  while outliers.size > cap {
    // Spare the nearest, and of those the latest.
    nearest = outliers.find_min_by(other => ((2 * other.r - middle).abs(), -other.line)) else never
    _ = outliers.remove(nearest)
  }

  outliers
}

fn decimal(units: i128, places: Size) -> Text {
  "{units / 10.pow(places)}.{Int(units % 10.pow(places)).zero_pad(places)}"
}

fn line_for(name: Str, sales: [Measured], used: [Measured], choices: Choices) -> Text {
  n = used.size
  counts = "{name},{sales.size},{sales.size - n},{n}"
  if n < choices.min { return "{counts},-,-,-,suppressed,suppressed\n" }

  middle = m2(used)
  cod = round(10_000 * used.sum(sale => (2 * sale.r - middle).abs()), n * middle)
  prd = round_products(
    [1000, used.sum(sale => sale.r), used.sum(sale => sale.adjusted)],
    [n, 1_000_000, used.sum(sale => sale.row.assessed)],
  )
  uniformity = if cod < 500 {
    "low"
  } else if cod > choices.cod * 100 {
    "uneven"
  } else {
    "uniform"
  }

  equity = if prd > 1030 { "regressive" } else if prd < 980 { "progressive" } else { "neutral" }
  figures = "{decimal(round(middle, 200), 4)},{decimal(cod, 2)},{decimal(prd, 3)}"
  "{counts},{figures},{uniformity},{equity}\n"
}

pub fn report(rows: [Row], choices: Choices) -> Text {
  sales = measure_all(rows, choices)
  trimmed = trimmed_lines(sales, choices.t)
  used = sales.filter(sale => not trimmed.has(sale.line))
  var text = "neighborhood,sales,trimmed,used,median,cod,prd,uniformity,equity\n"
  for name in names(sales) {
    own_sales = sales.filter(sale => sale.row.neighborhood == name)
    own_used = used.filter(sale => sale.row.neighborhood == name)
    text += line_for(name, own_sales, own_used, choices)
  }

  text + line_for("*", sales, used, choices)
}

pub fn trimmed_list(rows: [Row], choices: Choices) -> Text {
  sales = measure_all(rows, choices)
  trimmed = trimmed_lines(sales, choices.t)
  var text = "id,neighborhood,adjusted,ratio\n"
  for sale in sales.filter(each_sale => trimmed.has(each_sale.line)) {
    text += "{sale.row.id},{sale.row.neighborhood},{sale.adjusted},{decimal(sale.r, 6)}\n"
  }

  text
}
