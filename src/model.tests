// A slow, plain version of R1 to R12, written from SPEC.md's words. It calls none of the program.

pub data Row { id: Text, neighborhood: Text, year: Int, month: Int, price: Int, assessed: Int }

// The valuation date is always in January 2024.
pub data Choices { rate: Int, t: Int, min: Int, cod: Int }

data Measured { line: Int, row: Row, adjusted: Int, r: Int }

fn round(a: i128, b: i128) -> Int { Int((2 * a + b).floor_div(2 * b)) }

fn measure(rows: [Row], rate: Int) -> List<Measured> {
  var measured = List<Measured>()
  for line, row in rows {
    months = (12 * 2024 + 1) - (12 * row.year + row.month)
    adjusted = round(row.price * (10_000 + rate * months), 10_000)
    measured.push(Measured { line, row, adjusted, r: round(1_000_000 * row.assessed, adjusted) })
  }

  measured
}

fn m2(sales: [Measured]) -> Int {
  x = sales.map(sale => sale.r).sorted()
  if x.size % 2 == 1 { 2 * x[x.size / 2] } else { x[x.size / 2 - 1] + x[x.size / 2] }
}

fn q(sales: [Measured], j: Int) -> Int {
  x = sales.map(sale => sale.r).sorted()
  k = j * (x.size + 1) / 4
  f = j * (x.size + 1) % 4
  if f == 0 { 4 * x[k - 1] } else { (4 - f) * x[k - 1] + f * x[k] }
}

fn is_trimmed(sale: Measured, sales: [Measured], t: Int) -> Bool {
  neighbors = sales.filter(other => other.row.neighborhood == sale.row.neighborhood)
  cap = neighbors.size / 5
  if cap == 0 or t == 0 { return false }

  (q1, q3, middle) = (q(neighbors, 1), q(neighbors, 3), m2(neighbors))
  var outliers = neighbors.filter(
    other => 8 * other.r < 2 * q1 - t * (q3 - q1) or 8 * other.r > 2 * q3 + t * (q3 - q1)
  )
  while outliers.size > cap {
    // Spare the nearest, and of those the latest.
    nearest = outliers.find_min_by(other => ((2 * other.r - middle).abs(), -other.line)) else never
    _ = outliers.remove(nearest)
  }

  outliers.any(other => other.line == sale.line)
}

fn decimal(units: Int, places: Size) -> Text {
  "{units / 10.pow(places)}.{(units % 10.pow(places)).zero_pad(places)}"
}

fn line_for(name: Str, sales: [Measured], used: [Measured], choices: Choices) -> Text {
  n = used.size
  counts = "{name},{sales.size},{sales.size - n},{n}"
  if n < choices.min { return "{counts},-,-,-,suppressed,suppressed\n" }

  middle = m2(used)
  cod = round(10_000 * i128(used.sum(sale => (2 * sale.r - middle).abs())), n * middle)
  prd = round(
    1000 * i128(used.sum(sale => sale.r)) * used.sum(sale => sale.adjusted),
    i128(n) * 1_000_000 * used.sum(sale => sale.row.assessed),
  )
  uniformity = if cod < 500 {
    "low"
  } else if cod > choices.cod * 100 {
    "uneven"
  } else {
    "uniform"
  }

  equity = if prd > 1030 { "regressive" } else if prd < 980 { "progressive" } else { "neutral" }
  figures = "{decimal(round(middle, 200), 4)},{decimal(cod, 2)},{decimal(prd, 3)}"
  "{counts},{figures},{uniformity},{equity}\n"
}

pub fn report(rows: [Row], choices: Choices) -> Text {
  sales = measure(rows, choices.rate)
  used = sales.filter(sale => not is_trimmed(sale, sales, choices.t))
  var text = "neighborhood,sales,trimmed,used,median,cod,prd,uniformity,equity\n"
  for name in Set.of(rows.map(row => row.neighborhood)).keys().sorted() {
    own_sales = sales.filter(sale => sale.row.neighborhood == name)
    own_used = used.filter(sale => sale.row.neighborhood == name)
    text += line_for(name, own_sales, own_used, choices)
  }

  text + line_for("*", sales, used, choices)
}

pub fn trimmed_list(rows: [Row], choices: Choices) -> Text {
  sales = measure(rows, choices.rate)
  var text = "id,neighborhood,adjusted,ratio\n"
  for sale in sales.filter(each_sale => is_trimmed(each_sale, sales, choices.t)) {
    text += "{sale.row.id},{sale.row.neighborhood},{sale.adjusted},{decimal(sale.r, 6)}\n"
  }

  text
}
