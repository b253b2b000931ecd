// A slow, plain version of the input's format and R1 to R19, written from SPEC.md's words. It calls
// none of the program, and none of the library's readers of dates and numbers.
import big { Integer }

pub data Row { id: Text, neighborhood: Text, year: Int, month: Int, price: Int, assessed: Int }

// The year and the month are the valuation date's, t is R6's or 0 for `--trim none`, and the limits
// are LOW and HIGH.
pub data Choices {
  year: Int,
  month: Int,
  rate: Int,
  t: Int,
  min: Int,
  cod: Int,
  limits: (Int, Int)? = none,
}

// The values of --level, --tolerance and --confidence.
pub data Law { level: Int, tolerance: Int, confidence: Int }

// Why input is refused. Each code is spelled as in SPEC.md.
pub type Failure =
  | header(code: Text)
  | sale(line: Int, code: Text)
  | beyond_limits(lines: List<Int>)

pub fn Failure.code(self) -> Str {
  match self {
    :header(code) | :sale(_, code) => code
    :beyond_limits(_) => "beyond-limits"
  }
}

pub data Measured { line: Int, row: Row, adjusted: i128, r: i128 }

fn round(a: i128, b: i128) -> i128 { (2 * a + b).floor_div(2 * b) }

// Round(a/b), where a and b are each a product that may be too large for an i128.
fn round_products(a: [i128], b: [i128]) -> i128 {
  quotient = product(a).mul_int(2).add(product(b)).div_rounded(product(b).mul_int(2), :floor)
  quotient?.to_i128() else never
}

fn product(factors: [i128]) -> Integer {
  var total = Integer.from_int(1)
  for factor in factors { total = total.mul(Integer.from_i128(factor)) }
  total
}

pub fn measure(line: Int, row: Row, choices: Choices) -> Measured {
  months = (12 * choices.year + choices.month) - (12 * row.year + row.month)
  adjusted = round(i128(row.price) * (10_000 + choices.rate * months), 10_000)
  if adjusted < 1 { fail Failure.sale(line, "bad-adjusted") }

  r = round(1_000_000 * i128(row.assessed), adjusted)
  if r == 0 { fail Failure.sale(line, "bad-ratio") }
  Measured { line, row, adjusted, r }
}

// Returns the fields of each line that isn't empty, with the line's number.
fn numbered_lines(input: [u8]) -> List<(Int, List<[u8]>)> {
  pieces =
    (if input.starts_with([0xEF, 0xBB, 0xBF]) { input[3..] } else { input }).split('\n').list()
  var lines = List<(Int, List<[u8]>)>()
  for index, piece in pieces {
    ends_in_crlf = index < pieces.size - 1 and piece.ends_with("\r")
    line = if ends_in_crlf { piece[..piece.size - 1] } else { piece }
    if line.size > 0 {
      lines.push((index + 1, line.split(',').map(field => unquoted(field))))
    }
  }

  lines
}

fn unquoted(field: [u8]) -> [u8] {
  if field.starts_with("\"") and field[1..].ends_with("\"") {
    field[1..field.size - 1]
  } else {
    field
  }
}

fn are_digits(field: [u8]) -> Bool { field.all(c => '0' <= c <= '9') }

fn number(digits: [u8]) -> Int {
  var value = 0
  for c in digits { value = 10 * value + (c - '0') }
  value
}

fn is_name(field: [u8]) -> Bool {
  field.size <= 32 and field.all(c => c.is_letter() or c.is_digit() or "-_.".bytes.has(c))
}

fn is_amount(field: [u8]) -> Bool { field.size <= 12 and are_digits(field) and field[0] != '0' }

fn is_date(field: [u8]) -> Bool {
  parts = field.split('-').list()
  if parts.map(part => part.size) != [4, 2, 2] or not parts.all(are_digits) { return false }

  (year, month, day) = (number(parts[0]), number(parts[1]), number(parts[2]))
  is_leap = year % 4 == 0 and (year % 100 != 0 or year % 400 == 0)
  days = [31, if is_leap { 29 } else { 28 }, 31, 30, 31, 30, 31, 31, 30, 31, 30, 31]
  1900 <= year <= 2199 and 1 <= month <= 12 and 1 <= day <= days[month - 1]
}

const columns: List<Text> = ["id", "neighborhood", "date", "price", "assessed"]

fn row_of(line: Int, fields: [[u8]]) -> Row {
  if fields.size != 5 { fail Failure.sale(line, "field-count") }
  for at, field in fields {
    if field.is_empty() { fail Failure.sale(line, "missing-{columns[at]}") }
    is_valid = if at < 2 {
      is_name(field)
    } else if at == 2 {
      is_date(field)
    } else {
      is_amount(field)
    }

    if not is_valid { fail Failure.sale(line, "bad-{columns[at]}") }
  }

  Row {
    id: fields[0].utf8_lossy(),
    neighborhood: fields[1].utf8_lossy(),
    year: number(fields[2][..4]),
    month: number(fields[2][5..7]),
    price: number(fields[3]),
    assessed: number(fields[4]),
  }
}

fn read(input: [u8], choices: Choices) -> List<Measured> {
  lines = numbered_lines(input)
  if lines.is_empty() { fail Failure.header("missing-header") }
  if lines[0].1.map(field => field.utf8_lossy()) != columns { fail Failure.header("bad-header") }

  var sales = List<Measured>()
  for (line, fields) in lines[1..] {
    row = row_of(line, fields)
    if sales.any(sale => sale.row.id == row.id) { fail Failure.sale(line, "repeated-id") }
    sales.push(measure(line, row, choices))
  }

  sales
}

// The lines that R19 names.
fn refused_lines(sales: [Measured], choices: Choices) -> List<Int> {
  if choices.t == 0 { return [] }

  beyond = sales.filter(sale => is_beyond_limits(sale, choices))
  beyond
    .filter(sale => count_neighbors(sale, beyond) > count_neighbors(sale, sales) / 5)
    .map(sale => sale.line)
}

// The sales that every output starts from, unless the input or R19 fails the run.
fn accepted_sales(input: [u8], choices: Choices) -> List<Measured> {
  sales = read(input, choices)
  refused = refused_lines(sales, choices)
  if refused.size > 0 { fail Failure.beyond_limits(refused) }
  sales
}

fn count_neighbors(sale: Measured, among: [Measured]) -> Int {
  among.count(other => other.row.neighborhood == sale.row.neighborhood)
}

fn m2(sales: [Measured]) -> i128 {
  x = sales.map(sale => sale.r).sorted()
  if x.size % 2 == 1 { 2 * x[x.size / 2] } else { x[x.size / 2 - 1] + x[x.size / 2] }
}

fn q(sales: [Measured], j: Int) -> i128 {
  x = sales.map(sale => sale.r).sorted()
  k = j * (x.size + 1) / 4
  f = j * (x.size + 1) % 4
  if f == 0 { 4 * x[k - 1] } else { (4 - f) * x[k - 1] + f * x[k] }
}

fn names(sales: [Measured]) -> List<Text> {
  Set.of(sales.map(sale => sale.row.neighborhood)).keys().sorted()
}

fn is_beyond_limits(sale: Measured, choices: Choices) -> Bool {
  choices.limits is some((low, high)) and (sale.r < 10_000 * low or sale.r > 10_000 * high)
}

fn trimmed_lines(sales: [Measured], choices: Choices) -> List<Int> {
  names(sales)
    .flat_map(name => trimmed_among(sales.filter(sale => sale.row.neighborhood == name), choices))
    .map(sale => sale.line)
}

fn trimmed_among(neighbors: [Measured], choices: Choices) -> List<Measured> {
  (cap, t) = (neighbors.size / 5, choices.t)
  if cap == 0 or t == 0 { return [] }

  (q1, q3, middle) = (q(neighbors, 1), q(neighbors, 3), m2(neighbors))
  var outliers = neighbors.filter(
    other => 8 * other.r < 2 * q1 - t * (q3 - q1)
      or 8 * other.r > 2 * q3 + t * (q3 - q1)
      or is_beyond_limits(other, choices)
  )
  while outliers.size > cap {
    // Spare one inside the limits if there is one: the nearest, and of those the latest.
    nearest = outliers.find_min_by(
      other => (is_beyond_limits(other, choices), (2 * other.r - middle).abs(), -other.line)
    ) else never
    _ = outliers.remove(nearest)
  }

  outliers
}

fn decimal(units: i128, places: Size) -> Text {
  "{units / 10.pow(places)}.{Int(units % 10.pow(places)).zero_pad(places)}"
}

fn line_for(name: Str, sales: [Measured], used: [Measured], choices: Choices) -> Text {
  n = used.size
  counts = "{name},{sales.size},{sales.size - n},{n}"
  if n < choices.min { return "{counts},-,-,-,suppressed,suppressed\n" }

  middle = m2(used)
  cod = round(10_000 * used.sum(sale => (2 * sale.r - middle).abs()), n * middle)
  prd = round_products(
    [1000, used.sum(sale => sale.r), used.sum(sale => sale.adjusted)],
    [n, 1_000_000, used.sum(sale => sale.row.assessed)],
  )
  uniformity = if cod < 500 {
    "low"
  } else if cod > choices.cod * 100 {
    "uneven"
  } else {
    "uniform"
  }

  equity = if prd > 1030 { "regressive" } else if prd < 980 { "progressive" } else { "neutral" }
  figures = "{decimal(round(middle, 200), 4)},{decimal(cod, 2)},{decimal(prd, 3)}"
  "{counts},{figures},{uniformity},{equity}\n"
}

pub fn report(input: [u8], choices: Choices) -> Text {
  sales = accepted_sales(input, choices)
  trimmed = trimmed_lines(sales, choices)
  used = sales.filter(sale => not trimmed.has(sale.line))
  var text = "neighborhood,sales,trimmed,used,median,cod,prd,uniformity,equity\n"
  for name in names(sales) {
    own_sales = sales.filter(sale => sale.row.neighborhood == name)
    own_used = used.filter(sale => sale.row.neighborhood == name)
    text += line_for(name, own_sales, own_used, choices)
  }

  text + line_for("*", sales, used, choices)
}

pub fn trimmed_list(input: [u8], choices: Choices) -> Text {
  sales = accepted_sales(input, choices)
  trimmed = trimmed_lines(sales, choices)
  var text = "id,neighborhood,adjusted,ratio\n"
  for sale in sales.filter(each_sale => trimmed.has(each_sale.line)) {
    text += "{sale.row.id},{sale.row.neighborhood},{sale.adjusted},{decimal(sale.r, 6)}\n"
  }

  text
}

// R13's lower and upper.
fn bounds(used: [Measured], confidence: Int) -> (i128, i128)? {
  x = used.map(sale => sale.r).sorted()
  n = x.size
  z = if confidence == 95 { 1960 } else { 1645 }
  var found: (i128, i128)? = none
  for k in 1..=n {
    d = n + 1 - 2 * k
    if d > 0 and 1_000_000 * d * d >= z * z * n {
      found = (round(x[k - 1], 100), round(x[n + 1 - k - 1], 100))
    }
  }

  found
}

fn level_of(lower: i128, upper: i128, law: Law) -> Str {
  (start, end) = (law.level * (100 - law.tolerance), law.level * (100 + law.tolerance))
  if upper < start { return "low" }
  if lower > end { return "high" }
  if [lower, upper].all(bound => start <= bound <= end) { "within" } else { "unsure" }
}

fn relative_of(lower: i128, upper: i128, median: i128) -> Str {
  if 20 * upper < 19 * median { return "below" }
  if 20 * lower > 21 * median { return "above" }
  if [lower, upper].all(bound => 20 * (bound - median).abs() <= median) {
    "within"
  } else {
    "unsure"
  }
}

// The five columns after the median.
fn level_columns(used: [Measured], pool: [Measured], min: Int, law: Law) -> List<Text> {
  if used.size < min { return ["-", "-", "suppressed", "suppressed", "-"] }

  (lower, upper) = bounds(used, law.confidence) else return ["-", "-", "unsure", "unsure", "-"]
  level = level_of(lower, upper, law)
  relative = relative_of(lower, upper, round(m2(pool), 200))
  factor = decimal(round(200_000_000 * law.level, m2(used)), 4)
  [
    decimal(lower, 4),
    decimal(upper, 4),
    level,
    relative,
    if level == "low" or level == "high" { factor } else { "-" },
  ]
}

pub fn level_report(input: [u8], choices: Choices, law: Law) -> Text {
  sales = accepted_sales(input, choices)
  trimmed = trimmed_lines(sales, choices)
  pool = sales.filter(sale => not trimmed.has(sale.line))
  var text = "neighborhood,sales,trimmed,used,median,lower,upper,level,relative,factor\n"
  for line in report(input, choices).lines()[1..] {
    first_five = line.split(',').list()[..5]
    name = first_five[0]
    used = pool.filter(sale => name == "*" or sale.row.neighborhood == name)
    var rest = level_columns(used, pool, choices.min, law)
    if name == "*" { rest[3] = "-" }
    text += "{first_five.join(",")},{rest.join(",")}\n"
  }

  text
}
