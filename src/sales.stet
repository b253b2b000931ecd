// Reads the input's lines into sales, each with its adjusted price and its ratio.
import ./fields { parse_amount, parse_date, parse_name }
import ./ratios { Rate, StudyDate, adjust, months_between, ratio_of }
import ./summary { Valuation }

// The names are borrowed from the input.
pub data Sale { id: Str, neighborhood: Str, valuation: Valuation }

// The cases are the header's names, in order.
pub type Column = id | neighborhood | date | price | assessed

pub type SaleError =
  | field_count
  | missing(Column)
  | malformed(Column)
  | repeated_id
  | bad_adjusted
  | bad_ratio

pub type InputError = missing_header | bad_header | bad_sale(line_number: Int, SaleError)

fn SaleError.code(self) -> Text {
  match self {
    :field_count => "field-count"
    :missing(column) => "missing-{column.name}"
    :malformed(column) => "bad-{column.name}"
    :repeated_id => "repeated-id"
    :bad_adjusted => "bad-adjusted"
    :bad_ratio => "bad-ratio"
  }
}

pub fn InputError.message(self) -> Text {
  header = Column.all.map(column => column.name).join(",")
  match self {
    :missing_header => "missing-header: the input has to begin with {header}"
    :bad_header => "bad-header: the input has to begin with {header}"
    :bad_sale(line_number, error) => "line {line_number}: {error.code()}"
  }
}

const byte_order_mark: [u8] = [0xEF, 0xBB, 0xBF]

// Returns the sales in input order, or fails with the first mistake.
pub fn read(input: [u8], valued: StudyDate, rate: Rate) -> List<Sale> {
  var sales = List<Sale>(), ids = Set<Str>(), has_header = false
  for index, line in split_lines(input.strip_prefix(byte_order_mark) else input) {
    if line.is_empty() { continue }
    if not has_header {
      if not is_header(line) { fail InputError.bad_header }
      has_header = true
      continue
    }

    sale = parse_sale(line, ids, valued, rate) catch e { fail InputError.bad_sale(index + 1, e) }
    ids.add(sale.id)
    sales.push(sale)
  }

  if not has_header { fail InputError.missing_header }
  sales
}

// A CR is only dropped before an LF, so one at the very end of the input stays in its field.
fn split_lines(input: [u8]) -> List<[u8]> {
  var lines = List<[u8]>(), rest = input
  while rest.cut('\n') is (line, some(after)) {
    lines.push(line.strip_suffix("\r") else line)
    rest = after
  }

  lines.push(rest)
  lines
}

// Returns a line's unquoted fields, or none unless there's one for each column.
fn split_fields(line: [u8]) -> List<[u8]>? {
  if line.count(byte => byte == ',') != Column.all.size - 1 { return none }
  line.split(',').map(field => unquote(field))
}

fn unquote(field: [u8]) -> [u8] {
  is_quoted = field.size >= 2 and field[0] == '"' and field[field.size - 1] == '"'
  if is_quoted { field[1..field.size - 1] } else { field }
}

fn is_header(line: [u8]) -> Bool {
  names = split_fields(line) else return false
  Column.all.all(column => names.get(Int(column)) == column.name.bytes)
}

// The checks are in the order in which SPEC.md reports their failures.
fn parse_sale(line: [u8], earlier_ids: Set<Str>, valued: StudyDate, rate: Rate) -> Sale {
  some([id_field, neighborhood_field, date_field, price_field, assessed_field]) =
    split_fields(line) else fail SaleError.field_count

  id = parse_name(id_field) else fail field_error(:id, id_field)
  neighborhood =
    parse_name(neighborhood_field) else fail field_error(:neighborhood, neighborhood_field)
  sold = parse_date(date_field) else fail field_error(:date, date_field)
  price = parse_amount(price_field) else fail field_error(:price, price_field)
  assessed = parse_amount(assessed_field) else fail field_error(:assessed, assessed_field)
  if earlier_ids.has(id) { fail SaleError.repeated_id }

  adjusted = adjust(price, rate, months_between(sold, valued)) else fail SaleError.bad_adjusted
  ratio = ratio_of(assessed, adjusted) else fail SaleError.bad_ratio
  Sale { id, neighborhood, valuation: Valuation { adjusted, assessed, ratio } }
}

fn field_error(column: Column, field: [u8]) -> SaleError {
  if field.is_empty() { :missing(column) } else { :malformed(column) }
}
