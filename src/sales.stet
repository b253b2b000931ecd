// Reads the input's lines into sales, each with its adjusted price and its ratio.
must not panic

import time
import ./fields { parse_amount, parse_date, parse_name }
import ./ratios { Rate, StudyDate, adjust, months_between, ratio_of, round }
import ./summary { Valuation }

// The names are borrowed from the input. Lines are numbered from 1, and empty ones count.
pub data Sale { line_number: Int, id: Str, neighborhood: Str, valuation: Valuation }

// The cases are the header's names, in order.
pub type Column = id | neighborhood | date | price | assessed

pub type SaleError =
  | field_count
  | missing(Column)
  | malformed(Column)
  | repeated_id
  | bad_adjusted
  | bad_ratio

pub type InputError = missing_header | bad_header | bad_sale(line_number: Int, SaleError)

fn SaleError.code(self) -> Text {
  match self {
    :field_count => "field-count"
    :missing(column) => "missing-{column.name}"
    :malformed(column) => "bad-{column.name}"
    :repeated_id => "repeated-id"
    :bad_adjusted => "bad-adjusted"
    :bad_ratio => "bad-ratio"
  }
}

pub fn InputError.message(self) -> Text {
  header = Column.all.map(column => column.name).join(",")
  match self {
    :missing_header => "missing-header: the input has to begin with {header}"
    :bad_header => "bad-header: the input has to begin with {header}"
    :bad_sale(line_number, error) => line_message(line_number, error.code())
  }
}

// How a failure names the line of a sale.
pub inline fn line_message(line_number: Int, code: Str) -> Text { "line {line_number}: {code}" }

const byte_order_mark: [u8] = [0xEF, 0xBB, 0xBF]

// R1 to R3. Whether a sale is the one that a line describes.
spec fn is_read_from(sale: Sale, line: [u8], valued: StudyDate, rate: Rate) -> Bool {
  opaque
  fields = line.parts(',').map(field => unquoted(field))
  if fields.size != 5 { return false }

  sold = time.parsed_date(fields[2]) else return false
  price = parsed_int(fields[3]) else return false
  months = (12 * valued.year + valued.month) - (12 * sold.year + sold.month)
  sale.id.bytes == fields[0]
    and sale.neighborhood.bytes == fields[1]
    and parsed_int(fields[4]) == some(sale.valuation.assessed)
    and sale.valuation.adjusted == round(price * (10_000 + rate * months), 10_000)
    and sale.valuation.ratio == round(1_000_000 * sale.valuation.assessed, sale.valuation.adjusted)
}

spec fn is_on_its_line(sale: Sale, lines: [[u8]], valued: StudyDate, rate: Rate) -> Bool {
  lines.get(sale.line_number - 1) is some(line) and is_read_from(sale, line, valued, rate)
}

spec fn unquoted(field: [u8]) -> [u8] {
  if field.size >= 2 and field.first() == '"' and field.last() == '"' {
    field[1..field.size - 1]
  } else {
    field
  }
}

spec fn lines_of(text: [u8]) -> [[u8]] {
  parts = text.parts('\n')
  parts[..parts.size - 1].map(part => if part.last() == '\r' {
    part[..part.size - 1]
  } else {
    part
  }) + [parts[parts.size - 1]]
}

// Returns the sales in input order, or fails with the first mistake.
pub fn read(input: [u8], valued: StudyDate, rate: Rate) -> List<Sale> {
  // After the header, each line that isn't empty gives one sale, and no id is used twice.
  spec all_lines = lines_of(input.strip_prefix(byte_order_mark) else input)
  spec written = all_lines.filter(line => line.size > 0)
  claim if succeeds {
    result.size == written.size - 1
      and every at, sale in result { is_read_from(sale, written[at + 1], valued, rate) }
  }

  claim if succeeds { result.all_distinct(sale => sale.id) }

  // A sale's line number leads to the line that it was read from.
  claim if succeeds {
    every sale in result { is_on_its_line(sale, all_lines, valued, rate) }
  }

  var sales = List<Sale>(), ids = Set<Str>(), has_header = false
  lines = split_lines(input.strip_prefix(byte_order_mark) else input)
  for index, line in lines {
    spec done = lines[..index].filter(each_line => each_line.size > 0)

    invariant done.size == sales.size + Int(has_header) and (has_header or sales.size == 0)
    invariant every at, each_sale in sales { is_read_from(each_sale, done[at + 1], valued, rate) }
    invariant sales.all_distinct(each_sale => each_sale.id)
      and every each_sale in sales { ids.has(each_sale.id) }

    if line.is_empty() { continue }
    if not has_header {
      if not is_header(line) { fail InputError.bad_header }
      has_header = true
      continue
    }

    line_number = index + 1
    sale = parse_sale(line, line_number, ids, valued, rate) catch e {
      fail InputError.bad_sale(line_number, e)
    }

    ids.add(sale.id)
    sales.push(sale)
  }

  if not has_header { fail InputError.missing_header }
  sales
}

// A CR is only dropped before an LF, so one at the very end of the input stays in its field.
fn split_lines(input: [u8]) -> List<[u8]> {
  claim result == lines_of(input)

  var lines = List<[u8]>(), rest = input
  while rest.cut('\n') is (line, some(after)) {
    invariant lines + lines_of(rest) == lines_of(input)

    lines.push(line.strip_suffix("\r") else line)
    rest = after
  }

  lines.push(rest)
  lines
}

// Returns a line's unquoted fields, or none unless there's one for each column.
fn split_fields(line: [u8]) -> List<[u8]>? {
  claim if result is some(fields) { fields == line.parts(',').map(field => unquoted(field)) }

  if line.count(byte => byte == ',') != Column.all.size - 1 { return none }
  line.split(',').map(field => unquote(field))
}

fn unquote(field: [u8]) -> [u8] {
  is_quoted = field.size >= 2 and field[0] == '"' and field[field.size - 1] == '"'
  if is_quoted { field[1..field.size - 1] } else { field }
}

fn is_header(line: [u8]) -> Bool {
  names = split_fields(line) else return false
  Column.all.all(column => names.get(Int(column)) == column.name.bytes)
}

// The checks are in the order in which SPEC.md reports their failures.
fn parse_sale(
  line: [u8],
  line_number: Int,
  earlier_ids: Set<Str>,
  valued: StudyDate,
  rate: Rate,
) -> Sale {
  claim if succeeds {
    is_read_from(result, line, valued, rate)
      and result.line_number == line_number
      and not earlier_ids.has(result.id)
  }

  some([id_field, neighborhood_field, date_field, price_field, assessed_field]) =
    split_fields(line) else fail SaleError.field_count

  id = parse_name(id_field) else fail field_error(:id, id_field)
  neighborhood =
    parse_name(neighborhood_field) else fail field_error(:neighborhood, neighborhood_field)
  sold = parse_date(date_field) else fail field_error(:date, date_field)
  price = parse_amount(price_field) else fail field_error(:price, price_field)
  assessed = parse_amount(assessed_field) else fail field_error(:assessed, assessed_field)
  if earlier_ids.has(id) { fail SaleError.repeated_id }

  adjusted = adjust(price, rate, months_between(sold, valued)) else fail SaleError.bad_adjusted
  ratio = ratio_of(assessed, adjusted) else fail SaleError.bad_ratio
  Sale { line_number, id, neighborhood, valuation: Valuation { adjusted, assessed, ratio } }
}

fn field_error(column: Column, field: [u8]) -> SaleError {
  if field.is_empty() { :missing(column) } else { :malformed(column) }
}
