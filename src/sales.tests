const header = "id,neighborhood,date,price,assessed"

// Returns the sales, or the failure's message, when prices fall by 5% a month until January 2024.
fn outcome(input: [u8]) -> Text {
  valued = parse_date("2024-01-01") else panic("the date is real")
  sales = read(input, valued, -500) catch e { return e.message() }
  sales
    .map(sale => "{sale.id} {sale.neighborhood} {sale.valuation.adjusted} {sale.valuation.ratio}")
    .join("; ")
}

test "sales are adjusted, and kept in input order" {
  expect outcome("{header}\nb,N,2023-12-31,100,95\nB,M,2024-03-01,100,55\n")
    == "b N 95 1000000; B M 110 500000"
  expect outcome(header) == ""
}

test "a sale keeps its line's number, in which empty lines count" {
  valued = parse_date("2024-01-01") else panic("the date is real")
  input = "\n{header}\na,N,2024-01-01,2,1\n\r\n\nb,N,2024-01-01,2,1"
  expect read(input, valued, 0).map(sale => sale.line_number) == [3, 6]
}

test "an id is only repeated by the same id, and not by a neighborhood or the header" {
  expect outcome("{header}\nid,7,2024-01-01,2,1\n7,id,2024-01-01,2,1\n07,07,2024-01-01,2,1")
    == "id 7 2 500000; 7 id 2 500000; 07 07 2 500000"
}

test "lines end in LF or CRLF, and the last needs no end" {
  end = each("\n", "\r\n")
  last_end = each("", "\n", "\r\n")
  expect outcome("{end}{header}{end}{end}a,N,2024-01-01,2,1{last_end}") == "a N 2 500000"
}

test "any other CR is part of its field" {
  expect outcome("{header}\na,N,2024-01-01,2,1{each("\r", "\r\r\n")}") == "line 2: bad-assessed"
  expect outcome("{header}\n\r") == "line 2: field-count"
}

test "a byte-order mark is only ignored at the very start" {
  expect outcome(concat([byte_order_mark, header])) == ""
  expect outcome(byte_order_mark).starts_with("missing-header")
  expect outcome(concat([byte_order_mark, byte_order_mark, header])).starts_with("bad-header")
  expect outcome(concat(["\n", byte_order_mark, header])).starts_with("bad-header")
}

test "the first nonempty line has to be the header" {
  expect outcome(`"id","neighborhood",date,price,"assessed"`) == ""
  for input in ["", "\n\r\n"] { expect outcome(input).starts_with("missing-header") }
  for input in [" \n{header}", "{header},", "{header} ", "ID,neighborhood,date,price,assessed"] {
    expect outcome(input).starts_with("bad-header")
  }
}

test "a field loses one pair of quotes, which don't protect a comma" {
  expect outcome("{header}\n" + `"a","N","2024-01-01","2","1"`) == "a N 2 500000"
  expect outcome("{header}\n" + `"a,b",N,2024-01-01,2,1`) == "line 2: field-count"
  expect outcome("{header}\n" + `"",N,2024-01-01,2,1`) == "line 2: missing-id"
  expect outcome("{header}\n{each(`"`, `"a`, `""a""`)},N,2024-01-01,2,1") == "line 2: bad-id"
}

test "bytes that aren't UTF-8 are a malformed field" {
  expect outcome(concat(["{header}\na,", [0xFF], ",2024-01-01,2,1"])) == "line 2: bad-neighborhood"
}

// Each row mends the mistake that the row above it reports.
const failures_in_order: List<(Text, Text)> = [
  (",,,", "field-count"),
  (",,,,", "missing-id"),
  ("?,,,,", "bad-id"),
  ("a,,,,", "missing-neighborhood"),
  ("a,*,,,", "bad-neighborhood"),
  ("a,M,,,", "missing-date"),
  ("a,M,2023-02-29,,", "bad-date"),
  ("a,M,2022-05-01,,", "missing-price"),
  ("a,M,2022-05-01,0,", "bad-price"),
  ("a,M,2022-05-01,2000001,", "missing-assessed"),
  ("a,M,2022-05-01,2000001,01", "bad-assessed"),
  ("a,M,2022-05-01,2000001,1", "repeated-id"),
  ("b,M,2022-05-01,2000001,1", "bad-adjusted"),
  ("b,M,2024-01-01,2000001,1", "bad-ratio"),
]

test "the first mistake is reported, and empty lines count in its line number" {
  for (line, code) in failures_in_order {
    expect outcome("\n{header}\na,N,2024-01-01,2,1\n\r\n{line}\nworse") == "line 5: {code}"
  }
}
