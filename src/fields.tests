test "a name has 1 to 32 letters, digits, dashes, underscores and dots" {
  name = each("a", "Az09-_.", "abcdefghijklmnopqrstuvwxyz012345")
  expect parse_name(name) == name
}

test "a name that's empty, too long or has another character is malformed" {
  name = each("", "*", "a b", " a", "a\r", "é", "\"", "abcdefghijklmnopqrstuvwxyz0123456")
  expect parse_name(name) is none
}

test "real dates from 1900 to 2199 are read" {
  text = each("1900-01-01", "2000-02-29", "2024-02-29", "2199-12-31")
  expect parse_date(text) is some(date) and "{date}" == text
}

test "a date that isn't real, or is out of range, is malformed" {
  expect parse_date(each("1900-02-29", "2100-02-29", "2023-02-29", "2023-04-31")) is none
  expect parse_date(each("2023-00-01", "2023-13-01", "2023-01-00", "1899-12-31", "2200-01-01"))
    is none
}

test "a date in another form is malformed" {
  expect parse_date(each("", "2023-1-01", "20230101", "2023/01/01", "2023-01-01 ", "2023-+1-01"))
    is none
}

test "an amount is from 1 to 999999999999" {
  expect parse_amount("1") == 1
  expect parse_amount("999999999999") == 999_999_999_999
  expect parse_amount(each("0", "-1", "1000000000000", "18446744073709551617")) is none
}

test "an integer's plain spelling is read" (number: Int) {
  expect parse_integer("{number}") == number
}

test "an integer that isn't spelled plainly is malformed" {
  text = each("", "-", "-0", "+1", "01", "00", "-01", "--1", " 1", "1 ", "1.0", "1_0", "1e3", "0x1")
  expect parse_integer(text) is none
}
