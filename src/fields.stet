// The forms of the values in sale lines and options. Each function returns none for a malformed
// one.
import time
import ./ratios { Amount, StudyDate }

const name_characters =
  ascii_set_where(c => c is 'a'..='z' | 'A'..='Z' | '0'..='9' | '-' | '_' | '.')

// An id or a neighborhood.
pub fn parse_name(field: [u8]) -> Str? {
  claim (result is not none)
    == (1 <= field.size <= 32 and every c in field {
      'a' <= c <= 'z' or 'A' <= c <= 'Z' or '0' <= c <= '9' or c == '-' or c == '_' or c == '.'
    })

  claim if result is some(name) { name.bytes == field }

  if not 1 <= field.size <= 32 or not field.all(c => name_characters.has(c)) { return none }
  field.utf8()
}

pub fn parse_date(field: [u8]) -> StudyDate? {
  claim (result is not none)
    == (time.parsed_date(field) is some(date) and 1900 <= date.year <= 2199)
  claim if result is some(date) { time.parsed_date(field) == date }

  StudyDate.of(try time.Date.parse(field))
}

pub fn parse_amount(field: [u8]) -> Amount? {
  claim (result is not none)
    == (parsed_int(field) is some(n) and 1 <= n <= 999_999_999_999 and '1' <= field[0] <= '9')
  claim if result is some(amount) { parsed_int(field) == amount }

  Amount.of(try parse_integer(field))
}

// Accepts only a number's plainest spelling, with no plus, no leading zero and no "-0".
pub fn parse_integer(field: [u8]) -> Int? {
  digits = field.strip_prefix("-") else field
  if field != "0" and digits.first() is not some('1'..='9') { return none }
  field.to_int()
}
