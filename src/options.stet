// The command line. It's parsed by hand, since std/cli accepts forms that SPEC.md refuses, such as
// `--min=3`, `--` and `--help`, and refuses values that it allows.
must not panic

import system { Setting }
import ./fields { parse_date, parse_integer }
import ./estimates { Confidence }
import ./levels { LegalLevel, Standard, Tolerance }
import ./ratios { Rate, StudyDate }
import ./trimming { DoubledFactor, LimitPercent, Limits, Trim }
import ./verdicts { CodLimit }

pub type Minimum = Int where 1 <= it <= 1_000_000

pub type Output = report | trimmed_list | level_report(Standard)

pub data Options {
  date: StudyDate,
  rate: Rate,
  trim: Trim,
  minimum: Minimum,
  cod_limit: CodLimit,
  output: Output,
  file: Path?,  // This is none for standard input.
}

pub type UsageError =
  | unknown_option
  | repeated_option(Option)
  | second_file
  | second_output
  | missing_value(Option)
  | bad_value(Option)
  | missing_date

pub table Option | takes: Str {
  date           | "a real date from 1900 to 2199, as YYYY-MM-DD"
  rate           | "an integer from -500 to 500"
  trim           | "none, 1.5 or 3"
  limits         | "LOW,HIGH, two integers from 0 to 1000 with LOW less than HIGH"
  min            | "an integer from 1 to 1000000"
  cod            | "an integer from 5 to 100"
  trimmed        | "no value"
  level          | "an integer from 1 to 100"
  tolerance      | "an integer from 1 to 50"
  confidence     | "90 or 95"
}

// An argument's own text is left out, so that the message is always one line with one code.
pub fn UsageError.message(self) -> Text {
  match self {
    :unknown_option => "bad-option: the options are --{Option.all.map(o => o.name).join(", --")}"
    :repeated_option(option) => "bad-option: --{option.name} is given twice"
    :second_file => "bad-option: only one FILE can be read"
    :second_output => "bad-option: --level and --trimmed can't go together"
    :missing_value(option) => "missing-value: --{option.name} takes {option.takes}"
    :bad_value(option) => "bad-value: --{option.name} takes {option.takes}"
    :missing_date => "missing-date: --date YYYY-MM-DD is required"
  }
}

// Fails with the leftmost mistake.
pub fn parse(arguments: [Setting]) -> Options {
  var date: StudyDate? = none, rate: Rate = 0, trim = Trim { t: 3 }
  var minimum: Minimum = 5, cod_limit: CodLimit = 15
  var level: LegalLevel? = none, tolerance: Tolerance = 10, confidence: Confidence = :ninety_five
  var file: Path? = none, has_operand = false
  var given = List<Option>(), at = 0
  while at < arguments.size {
    argument = arguments[at]
    at += 1
    if argument == "-" or not argument.starts_with("-") {
      if has_operand { fail UsageError.second_file }
      has_operand = true
      if argument != "-" { file = "{argument}" }
      continue
    }

    option = option_named(argument) else fail UsageError.unknown_option
    if given.has(option) { fail UsageError.repeated_option(option) }
    given.push(option)
    if given.has(:level) and given.has(:trimmed) { fail UsageError.second_output }
    if option is :trimmed { continue }

    value: Str = arguments.get(at) else fail UsageError.missing_value(option)
    at += 1
    bad_value = UsageError.bad_value(option)
    match option {
      :date => date = parse_date(value) else fail bad_value
      :rate => rate = parse_rate(value) else fail bad_value
      :trim => trim.t = parse_trim(value) else fail bad_value
      :limits => trim.limits = parse_limits(value) else fail bad_value
      :min => minimum = parse_minimum(value) else fail bad_value
      :cod => cod_limit = parse_cod_limit(value) else fail bad_value
      :level => level = parse_level(value) else fail bad_value
      :tolerance => tolerance = parse_tolerance(value) else fail bad_value
      :confidence => confidence = parse_confidence(value) else fail bad_value
      :trimmed => never
    }
  }

  output: Output = if level is some(legal) {
    :level_report(Standard { level: legal, tolerance, confidence })
  } else if given.has(:trimmed) {
    :trimmed_list
  } else {
    :report
  }

  Options {
    date: date else fail UsageError.missing_date,
    rate,
    trim,
    minimum,
    cod_limit,
    output,
    file,
  }
}

fn option_named(argument: Str) -> Option? { Option.from_name(try argument.strip_prefix("--")) }

fn parse_rate(value: Str) -> Rate? { Rate.of(try parse_integer(value)) }

fn parse_limits(value: Str) -> Limits? {
  (before, after) = value.cut(',')
  low = try parse_limit_percent(before)
  high = try parse_limit_percent(try after)
  if low >= high { return none }
  Limits { low, high }
}

fn parse_limit_percent(value: Str) -> LimitPercent? { LimitPercent.of(try parse_integer(value)) }

fn parse_minimum(value: Str) -> Minimum? { Minimum.of(try parse_integer(value)) }

fn parse_cod_limit(value: Str) -> CodLimit? { CodLimit.of(try parse_integer(value)) }

fn parse_level(value: Str) -> LegalLevel? { LegalLevel.of(try parse_integer(value)) }

fn parse_tolerance(value: Str) -> Tolerance? { Tolerance.of(try parse_integer(value)) }

table parse_confidence(value: Str) -> Confidence? {
  "90" => :ninety
  "95" => :ninety_five
  else => none
}

table parse_trim(value: Str) -> DoubledFactor? {
  "none" => 0
  "1.5"  => 3
  "3"    => 6
  else   => none
}
