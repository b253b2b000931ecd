import system

fn parse_line(line: Str) -> Options { parse(line.words().map(word => system.any_setting(word))) }

test "only the date is required" {
  options = parse_line("--date 2024-01-01")
  expect "{options.date}" == "2024-01-01"
  expect (options.rate, options.trim.t, options.minimum, options.cod_limit) == (0, 3, 5, 15)
  expect options.output is :report and options.file is none and options.trim.limits is none
}

test "arguments come in any order" {
  options =
    parse_line("--cod 100 --trimmed in.csv --rate -500 --min 1000000 --trim 3 --date 2024-01-01")
  expect (options.rate, options.trim.t, options.minimum, options.cod_limit)
    == (-500, 6, 1_000_000, 100)
  expect options.output is :trimmed_list and options.file is not none
}

test "the highest --rate and the lowest --min and --cod are allowed, and - is standard input" {
  options = parse_line("- --date 2024-01-01 --rate 500 --trim none --min 1 --cod 5")
  expect (options.rate, options.trim.t, options.minimum, options.cod_limit) == (500, 0, 1, 5)
  expect options.file is none
}

test "a value that's malformed or out of range is refused" {
  for value in ["501", "-501", "+1", "-0", "01"] {
    expect parse_line("--rate {value}") fails :bad_value(:rate)
  }

  for value in ["0", "6", "3.0", "None"] {
    expect parse_line("--trim {value}") fails :bad_value(:trim)
  }

  for value in ["0", "-1", "05", "1000001"] {
    expect parse_line("--min {value}") fails :bad_value(:min)
  }

  for value in ["4", "101", "015"] { expect parse_line("--cod {value}") fails :bad_value(:cod) }
}

test "the limits may be anywhere from 0 to 1000, before or after --trim" {
  (low, high) = each((0, 1), (0, 1000), (50, 200), (999, 1000))
  arguments = each("--limits {low},{high} --trim 3", "--trim 3 --limits {low},{high}")
  expect parse_line("--date 2024-01-01 {arguments}").trim
    == Trim { t: 6, limits: Limits { low, high } }
}

test "limits that are malformed, out of range or out of order are refused, even with --trim none" {
  values = [
    "100,100", "200,50", "0,0", "0,1001", "-1,200", "-0,200", "00,200", "050,200", "50,0200",
    "+50,200", "50,+200", "50.0,200", "50", "50,", ",200", ",", "50,200,", "50,,200", "50,100,200",
    "50-200", "50%,200%", "0,18446744073709551617",
  ]
  trim = each("", "--trim none")
  for value in values {
    expect parse_line("{trim} --limits {value}") fails :bad_value(:limits)
  }
}

test "the level's tolerance is 10 and its confidence 95, unless they're given" {
  (arguments, standard) = each(
    ("--level 35", Standard { level: 35, tolerance: 10, confidence: :ninety_five }),
    (
      "--level 1 --tolerance 50 --confidence 90",
      Standard { level: 1, tolerance: 50, confidence: :ninety },
    ),
    (
      "--confidence 95 --tolerance 1 --level 100",
      Standard { level: 100, tolerance: 1, confidence: :ninety_five },
    ),
  )
  expect parse_line("--date 2024-01-01 {arguments}").output == :level_report(standard)
}

test "the level's options are written as --min is, and checked even without --level" {
  for value in ["0", "101", "-1", "+1", "035", "35.0"] {
    expect parse_line("--level {value}") fails :bad_value(:level)
  }

  for value in ["0", "51", "05"] {
    expect parse_line("--tolerance {value}") fails :bad_value(:tolerance)
  }

  for value in ["91", "99", "090", "+95", "0.95"] {
    expect parse_line("--confidence {value}") fails :bad_value(:confidence)
  }
}

test "the later of --level and --trimmed is refused, before its value is looked at" {
  expect parse_line(
    each("--level 1 --trimmed", "--trimmed --level 1", "--trimmed --level 0", "--trimmed --level")
  ) fails :second_output
  expect parse_line(each("--level 0 --trimmed", "--level --trimmed")) fails :bad_value(:level)
}

test "the argument after a value option is always its value" {
  expect parse_line("--date --trimmed") fails :bad_value(:date)
  expect parse_line("--date") fails :missing_value(:date)
}

test "other parsers' conventions are unknown options" {
  expect parse_line(each("--", "--help", "-min", "--min=3", "--MIN", "-5")) fails :unknown_option
}

test "nothing may be given twice" {
  expect parse_line("--trimmed --trimmed") fails :repeated_option(:trimmed)
  expect parse_line(
    each("--min 1 --min 1", "--min 1 --min x", "--min 1 --min")
  ) fails :repeated_option(:min)
  expect parse_line(each("a b", "- a", "a -", "- -")) fails :second_file
}

test "the leftmost mistake is reported, and a missing date last" {
  expect parse_line("--min 0 --what") fails :bad_value(:min)
  expect parse_line("--what --min 0") fails :unknown_option
  expect parse_line("--min 1") fails :missing_date
}

// Each option, a good value for each, and some arguments that look like one or the other.
const vocabulary: List<Text> = [
  "--date", "--rate", "--trim", "--min", "--cod", "--trimmed", "--level", "--tolerance",
  "--confidence", "--limits", "2024-01-01", "3", "7", "-7", "90", "3,7", "-", "--min ", "",
]

// Each option that takes a value, with every word of `vocabulary` that it accepts.
const good_values: List<(Text, Text)> = [
  ("--date", "2024-01-01"),
  ("--rate", "3"),
  ("--rate", "7"),
  ("--rate", "-7"),
  ("--rate", "90"),
  ("--trim", "3"),
  ("--limits", "3,7"),
  ("--min", "3"),
  ("--min", "7"),
  ("--min", "90"),
  ("--cod", "7"),
  ("--cod", "90"),
  ("--level", "3"),
  ("--level", "7"),
  ("--level", "90"),
  ("--tolerance", "3"),
  ("--tolerance", "7"),
  ("--confidence", "90"),
]

// SPEC.md's rules for the arguments in `vocabulary`. Returns the failure's code, or the choices.
fn modeled(words: [Text]) -> Text {
  var given = Map<Text, Text>(), rest = words
  while rest.first() is some(word) {
    rest = rest[1..]
    is_file = word == "-" or not word.starts_with("-")
    takes_value = good_values.any(((option, _)) => option == word)
    key = if is_file { "FILE" } else { word }
    if given.has(key) or not (is_file or takes_value or word == "--trimmed") { return "bad-option" }

    if (word == "--level" and given.has("--trimmed"))
        or (word == "--trimmed" and given.has("--level")) {
      return "bad-option"
    }

    given[key] = word
    if takes_value {
      value = rest.first() else return "missing-value"
      if not good_values.has((word, value)) { return "bad-value" }
      given[key] = value
      rest = rest[1..]
    }
  }

  date = given.get("--date") else return "missing-date"
  t = if given.has("--trim") { 6 } else { 3 }
  limits = given.get("--limits") else "none"
  thresholds = "{given.get("--min") else "5"} {given.get("--cod") else "15"}"
  reads_file = (given.get("FILE") else "-") != "-"
  z = if given.has("--confidence") { 1645 } else { 1960 }
  output = if given.get("--level") is some(level) {
    "{level} {given.get("--tolerance") else "10"} {z}"
  } else if given.has("--trimmed") {
    "list"
  } else {
    "report"
  }

  "{date} {given.get("--rate") else "0"} {t} {limits} {thresholds} {output} {reads_file}"
}

fn parsed(words: [Text]) -> Text {
  chosen = parse(words.map(word => system.any_setting(word))) catch e {
    return e.message().cut(':').0
  }

  limits = chosen.trim.limits.map(given => "{given.low},{given.high}") else "none"
  thresholds = "{chosen.minimum} {chosen.cod_limit}"
  reads_file = chosen.file is not none
  output = match chosen.output {
    :report => "report"
    :trimmed_list => "list"
    :level_report(standard) => "{standard.level} {standard.tolerance} {standard.confidence.z}"
  }

  "{chosen.date} {chosen.rate} {chosen.trim.t} {limits} {thresholds} {output} {reads_file}"
}

test "any four arguments or options with values, in any order, are read as a plain model reads them" {
  pieces = vocabulary.map(word => List.filled(1, word))
    + good_values.map(((option, value)) => [option, value])
    + [[]]
  for a in pieces {
    for b in pieces {
      for c in pieces {
        for d in pieces {
          words = a + b + c + d
          expect (words, parsed(words)) == (words, modeled(words))
        }
      }
    }
  }
}
