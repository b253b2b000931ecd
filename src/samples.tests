// Generated input, for the tests that compare whole runs with the model.
import random
import ./model

pub const header = "id,neighborhood,date,price,assessed\n"

// One run. `day` is the valuation date's, which no rule uses, and `law` is for the level report.
pub data Sample { choices: model.Choices, day: Int, law: model.Law, input: List<u8> }

// The command line for the report.
pub fn Sample.arguments(self) -> Text {
  model.Choices { year, month, rate, t, min, cod, limits } = @choices
  date = "{year}-{month.zero_pad(2)}-{@day.zero_pad(2)}"
  arguments = "--date {date} --rate {rate} --trim {trim_value(t)} --min {min} --cod {cod}"
  if limits is some((low, high)) { "{arguments} --limits {low},{high}" } else { arguments }
}

pub fn Sample.level_arguments(self) -> Text {
  model.Law { level, tolerance, confidence } = @law
  "{@arguments()} --level {level} --tolerance {tolerance} --confidence {confidence}"
}

table trim_value(t: Int) -> Str {
  0    => "none"
  3    => "1.5"
  else => "3"
}

fn input_of(rows: [model.Row]) -> List<u8> {
  lines = rows.map(
    row => "{row.id},{row.neighborhood},{row.year}-{row.month.zero_pad(2)}-28,{row.price},{row.assessed}\n"
  )
  concat([header, lines.join("")])
}

fn random_t(edit rng: random.Rng) -> Int { one_of(edit rng, [0, 3, 6]) }

// Half the levels are near the ratios of ordinary sales, so that every verdict is common.
fn random_law(edit rng: random.Rng) -> model.Law {
  model.Law {
    level: between(edit rng, one_of(edit rng, [1, 85]), 100),
    tolerance: between(edit rng, 1, one_of(edit rng, [10, 50])),
    confidence: one_of(edit rng, [90, 95]),
  }
}

// Most sales are alike, so that there are outliers on both sides, ties among them, and often more
// of them than the cap. The dates are close together, so no sale is refused.
pub fn draw_with_ties(seed: u64) -> Sample {
  var rng = random.new(seed)
  names = ["b", "B", "B", "B", "a-1", "a-1"]
  assessments =
    List.filled(6, 100_000) + [50_000, 150_000, 60_000 + rng.below(80_000), 1 + rng.below(999_999)]
  is_varied = rng.below(2) == 0
  rows = List.filled_by(rng.below(40), index => model.Row {
    id: "s{100 - index}",
    neighborhood: names[rng.below(names.size)],
    year: if is_varied { 2023 + rng.below(2) } else { 2023 },
    month: if is_varied { 1 + rng.below(12) } else { 12 },
    price: if is_varied { 90_000 + rng.below(20_000) } else { 100_000 },
    assessed: assessments[rng.below(assessments.size)],
  })

  choices = model.Choices {
    year: 2024,
    month: 1,
    rate: random_rate(edit rng),
    t: random_t(edit rng),
    min: between(edit rng, 1, 8),
    cod: between(edit rng, 5, 100),
  }

  Sample { choices, day: 15, law: random_law(edit rng), input: input_of(rows) }
}

// Half the rates are 0 or nearly so.
fn random_rate(edit rng: random.Rng) -> Int {
  between(edit rng, -500, 500) / one_of(edit rng, [1, 1, 100, 1000])
}

// Draws from all the dates, rates and amounts that SPEC.md allows.
pub fn draw(seed: u64) -> Sample {
  var rng = random.new(seed)
  choices = model.Choices {
    t: random_t(edit rng),
    year: between(edit rng, 1900, 2199),
    month: between(edit rng, 1, 12),
    rate: random_rate(edit rng),
    min: between(edit rng, 1, one_of(edit rng, [3, 3, 100])),
    cod: between(edit rng, 5, 100),
  }

  size = rng.below(one_of(edit rng, [8, 40, 400]))
  names = neighborhoods.first_items(between(edit rng, 1, neighborhoods.size))
  amounts = one_of(edit rng, Amounts.all)
  var rows = List.filled_by(size, index => any_row(edit rng, "s{size - index}", names, amounts))

  // With such dates and amounts, nearly every run would otherwise end at a refused sale.
  if rng.below(4) > 0 { rows.retain(row => is_accepted(row, choices)) }

  Sample {
    choices,
    day: between(edit rng, 1, 28),
    law: random_law(edit rng),
    input: input_of(rows),
  }
}

// The generators below start from `draw(seed)`, and then add limits or replace the input. With the
// same seed they'd get draw's numbers again, and their choices would be tied to its choices. So
// each of those two jobs has its own seed. All that matters is that the three seeds differ.
fn rng_for_limits(seed: u64) -> random.Rng { random.new(seed +% 1) }

fn rng_for_input(seed: u64) -> random.Rng { random.new(~seed) }

// Byte order differs here from alphabetical and numerical order, and some names begin others.
const neighborhoods: List<Text> = [
  "b", "B", "B9", "B10", "_", "-", "a.1", "abcdefghijklmnopqrstuvwxyz012345",
]

type Amounts = ordinary | any_size | extreme | mostly_tiny_ratios

const largest = 999_999_999_999

fn any_row(edit rng: random.Rng, id: Str, names: [Text], amounts: Amounts) -> model.Row {
  (price, assessed) = match amounts {
    :ordinary => (between(edit rng, 90_000, 110_000), between(edit rng, 90_000, 110_000))
    :any_size => (any_amount(edit rng), any_amount(edit rng))
    :extreme => (one_of(edit rng, [1, 2, largest]), one_of(edit rng, [1, 1_000_000, largest]))
    :mostly_tiny_ratios => if rng.below(3) == 0 { (1, largest) } else { (1_000_000, 100) }
  }

  model.Row {
    id,
    neighborhood: one_of(edit rng, names),
    year: between(edit rng, 1900, 2199),
    month: between(edit rng, 1, 12),
    price,
    assessed,
  }
}

// Each number of digits is as likely as the others.
fn any_amount(edit rng: random.Rng) -> Int { between(edit rng, 1, 10.pow(1 + rng.below(12)) - 1) }

// Each end comes up a tenth of the time, however wide the range is.
fn between(edit rng: random.Rng, low: Int, high: Int) -> Int {
  match rng.below(10) {
    0 => low
    1 => high
    else => low + rng.below(high - low + 1)
  }
}

fn one_of<T: Copy>(edit rng: random.Rng, items: [T]) -> T { items[rng.below(items.size)] }

fn is_accepted(row: model.Row, choices: model.Choices) -> Bool {
  _ = model.measure(2, row, choices) catch _ { return false }
  true
}

// The seeds below this are run every time, and the next test says what they're sure to reach.
pub const known_count = 100

test "the known samples reach each refusal, each verdict, long lists and huge figures" {
  var outputs = "", most_trimmed = 0
  for seed in 0..known_count {
    sample = draw(u64(seed))
    outputs += (model.report(sample.input, sample.choices) catch failure { "{failure.code()}\n" })
    trimmed = model.trimmed_list(sample.input, sample.choices) catch _ { "" }
    most_trimmed = max(most_trimmed, trimmed.count("\n") - 1)
  }

  for word in ["bad-adjusted", "bad-ratio", "suppressed", "low", ",uniform,", "uneven"] {
    expect outputs.contains(word)
  }

  for word in ["progressive", "neutral", "regressive"] { expect outputs.contains(word) }
  expect most_trimmed >= 20

  // A COD of 20 digits and a point is too large for an Int.
  expect outputs.lines().any(line => line.split(',').get(5) is some(cod) and cod.size > 20)
}

// Up to 15 sales in each neighborhood. They're in the valuation month and have a price of a
// million, so each assessed value is its ratio in millionths. `draw_center` is called once for each
// neighborhood, and `draw_ratio` is given its answer for each sale there.
fn clustered_rows(
  edit rng: random.Rng,
  choices: model.Choices,
  draw_center: fn(edit random.Rng) -> Int,
  draw_ratio: fn(edit random.Rng, Int) -> Int,
) -> List<model.Row> {
  var rows = List<model.Row>()
  for neighborhood in neighborhoods {
    center = draw_center(edit rng)
    for _ in 0..rng.below(16) {
      rows.push(model.Row {
        id: "s{rows.size}",
        neighborhood,
        year: choices.year,
        month: choices.month,
        price: 1_000_000,
        assessed: draw_ratio(edit rng, center),
      })
    }
  }

  rows
}

// Each neighborhood is assessed at a level of its own, near the legal one. The ratios are at or
// just beside whole percents of that, so that bounds often fall on the ends of a band.
pub fn draw_near_law(seed: u64) -> Sample {
  sample = draw(seed)
  var source = rng_for_input(seed)
  rows = clustered_rows(
    edit source,
    sample.choices,
    (edit rng) => between(edit rng, 88, 112),
    (edit rng, center) => {
      percent = center + between(edit rng, -2, 2)
      100 * sample.law.level * percent + one_of(edit rng, [-51, -50, 0, 49, 50])
    },
  )
  Sample { ..sample, input: input_of(rows) }
}

test "the known samples reach each verdict of the level report, and extreme factors" {
  var levels = Set<Text>(), relatives = Set<Text>(), factors = Set<Text>()
  for seed in 0..known_count {
    for sample in [draw(u64(seed)), draw_near_law(u64(seed))] {
      text = model.level_report(sample.input, sample.choices, sample.law) catch _ { continue }
      for line in text.lines()[1..] {
        [.., level, relative, factor] = line.split(',').list() else never
        levels.add(level)
        relatives.add(relative)
        factors.add(factor)
      }
    }
  }

  expect levels.keys().sorted().join(" ") == "high low suppressed unsure within"
  expect relatives.keys().sorted().join(" ") == "- above below suppressed unsure within"
  expect factors.has("0.0000") and factors.any(factor => factor.size >= "1000.0000".size)
}

// The same run, with any limits that SPEC.md allows. Often they're on both sides of 100.
pub fn with_limits(sample: Sample, seed: u64) -> Sample {
  var rng = rng_for_limits(seed)
  low = between(edit rng, 0, one_of(edit rng, [99, 99, 999]))
  high = between(edit rng, low + 1, min(low + one_of(edit rng, [150, 1000]), 1000))
  Sample { ..sample, choices: model.Choices { ..sample.choices, limits: (low, high) } }
}

// Most of a neighborhood's ratios are alike, and the rest are on a limit or a millionth beside it.
// So the fences' outliers and the limits' often compete for the cap, and tie.
pub fn draw_near_limits(seed: u64) -> Sample {
  sample = with_limits(draw(seed), seed)
  (low, high) = sample.choices.limits else never
  var source = rng_for_input(seed)
  var rows = clustered_rows(
    edit source,
    sample.choices,
    (edit rng) => 10_000 * between(edit rng, low, high),
    (edit rng, usual) => {
      near_limit = 10_000 * one_of(edit rng, [low, high]) + between(edit rng, -1, 1)
      ratio = if rng.below(3) == 0 { near_limit } else { usual }
      max(ratio, 1)  // A limit may be 0, but a ratio may not.
    },
  )
  source.shuffle(edit rows)
  Sample { ..sample, input: input_of(rows) }
}

// The same, less one refused sale at a time until it's accepted. That leaves many caps just full.
pub fn draw_within_caps(seed: u64) -> Sample {
  var sample = draw_near_limits(seed)
  while refused_lines(sample).first() is some(number) { sample = without_lines(sample, [number]) }
  sample
}

fn refused_lines(sample: Sample) -> List<Int> {
  if failure_of(sample) is some(:beyond_limits(lines)) { lines } else { [] }
}

fn failure_of(sample: Sample) -> model.Failure? {
  _ = model.trimmed_list(sample.input, sample.choices) catch failure { return failure }
  none
}

// The same run, with its sales in another order.
pub fn shuffled(sample: Sample, seed: u64) -> Sample {
  var rng = rng_for_input(seed)
  var lines = sample.input.trim_end().split('\n').list()
  rng.shuffle(edit lines[1..])
  Sample { ..sample, input: concat([lines.join("\n"), "\n"]) }
}

pub fn without_lines(sample: Sample, numbers: [Int]) -> Sample {
  var kept = List<[u8]>()
  for index, line in sample.input.split('\n').list() {
    if not numbers.has(index + 1) { kept.push(line) }
  }

  Sample { ..sample, input: kept.join("\n") }
}

test "with trimming on, most of the known samples near the limits are refused" {
  trimming = List
    .filled_by(known_count, seed => draw_near_limits(u64(seed)))
    .filter(sample => sample.choices.t != 0)
  expect trimming.count(sample => refused_lines(sample).size > 0) > trimming.size / 2
}

test "in most of the known samples within the caps, the limits change what's trimmed" {
  var changed = 0
  for seed in 0..known_count {
    sample = draw_within_caps(u64(seed))
    without = model.trimmed_list(sample.input, model.Choices { ..sample.choices, limits: none })
    if model.trimmed_list(sample.input, sample.choices) != without { changed += 1 }
  }

  expect changed > known_count / 2
}

// The first lines of a sample, with quotes, CRLFs and empty lines, and most often with mistakes.
pub fn draw_untidy(seed: u64) -> Sample {
  sample = draw(seed)
  var rng = rng_for_input(seed)
  var lines = List<List<List<u8>>>()
  for line in sample.input.trim_end().split('\n').list().first_items(rng.below(16)) {
    lines.push(line.split(',').map(field => copy field))
  }

  for _ in 0..rng.below(4) {
    if lines.size > 0 { damage(edit rng, edit lines) }
  }

  var input: List<u8> = if rng.below(4) == 0 { [0xEF, 0xBB, 0xBF] } else { [] }
  for fields in lines {
    if rng.below(5) == 0 { input.extend(one_of(edit rng, ["\n", "\r\n"])) }
    written =
      fields.map(field => if rng.below(5) == 0 { concat(["\"", field, "\""]) } else { field })
    input.extend(written.join(","))
    input.extend(one_of(edit rng, ["\n", "\r\n"]))
  }

  if rng.below(3) == 0 { _ = input.pop() }
  Sample { ..sample, input }
}

// Each is valid in some column, or nearly so.
const odd_fields: List<Text> = [
  "\"", "\"\"", "\"1", " 1", "1\r", "é", "*", "0", "01", "-1", "+1", "1.0", "999999999999",
  "1000000000000", "18446744073709551617", "abcdefghijklmnopqrstuvwxyz0123456", "1899-12-31",
  "1900-02-29", "2000-02-29", "2100-02-29", "2024-04-31", "2024-1-01", "2199-12-31", "2200-01-01",
]

fn damage(edit rng: random.Rng, edit lines: List<List<List<u8>>>) {
  other_id = copy lines[rng.below(lines.size)][0]
  edit fields = lines[rng.below(lines.size)]
  at = rng.below(fields.size)
  match rng.below(8) {
    0 => fields[0] = other_id
    1 => if rng.below(2) == 0 { fields.push([]) } else { _ = fields.remove(at) }
    2 | 3 => fields[at] = []
    4 => fields[at].insert(rng.below(fields[at].size + 1), u8(rng.below(256)))
    else => fields[at] = copy one_of(edit rng, odd_fields).bytes
  }
}

pub const known_untidy_count = 300

test "the known untidy samples reach every failure of the input, and some succeed" {
  var codes = Set<Text>()
  for seed in 0..known_untidy_count {
    codes.add(
      if failure_of(draw_untidy(u64(seed))) is some(failure) { failure.code() } else { "success" }
    )
  }

  expect codes.keys().sorted().join(" ")
    == [
      "bad-adjusted bad-assessed bad-date bad-header bad-id bad-neighborhood bad-price bad-ratio",
      "field-count missing-assessed missing-date missing-header missing-id missing-neighborhood",
      "missing-price repeated-id success",
    ].join(" ")
}
