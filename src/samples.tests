// Generated input, for the tests that compare whole runs with the model.
import random
import ./model

pub const header = "id,neighborhood,date,price,assessed\n"

// Most sales are alike, so that there are outliers on both sides, ties among them, and often more
// of them than the cap.
pub fn random_rows(edit rng: random.Rng) -> List<model.Row> {
  names = ["b", "B", "B", "B", "a-1", "a-1"]
  assessments =
    List.filled(6, 100_000) + [50_000, 150_000, 60_000 + rng.below(80_000), 1 + rng.below(999_999)]
  is_varied = rng.below(2) == 0
  List.filled_by(rng.below(40), index => model.Row {
    id: "s{100 - index}",
    neighborhood: names[rng.below(names.size)],
    year: if is_varied { 2023 + rng.below(2) } else { 2023 },
    month: if is_varied { 1 + rng.below(12) } else { 12 },
    price: if is_varied { 90_000 + rng.below(20_000) } else { 100_000 },
    assessed: assessments[rng.below(assessments.size)],
  })
}

pub fn input_of(rows: [model.Row]) -> Text {
  lines = rows.map(
    row => "{row.id},{row.neighborhood},{row.year}-{row.month.zero_pad(2)}-28,{row.price},{row.assessed}\n"
  )
  header + lines.join("")
}

pub table Factor | text: Str | t: Int {
  off            | "none"    | 0
  inner          | "1.5"     | 3
  outer          | "3"       | 6
}

// One run. `arguments` spells out `choices`.
pub data Sample { arguments: Text, choices: model.Choices, rows: List<model.Row> }

// Draws from all the dates, rates and amounts that SPEC.md allows.
pub fn draw(seed: u64) -> Sample {
  var rng = random.new(seed)
  factor = one_of(edit rng, Factor.all)
  choices = model.Choices {
    year: between(edit rng, 1900, 2199),
    month: between(edit rng, 1, 12),
    rate: between(edit rng, -500, 500) / one_of(edit rng, [1, 1, 100, 1000]),
    t: factor.t,
    min: between(edit rng, 1, one_of(edit rng, [3, 3, 100])),
    cod: between(edit rng, 5, 100),
  }

  size = rng.below(one_of(edit rng, [8, 40, 400]))
  names = neighborhoods.first_items(between(edit rng, 1, neighborhoods.size))
  amounts = one_of(edit rng, Amounts.all)
  var rows = List.filled_by(size, index => any_row(edit rng, "s{size - index}", names, amounts))

  // With such dates and amounts, nearly every run would otherwise end at a refused sale.
  if rng.below(4) > 0 { rows.retain(row => is_accepted(row, choices)) }

  date = "{choices.year}-{choices.month.zero_pad(2)}-{between(edit rng, 1, 28).zero_pad(2)}"
  limits = "--min {choices.min} --cod {choices.cod}"
  arguments = "--date {date} --rate {choices.rate} --trim {factor.text} {limits}"
  Sample { arguments, choices, rows }
}

// Byte order differs here from alphabetical and numerical order, and some names begin others.
const neighborhoods: List<Text> = [
  "b", "B", "B9", "B10", "_", "-", "a.1", "abcdefghijklmnopqrstuvwxyz012345",
]

type Amounts = ordinary | any_size | extreme | mostly_tiny_ratios

const largest = 999_999_999_999

fn any_row(edit rng: random.Rng, id: Str, names: [Text], amounts: Amounts) -> model.Row {
  (price, assessed) = match amounts {
    :ordinary => (between(edit rng, 90_000, 110_000), between(edit rng, 90_000, 110_000))
    :any_size => (any_amount(edit rng), any_amount(edit rng))
    :extreme => (one_of(edit rng, [1, 2, largest]), one_of(edit rng, [1, 1_000_000, largest]))
    :mostly_tiny_ratios => if rng.below(3) == 0 { (1, largest) } else { (1_000_000, 100) }
  }

  model.Row {
    id,
    neighborhood: one_of(edit rng, names),
    year: between(edit rng, 1900, 2199),
    month: between(edit rng, 1, 12),
    price,
    assessed,
  }
}

// Each number of digits is as likely as the others.
fn any_amount(edit rng: random.Rng) -> Int { between(edit rng, 1, 10.pow(1 + rng.below(12)) - 1) }

// Each end comes up a tenth of the time, however wide the range is.
fn between(edit rng: random.Rng, low: Int, high: Int) -> Int {
  match rng.below(10) {
    0 => low
    1 => high
    else => low + rng.below(high - low + 1)
  }
}

fn one_of<T: Copy>(edit rng: random.Rng, items: [T]) -> T { items[rng.below(items.size)] }

fn is_accepted(row: model.Row, choices: model.Choices) -> Bool {
  _ = model.measure(2, row, choices) catch _ { return false }
  true
}

// The seeds below this are run every time, and the next test says what they're sure to reach.
pub const known_count = 100

test "the known samples reach each refusal, each verdict, long lists and huge figures" {
  var outputs = "", most_trimmed = 0
  for seed in 0..known_count {
    sample = draw(u64(seed))
    outputs += (model.report(sample.rows, sample.choices) catch failure { "{failure.message}\n" })
    trimmed = model.trimmed_list(sample.rows, sample.choices) catch _ { "" }
    most_trimmed = max(most_trimmed, trimmed.count("\n") - 1)
  }

  for word in ["bad-adjusted", "bad-ratio", "suppressed", "low", ",uniform,", "uneven"] {
    expect outputs.contains(word)
  }

  for word in ["progressive", "neutral", "regressive"] { expect outputs.contains(word) }
  expect most_trimmed >= 20

  // A COD of 20 digits and a point is too large for an Int.
  expect outputs.lines().any(line => line.split(',').get(5) is some(cod) and cod.size > 20)
}
