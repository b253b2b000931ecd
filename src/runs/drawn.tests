// Runs on generated input, most of which are compared with the model.
import random
import server/scenarios { CommandResult }
import /src/main { expect_failure, run_tool }
import /src/model
import /src/samples { Factor, Sample, arguments_of, input_of, random_law, random_rows }

type SmallMinimum = Int where 1 <= it <= 8
type AnyRate = Int where -500 <= it <= 500
type AnyCod = Int where 5 <= it <= 100

fn expect_as_modeled(sample: Sample) {
  reported = run_tool(sample.arguments, sample.input)
  listed = run_tool("{sample.arguments} --trimmed", sample.input)
  judged = run_tool("{sample.arguments} {arguments_of(sample.law)}", sample.input)
  report = model.report(sample.input, sample.choices) catch failure {
    expect listed == reported and judged == reported
    return expect_refused(sample, reported, failure)
  }

  expect reported == CommandResult { stdout: report }
  expect listed == CommandResult { stdout: model.trimmed_list(sample.input, sample.choices) }
  expect judged
    == CommandResult { stdout: model.level_report(sample.input, sample.choices, sample.law) }
}

fn expect_refused(sample: Sample, outcome: CommandResult, failure: model.Failure) {
  match failure {
    :header(code) => expect_failure(outcome, 1, "{code}: ")
    :sale(line, code) => expect_failure(outcome, 1, "line {line}: {code}\n")
    :beyond_limits(lines) => {
      stderr = lines.map(line => "line {line}: beyond-limits\n").join("")
      expect outcome == CommandResult { exit_code: 1, stderr }

      // P14. Removing the named lines cures it.
      cured = samples.without_lines(sample, lines)
      expect run_tool(cured.arguments, cured.input).exit_code == 0
      expect_as_modeled(cured)
    }
  }
}

test "all three outputs match the model's" (
  seed: u64,
  rate: AnyRate,
  factor: Factor,
  min: SmallMinimum,
  cod: AnyCod,
) with scenarios {
  var rng = random.new(seed)
  rows = random_rows(edit rng)
  choices = model.Choices { year: 2024, month: 1, rate, t: factor.t, min, cod }
  arguments = "--date 2024-01-15 --rate {rate} --trim {factor.text} --min {min} --cod {cod}"
  expect run_tool(arguments, input_of(rows))
    == CommandResult { stdout: model.report(input_of(rows), choices) }
  expect run_tool("{arguments} --trimmed", input_of(rows))
    == CommandResult { stdout: model.trimmed_list(input_of(rows), choices) }

  law = random_law(edit rng)
  expect run_tool("{arguments} {arguments_of(law)}", input_of(rows))
    == CommandResult { stdout: model.level_report(input_of(rows), choices, law) }
}

test "runs with any dates and amounts match the model's" (seed: u64) with scenarios {
  expect_as_modeled(samples.draw(seed))
}

test "runs near the legal level match the model's" (seed: u64) with scenarios {
  expect_as_modeled(samples.draw_near_law(seed))
}

test "runs with limits match the model's" (seed: u64) with scenarios {
  expect_as_modeled(samples.with_limits(samples.draw(seed), seed))
}

test "runs near the limits match the model's" (seed: u64) with scenarios {
  expect_as_modeled(samples.draw_near_limits(seed))
  expect_as_modeled(samples.draw_within_caps(seed))
}

test "runs with odd or bad lines match the model's" (seed: u64) with scenarios {
  expect_as_modeled(samples.draw_untidy(seed))
}

test "the samples that are known to reach the rare cases match the model's" with scenarios {
  seed = u64(each(0..samples.known_count))
  expect_as_modeled(samples.draw(seed))
  expect_as_modeled(samples.draw_near_law(seed))
  expect_as_modeled(samples.draw_near_limits(seed))
  expect_as_modeled(samples.draw_within_caps(seed))
}

test "the samples that are known to reach every failure match the model's" with scenarios {
  expect_as_modeled(samples.draw_untidy(u64(each(0..samples.known_untidy_count))))
}

test "P5: the counts add up, across each line and down each column" (seed: u64, factor: Factor)
    with scenarios {
  var rng = random.new(seed)
  rows = random_rows(edit rng)
  report = run_tool("--date 2024-01-15 --trim {factor.text}", input_of(rows)).stdout
  counts = report.lines()[1..]
    .map(line => line.split(',').list()[1..4].map(field => field.to_int() else never))
  for line in counts { expect line[0] == line[1] + line[2] }

  last = counts.size - 1
  for column in 0..3 {
    expect counts[last][column] == counts[..last].sum(line => line[column])
  }

  expect counts[last][0] == rows.size
}

test "P6: with no trimming, the order of the sales makes no difference" (seed: u64, rate: AnyRate)
    with scenarios {
  var rng = random.new(seed)
  var rows = random_rows(edit rng)
  arguments = "--date 2024-01-15 --trim none --min 2 --rate {rate} {each("", "--level 90")}"
  before = run_tool(arguments, input_of(rows))
  expect before.exit_code == 0

  rng.shuffle(edit rows)
  expect run_tool(arguments, input_of(rows)) == before
}
