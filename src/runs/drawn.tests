// Runs on generated input, most of which are compared with the model.
import server/scenarios { CommandResult }
import /src/main { expect_failure, run_tool }
import /src/model
import /src/samples { Sample }

fn expect_as_modeled(sample: Sample) {
  reported = run_tool(sample.arguments(), sample.input)
  listed = run_tool("{sample.arguments()} --trimmed", sample.input)
  judged = run_tool(sample.level_arguments(), sample.input)
  report = model.report(sample.input, sample.choices) catch failure {
    expect listed == reported and judged == reported
    return expect_refused(sample, reported, failure)
  }

  expect reported == CommandResult { stdout: report }
  expect listed == CommandResult { stdout: model.trimmed_list(sample.input, sample.choices) }
  expect judged
    == CommandResult { stdout: model.level_report(sample.input, sample.choices, sample.law) }
}

fn expect_refused(sample: Sample, outcome: CommandResult, failure: model.Failure) {
  match failure {
    :header(code) => expect_failure(outcome, 1, "{code}: ")
    :sale(line, code) => expect_failure(outcome, 1, "line {line}: {code}\n")
    :beyond_limits(lines) => {
      stderr = lines.map(line => "line {line}: beyond-limits\n").join("")
      expect outcome == CommandResult { exit_code: 1, stderr }

      // P14. Removing the named lines cures it.
      cured = samples.without_lines(sample, lines)
      expect run_tool(cured.arguments(), cured.input).exit_code == 0
      expect_as_modeled(cured)
    }
  }
}

test "runs with tied outliers succeed, and match the model's" (seed: u64) with scenarios {
  sample = samples.draw_with_ties(seed)
  expect model.report(sample.input, sample.choices) succeeds
  expect_as_modeled(sample)
}

test "runs with any dates and amounts match the model's" (seed: u64) with scenarios {
  expect_as_modeled(samples.draw(seed))
}

test "runs near the legal level match the model's" (seed: u64) with scenarios {
  expect_as_modeled(samples.draw_near_law(seed))
}

test "runs with limits match the model's" (seed: u64) with scenarios {
  expect_as_modeled(samples.with_limits(samples.draw(seed), seed))
}

test "runs near the limits match the model's" (seed: u64) with scenarios {
  expect_as_modeled(samples.draw_near_limits(seed))
  expect_as_modeled(samples.draw_within_caps(seed))
}

test "runs with odd or bad lines match the model's" (seed: u64) with scenarios {
  expect_as_modeled(samples.draw_untidy(seed))
}

test "the samples that are known to reach the rare cases match the model's" with scenarios {
  seed = u64(each(0..samples.known_count))
  expect_as_modeled(samples.draw(seed))
  expect_as_modeled(samples.draw_near_law(seed))
  expect_as_modeled(samples.draw_near_limits(seed))
  expect_as_modeled(samples.draw_within_caps(seed))
}

test "the samples that are known to reach every failure match the model's" with scenarios {
  expect_as_modeled(samples.draw_untidy(u64(each(0..samples.known_untidy_count))))
}

test "P5: the counts add up, across each line and down each column" (seed: u64) with scenarios {
  sample = samples.draw_with_ties(seed)
  report = run_tool(sample.arguments(), sample.input).stdout
  counts = report.lines()[1..]
    .map(line => line.split(',').list()[1..4].map(field => field.to_int() else never))
  for line in counts { expect line[0] == line[1] + line[2] }

  last = counts.size - 1
  for column in 0..3 {
    expect counts[last][column] == counts[..last].sum(line => line[column])
  }

  expect counts[last][0] == sample.input.count(byte => byte == '\n') - 1  // One line is the header.
}

test "P6: with no trimming, the order of the sales makes no difference" (seed: u64) with scenarios {
  var sample = samples.draw_with_ties(seed)
  sample.choices.t = 0
  sample.choices.min = 2
  arguments = each(sample.arguments(), sample.level_arguments())
  before = run_tool(arguments, sample.input)
  expect before.exit_code == 0
  expect run_tool(arguments, samples.shuffled(sample, seed).input) == before
}
