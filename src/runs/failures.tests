// Runs with bad arguments or bad input.
import server/scenarios
import /src/main { expect_failure, run_tool }
import /src/samples { header }
import ./examples { one_outlier }

test "bad input exits with 1" with scenarios {
  (rate, input, code) = each(
    (0, "", "missing-header"),
    (0, "id\n", "bad-header"),
    (0, header + "a,N1,2023-06-01,,90000\n", "line 2: missing-price\n"),
    (
      0,
      header + "a,N1,2023-02-28,100000,90000\nb,N1,2023-02-29,100000,90000\n",
      "line 3: bad-date\n",
    ),
    (
      0,
      header + "a,N1,2023-06-01,100000,90000\na,N2,2023-06-01,100000,90000\n",
      "line 3: repeated-id\n",
    ),
    (-500, header + "a,N1,2022-05-10,100000,90000\n", "line 2: bad-adjusted\n"),
    (0, header + "a1,A,2024-01-15,2000000,1\na2,A,2024-01-15,2000001,1\n", "line 3: bad-ratio\n"),
  )
  expect_failure(run_tool("--date 2024-01-01 --rate {rate}", input), 1, code)
}

test "bad arguments exit with 2, before anything is read" with scenarios {
  (arguments, code) = each(
    ("--rate 10", "missing-date"),
    ("absent.csv", "missing-date"),
    ("--help", "bad-option"),
    ("--trimmed --trimmed", "bad-option"),
    ("a.csv b.csv", "bad-option"),
    ("--date", "missing-value"),
    ("absent.csv --limits", "missing-value"),
    ("--date ''", "bad-value"),
    ("--date 2024-01-01 --trimmed --level 0", "bad-option"),
    ("--date 2024-01-01 --level 100 --confidence 99", "bad-value"),
    ("--date 2024-01-01 --limits 100,100", "bad-value"),
    ("--date 2024-01-01 --limits 50", "bad-value"),
    ("--date 2024-01-01 --limits '50, 200'", "bad-value"),
    ("--date 2024-01-01 --limits ''", "bad-value"),
  )
  expect_failure(run_tool(arguments, header), 2, code)
}

test "P7: damaged input gives a whole report, or one line of error" (position: u16, new_byte: u8?)
    with scenarios {
  var input = copy one_outlier.bytes
  index = Int(position) % input.size
  if new_byte is some(byte) { input[index] = byte } else { input.truncate(index) }

  outcome = run_tool("--date 2024-01-01 --rate 100", input)
  if outcome.exit_code == 0 {
    expect outcome.stderr == ""
      and outcome.stdout.lines().last() is some(line)
      and line.starts_with("*,")
  } else {
    expect_failure(outcome, 1, "")
  }
}
