// These tests run the real main on a simulated machine.
import io
import random
import sim
import system { FakeDisk, FakeStdin }
import server/scenarios { CommandResult, run_command, start_command, write_file }
import ./model
import ./samples { Factor, Sample, arguments_of, header, input_of, random_law, random_rows }

const report_header = "neighborhood,sales,trimmed,used,median,cod,prd,uniformity,equity\n"

// Runs the tool on a machine where `input` is both standard input and the file sales.csv.
fn run_tool(arguments: Str, input: [u8]) -> CommandResult {
  var outcome = CommandResult {}
  scenarios.run(main, autostart: false, files: [("sales.csv", input)], () => {
    outcome =
      run_command(arguments, input: if arguments.contains("sales.csv") { "" } else { input })
  })

  outcome
}

// Every failure but beyond-limits is one line on standard error, and nothing on standard output
// (P7).
fn expect_failure(outcome: CommandResult, exit_code: Int, code: Str) {
  expect outcome.exit_code == exit_code and outcome.stdout == ""
  expect outcome.stderr.starts_with(code)
  expect outcome.stderr.count("\n") == 1 and outcome.stderr.ends_with("\n")
}

test "a neighborhood of five sales is reported" with scenarios {
  input = header + """
    a,N1,2023-06-01,100000,90000
    b,N1,2023-06-02,100000,95000
    c,N1,2023-06-03,100000,100000
    d,N1,2023-06-04,100000,105000
    e,N1,2023-06-05,200000,220000

    """
  stdout = report_header + """
    N1,5,0,5,1.0000,6.00,0.984,uniform,neutral
    *,5,0,5,1.0000,6.00,0.984,uniform,neutral

    """
  expect run_tool("--date 2024-01-01", input) == CommandResult { stdout }
}

const one_outlier = header + """
  a,B,2023-06-01,100000,100000
  b,B,2023-06-01,100000,100000
  c,B,2023-06-01,100000,100000
  d,B,2023-06-01,100000,100000
  e,B,2023-06-01,100000,100000
  f,B,2023-06-01,100000,200000

  """

test "an outlier in a file is trimmed" with scenarios {
  stdout = report_header + """
    B,6,1,5,1.0000,0.00,1.000,low,neutral
    *,6,1,5,1.0000,0.00,1.000,low,neutral

    """
  expect run_tool("--date 2024-01-01 sales.csv", one_outlier) == CommandResult { stdout }
}

test "at factor 3 it's on the fence, and stays" with scenarios {
  stdout = report_header + """
    B,6,0,6,1.0000,16.67,1.000,uneven,neutral
    *,6,0,6,1.0000,16.67,1.000,uneven,neutral

    """
  expect run_tool("--date 2024-01-01 --trim 3", one_outlier) == CommandResult { stdout }
}

test "--trimmed lists the trimmed sales" with scenarios {
  input = header + """
    a,B,2023-06-01,100000,100000
    b,B,2023-06-01,100000,100000
    c,B,2023-06-01,100000,100000
    f,B,2023-06-01,100000,200000
    d,B,2023-06-01,100000,100000
    e,B,2023-06-01,100000,100000

    """
  stdout = "id,neighborhood,adjusted,ratio\nf,B,100000,2.000000\n"
  expect run_tool("--trimmed --date 2024-01-01", input) == CommandResult { stdout }
}

test "prices are adjusted, and a suppressed neighborhood still counts in the pool" with scenarios {
  input = header + """
    s1,W-2,2023-01-15,100000,112000
    s2,W-2,2024-03-31,200000,147000
    s3,A,2024-01-20,50000,50000

    """
  stdout = report_header + """
    A,1,0,1,-,-,-,suppressed,suppressed
    W-2,2,0,2,0.8750,14.29,1.041,uniform,regressive
    *,3,0,3,1.0000,8.33,1.062,uniform,regressive

    """
  expect run_tool("--date 2024-01-01 --rate 100 --min 2", input) == CommandResult { stdout }
}

test "no sales are suppressed" with scenarios {
  stdout = report_header + "*,0,0,0,-,-,-,suppressed,suppressed\n"
  expect run_tool("--date 2024-01-01", header) == CommandResult { stdout }
}

test "CRLF, empty lines and quotes are read" with scenarios {
  input = "id,neighborhood,date,price,assessed\r\n\r\n" + `"x","Q",2023-12-31,"300000",100000`
  stdout = report_header + """
    Q,1,0,1,0.3333,0.00,1.000,low,neutral
    *,1,0,1,0.3333,0.00,1.000,low,neutral

    """
  expect run_tool("--date 2024-01-01 --min 1 -", input) == CommandResult { stdout }
}

test "quoted header fields, byte order, and a COD on or just over --cod" with scenarios {
  input = concat([
    [0xEF, 0xBB, 0xBF],
    """
      "id","neighborhood",date,price,assessed
      s1,b,2024-01-15,100000,80000
      s2,B9,2024-01-15,100000,89990
      s3,B10,2024-01-15,100000,90000
      s4,b,2024-01-15,300000,360000
      s5,B9,2024-01-15,100000,110010
      s6,B10,2024-01-15,100000,110000

      """,
  ])
  stdout = report_header + """
    B10,2,0,2,1.0000,10.00,1.000,uniform,neutral
    B9,2,0,2,1.0000,10.01,1.000,uneven,neutral
    b,2,0,2,1.0000,20.00,0.909,uneven,progressive
    *,6,0,6,1.0000,13.34,0.952,uneven,progressive

    """
  expect run_tool("--date 2024-01-01 --cod 10 --min 2", input) == CommandResult { stdout }
}

test "a COD too large for 64 bits is printed exactly" with scenarios {
  input = header + """
    a1,A,2024-01-15,1000000,1
    a2,A,2024-01-15,1,999999999999
    a3,A,2024-01-15,1000000,1

    """
  stdout = report_header + """
    A,3,0,3,0.0000,33333333333299999966.67,666667.000,uneven,regressive
    *,3,0,3,0.0000,33333333333299999966.67,666667.000,uneven,regressive

    """
  expect run_tool("--date 2024-01-01 --min 3", input) == CommandResult { stdout }
}

const level_header = "neighborhood,sales,trimmed,used,median,lower,upper,level,relative,factor\n"

// An input whose sales share a date and a price. Each neighborhood comes with its assessed values.
fn sales_at(date: Str, price: Int, neighborhoods: [(Text, List<Int>)]) -> Text {
  var input: Text = header
  for (name, values) in neighborhoods {
    for index, assessed in values {
      input.add("{name.lower_ascii()}{index + 1},{name},{date},{price},{assessed}\n")
    }
  }

  input
}

test "each neighborhood is judged against the legal level, and against the jurisdiction"
    with scenarios {
  input = sales_at("2024-01-15", 100_000, [
    ("A", [80_000, 78_000, 82_000, 76_000, 84_000, 79_000, 81_000, 77_000, 83_000]),
    ("B", [97_000, 98_000, 99_000, 100_000, 101_000, 102_000]),
    ("C", [115_000, 118_000, 120_000, 122_000, 125_000, 128_000]),
    ("D", [88_000, 92_000, 96_000, 100_000, 104_000, 112_000]),
  ])
  stdout = level_header + """
    A,9,0,9,0.8000,0.7700,0.8300,low,below,1.2500
    B,6,0,6,0.9950,0.9700,1.0200,within,within,-
    C,6,0,6,1.2100,1.1500,1.2800,high,above,0.8264
    D,6,0,6,0.9800,0.8800,1.1200,unsure,unsure,-
    *,27,0,27,0.9800,0.8300,1.0400,unsure,-,-

    """
  expect run_tool("--date 2024-01-01 --level 100", input) == CommandResult { stdout }
}

test "the level report adjusts, trims, suppresses and pools as the report does" with scenarios {
  input = sales_at("2023-01-15", 100_000, [
    ("A", [78_400, 78_400, 78_400, 78_400, 78_400, 224_000]),
    ("B", [76_160, 80_640, 84_000, 89_600]),
  ])
  stdout = level_header + """
    A,6,1,5,0.7000,-,-,unsure,unsure,-
    B,4,0,4,-,-,-,suppressed,suppressed,-
    *,10,1,9,0.7000,0.7000,0.7500,low,-,1.4286

    """
  expect run_tool("--date 2024-01-01 --rate 100 --level 100", input) == CommandResult { stdout }
}

test "the level is judged by the printed bounds, and the band includes its ends" with scenarios {
  input = sales_at("2024-01-15", 1_000_000, [
    ("A", [332_450, 340_000, 350_000, 360_000, 367_549]),
    ("B", [300_000, 310_000, 320_000, 330_000, 332_449]),
    ("C", [300_000, 310_000, 320_000, 330_000, 332_450]),
    ("D", [367_550, 370_000, 380_049, 390_000, 400_000]),
  ])
  stdout = level_header + """
    A,5,0,5,0.3500,0.3325,0.3675,within,unsure,-
    B,5,0,5,0.3200,0.3000,0.3324,low,unsure,1.0938
    C,5,0,5,0.3200,0.3000,0.3325,unsure,unsure,-
    D,5,0,5,0.3800,0.3676,0.4000,high,above,0.9209
    *,20,0,20,0.3325,0.3200,0.3675,unsure,-,-

    """
  expect run_tool("--date 2024-01-01 --confidence 90 --tolerance 5 --level 35", input)
    == CommandResult { stdout }
}

test "the relative band is exactly 95% to 105% of the printed median of *" with scenarios {
  input = sales_at("2024-01-15", 100_000, [
    ("A", [93_000, 94_000, 94_500, 94_800, 95_000]),
    ("B", [95_010, 100_010, 100_010, 100_010, 105_010]),
    ("C", [105_020, 106_000, 107_000, 108_000, 109_000]),
  ])
  stdout = level_header + """
    A,5,0,5,0.9450,0.9300,0.9500,within,below,-
    B,5,0,5,1.0001,0.9501,1.0501,within,within,-
    C,5,0,5,1.0700,1.0502,1.0900,within,above,-
    *,15,0,15,1.0001,0.9480,1.0600,within,-,-

    """
  expect run_tool("--date 2024-01-01 --level 100 --confidence 90 --trim none", input)
    == CommandResult { stdout }
}

test "a median over 20,000 times the legal level has a factor of 0.0000" with scenarios {
  input = sales_at("2024-01-15", 1, [("A", List.filled(6, 20_001))])
  stdout = level_header + """
    A,6,0,6,20001.0000,20001.0000,20001.0000,high,within,0.0000
    *,6,0,6,20001.0000,20001.0000,20001.0000,high,-,0.0000

    """
  expect run_tool("--date 2024-01-01 --level 100", input) == CommandResult { stdout }
}

test "* has no relative verdict, even when it's suppressed" with scenarios {
  stdout = level_header + "*,0,0,0,-,-,-,suppressed,-,-\n"
  expect run_tool("--date 2024-01-01 --level 100", header) == CommandResult { stdout }
}

test "without --level, the tolerance and the confidence change nothing" with scenarios {
  input = header + "a1,A,2024-01-15,100000,90000\n"
  stdout = report_header + """
    A,1,0,1,0.9000,0.00,1.000,low,neutral
    *,1,0,1,0.9000,0.00,1.000,low,neutral

    """
  expect run_tool("--date 2024-01-01 --tolerance 5 --confidence 90 --min 1", input)
    == CommandResult { stdout }
}

const list_header = "id,neighborhood,adjusted,ratio\n"

test "--trimmed lists the sales of suppressed neighborhoods too, in input order" with scenarios {
  var input = header + """
    b1,B,2024-01-15,100000,150000
    a1,A,2024-01-15,100000,50000
    b2,B,2024-01-15,100000,49000
    a2,A,2024-01-15,100000,150000

    """
  for n in 3..=7 {
    input.add("a{n},A,2024-01-15,100000,100000\nb{n},B,2024-01-15,100000,100000\n")
  }

  expect run_tool("--date 2024-01-01 --trimmed --min 100", input)
    == CommandResult { stdout: list_header + "a1,A,100000,0.500000\nb2,B,100000,0.490000\n" }
}

const one_nominal_price = header + """
  a1,A,2024-01-15,100000,90000
  a2,A,2024-01-15,100000,95000
  a3,A,2024-01-15,100,250000
  a4,A,2024-01-15,100000,105000
  a5,A,2024-01-15,100000,110000

  """

test "a sale that the limits trim is in no figure, not even those of *" with scenarios {
  stdout = report_header + """
    A,5,1,4,1.0000,7.50,1.000,uniform,neutral
    *,5,1,4,1.0000,7.50,1.000,uniform,neutral

    """
  expect run_tool("--date 2024-01-01 --limits 50,200 --min 4", one_nominal_price)
    == CommandResult { stdout }
}

test "with --trim none, the limits change nothing" with scenarios {
  expect run_tool("--date 2024-01-01 --limits 50,200 --trim none --trimmed", one_nominal_price)
    == CommandResult { stdout: list_header }
}

test "a ratio exactly on a limit isn't beyond it" with scenarios {
  input = sales_at("2024-01-15", 1_000_000, [
    ("B", [500_000, 900_000, 1_000_000, 1_100_000, 2_000_001]),
    ("A", [2_000_000, 900_000, 499_999, 1_000_000, 1_100_000]),
  ])
  expect run_tool("--date 2024-01-01 --trimmed --limits 50,200", input)
    == CommandResult { stdout: list_header + "b5,B,1000000,2.000001\na3,A,1000000,0.499999\n" }
}

test "the limits judge the ratio to the adjusted price" with scenarios {
  input = sales_at("2023-01-15", 100_000, [("A", [53_760, 100_800, 112_000, 123_200, 212_800])])
  expect run_tool("--date 2024-01-01 --rate 100 --limits 50,200 --trimmed", input)
    == CommandResult { stdout: list_header + "a1,A,112000,0.480000\n" }
}

test "the fences are as before, and a sale that's beyond a limit too is listed once"
    with scenarios {
  input = sales_at("2024-01-15", 100_000, [
    ("A", List.filled(7, 100_000) + [110_000, 125_000, 300_000]),
    ("B", List.filled(5, 100_000) + [150_000]),
  ])
  expect run_tool("--date 2024-01-01 --limits 0,200 --trimmed", input)
    == CommandResult { stdout: list_header + "a10,A,100000,3.000000\nb6,B,100000,1.500000\n" }
}

test "the limits trim in the level report too" with scenarios {
  input =
    sales_at("2024-01-15", 100_000, [("A", [76_000, 78_000, 80_000, 82_000, 84_000, 160_000])])
  stdout = level_header + """
    A,6,1,5,0.8000,0.7600,0.8400,low,within,1.2500
    *,6,1,5,0.8000,0.7600,0.8400,low,-,1.2500

    """
  expect run_tool("--date 2024-01-01 --level 100 --confidence 90 --trim 3 --limits 50,150", input)
    == CommandResult { stdout }
}

test "a sale beyond the limits is trimmed before one that's farther from the median"
    with scenarios {
  input = sales_at("2024-01-15", 100_000, [("A", [40_000, 190_000] + List.filled(5, 100_000))])
  stdout = report_header + """
    A,7,1,6,1.0000,15.00,1.000,uniform,neutral
    *,7,1,6,1.0000,15.00,1.000,uniform,neutral

    """
  expect run_tool("--date 2024-01-01 --limits 50,200", input) == CommandResult { stdout }
}

test "the room that's left in the cap goes to the farthest, and in a tie the earlier"
    with scenarios {
  input = sales_at("2024-01-15", 100_000, [
    ("A", [170_000, 190_000, 190_000, 45_000] + List.filled(10, 100_000)),
  ])
  expect run_tool("--date 2024-01-01 --limits 50,200 --trimmed", input)
    == CommandResult { stdout: list_header + "a2,A,100000,1.900000\na4,A,100000,0.450000\n" }
}

// Both reports and the trimmed list are refused, naming just these lines.
fn expect_beyond_limits(input: Str, line_numbers: [Int]) {
  output = each("", "--level 30", "--trimmed")
  stderr = line_numbers.map(number => "line {number}: beyond-limits\n").join("")
  expect run_tool("--date 2024-01-01 --limits 50,200 {output}", input)
    == CommandResult { exit_code: 1, stderr }
}

test "the limits never take more than a fifth of a neighborhood: the run is refused"
    with scenarios {
  input =
    sales_at("2024-01-15", 100, [("A", [100, 100, 100, 900]), ("B", [300, 100, 100, 100, 400])])
  expect_beyond_limits(input, [5, 6, 10])
}

test "a sale beyond the limits in a suppressed neighborhood can't ruin *" with scenarios {
  input = header + """
    a1,A,2024-01-15,100000,95000
    a2,A,2024-01-15,100000,105000
    a3,A,2024-01-15,100000,110000
    a4,A,2024-01-15,100,250000
    b1,B,2024-01-15,100000,90000
    b2,B,2024-01-15,100000,95000
    b3,B,2024-01-15,100000,100000
    b4,B,2024-01-15,100000,105000
    b5,B,2024-01-15,100000,110000

    """
  expect_beyond_limits(input, [5])
}

test "limits that don't suit a neighborhood can't make it pass" with scenarios {
  input = sales_at("2024-01-15", 100_000, [
    ("A", [17_000, 25_000, 27_000, 28_000, 29_000, 31_000, 32_000, 33_000, 35_000, 43_000]),
  ])
  expect_beyond_limits(input, [2, 3, 4, 5, 6, 7, 8, 9, 10, 11])
}

test "only neighborhoods past their cap have sales named, in input order" with scenarios {
  input = header + """
    z1,Z,2024-01-15,100,250000

    b1,B,2024-01-15,100000,90000
    b2,B,2024-01-15,100000,95000
    b3,B,2024-01-15,100,250000
    b4,B,2024-01-15,100000,105000
    b5,B,2024-01-15,100000,110000
    a1,A,2024-01-15,100000,40000
    z2,Z,2024-01-15,100000,100000
    z3,Z,2024-01-15,100000,100000
    z4,Z,2024-01-15,100000,100000
    z5,Z,2024-01-15,100000,100000
    z6,Z,2024-01-15,100000,100000
    z7,Z,2024-01-15,100000,100000
    z8,Z,2024-01-15,100000,100000
    z9,Z,2024-01-15,100,250000

    """
  expect_beyond_limits(input, [2, 9, 17])
}

test "a refusal goes by the adjusted price, and counts a file's empty CRLF lines" with scenarios {
  input = "id,neighborhood,date,price,assessed\r\n"
    + "a1,A,2023-01-15,100000,212800\r\n\r\nb1,B,2023-01-15,100000,53760\r\n"
  expect run_tool("--date 2024-01-01 --rate 100 --limits 50,200 sales.csv", input)
    == CommandResult { exit_code: 1, stderr: "line 4: beyond-limits\n" }
}

test "ratios on the limits aren't refused, and nor are as many beyond them as the cap"
    with scenarios {
  input = sales_at("2024-01-15", 100_000, [
    ("A", [50_000, 200_000]),
    ("B", [40_000, 90_000, 95_000] + List.filled(4, 100_000) + [105_000, 110_000]),
  ]) + "b10,B,2024-01-15,100,250000\n"
  stdout = report_header + """
    A,2,0,2,-,-,-,suppressed,suppressed
    B,10,2,8,1.0000,3.75,1.000,low,neutral
    *,12,2,10,1.0000,18.00,1.000,uneven,neutral

    """
  expect run_tool("--date 2024-01-01 --limits 50,200", input) == CommandResult { stdout }
}

test "with --trim none, the limits refuse nothing" with scenarios {
  input = sales_at("2024-01-15", 100_000, [("A", [40_000, 100_000, 250_000])])
  stdout = report_header + """
    A,3,0,3,1.0000,70.00,1.000,uneven,neutral
    *,3,0,3,1.0000,70.00,1.000,uneven,neutral

    """
  expect run_tool("--date 2024-01-01 --limits 50,200 --trim none --min 3", input)
    == CommandResult { stdout }
}

test "a later bad line is reported in place of a sale beyond the limits" with scenarios {
  input = header + """
    a1,A,2024-01-15,100,250000
    a2,A,2024-01-15,100000,100000
    a3,A,2023-02-29,100000,100000

    """
  expect_failure(run_tool("--date 2024-01-01 --limits 50,200", input), 1, "line 4: bad-date\n")
}

test "bad input exits with 1" with scenarios {
  (rate, input, code) = each(
    (0, "", "missing-header"),
    (0, "id\n", "bad-header"),
    (0, header + "a,N1,2023-06-01,,90000\n", "line 2: missing-price\n"),
    (
      0,
      header + "a,N1,2023-02-28,100000,90000\nb,N1,2023-02-29,100000,90000\n",
      "line 3: bad-date\n",
    ),
    (
      0,
      header + "a,N1,2023-06-01,100000,90000\na,N2,2023-06-01,100000,90000\n",
      "line 3: repeated-id\n",
    ),
    (-500, header + "a,N1,2022-05-10,100000,90000\n", "line 2: bad-adjusted\n"),
    (0, header + "a1,A,2024-01-15,2000000,1\na2,A,2024-01-15,2000001,1\n", "line 3: bad-ratio\n"),
  )
  expect_failure(run_tool("--date 2024-01-01 --rate {rate}", input), 1, code)
}

test "bad arguments exit with 2, before anything is read" with scenarios {
  (arguments, code) = each(
    ("--rate 10", "missing-date"),
    ("absent.csv", "missing-date"),
    ("--help", "bad-option"),
    ("--trimmed --trimmed", "bad-option"),
    ("a.csv b.csv", "bad-option"),
    ("--date", "missing-value"),
    ("absent.csv --limits", "missing-value"),
    ("--date ''", "bad-value"),
    ("--date 2024-01-01 --trimmed --level 0", "bad-option"),
    ("--date 2024-01-01 --level 100 --confidence 99", "bad-value"),
    ("--date 2024-01-01 --limits 100,100", "bad-value"),
    ("--date 2024-01-01 --limits 50", "bad-value"),
    ("--date 2024-01-01 --limits '50, 200'", "bad-value"),
    ("--date 2024-01-01 --limits ''", "bad-value"),
  )
  expect_failure(run_tool(arguments, header), 2, code)
}

test "input that can't be read exits with 3" with scenarios {
  file = each("absent.csv", ".", "''", "'two\nlines'")
  expect_failure(run_tool("--date 2024-01-01 {file}", header), 3, "unreadable")
}

// An input in which each sale has a price of 100000 and this assessed value.
fn even_sales(count: Int, assessed: Int) -> Text {
  var input: Text = header
  for n in 0..count {
    input.add("s{n.zero_pad(4)},N,2024-01-01,100000,{assessed}\n")
  }

  input
}

// Runs the tool on a file that's overwritten just before the tool's nth file operation. Returns
// none if it doesn't make that many.
fn run_overwritten(before: [u8], after: [u8], operation: Int) -> CommandResult? {
  var outcome: CommandResult? = none
  scenarios.run(main, autostart: false, files: [("sales.csv", before)], () => {
    (ended, overwritten) = sim.pause_at_file_operation(
      operation,
      1m,
      () => run_command("--date 2024-01-01 sales.csv"),
      _ => write_file("sales.csv", after),
    )

    if overwritten is not none { outcome = ended }
  })

  outcome
}

test "a new export that's copied over the file isn't mixed with the old one" with scenarios {
  outcome =
    run_overwritten(even_sales(200, 100_000), even_sales(240, 200_000), each(1..=12)) else return
  if outcome.exit_code == 0 {
    old_line = "N,200,0,200,1.0000,0.00,1.000,low,neutral"
    new_line = "N,240,0,240,2.0000,0.00,1.000,low,neutral"
    expect [old_line, new_line].has(outcome.stdout.lines()[1])
  } else {
    expect_failure(outcome, 3, "unreadable")
  }
}

// Up to about 25 KB of input, which takes several reads.
type SaleCount = Int where 0 <= it <= 800

test "however and whenever the file changes, a run studies one version of it or refuses" (
  count: SaleCount,
  other_count: SaleCount?,
  is_reassessed: Bool,
  lost_bytes: u8?,
) with scenarios {
  // So it may grow, shrink or keep its size, with the old sales or others, and may end mid-line.
  before = even_sales(count, 100_000)
  var after = even_sales(other_count else count, if is_reassessed { 200_000 } else { 100_000 })
  after.truncate(max(after.size - (lost_bytes else 0), 0))
  undisturbed = [before, after].map(input => run_tool("--date 2024-01-01 sales.csv", input))

  var operation = 1
  while run_overwritten(before, after, operation) is some(outcome) {
    if not undisturbed.has(outcome) { expect_failure(outcome, 3, "unreadable") }
    operation += 1
  }

  expect operation > 2  // The file was changed after it was opened, too.
}

// A scenario can't redirect standard input from a file, so this calls the reader itself.
test "a file on standard input is refused if it changes, too"
    with Fs, Disk, FileInfo, FileControl = FakeDisk.new(), Stdin = FakeStdin.new([]) {
  io.save("sales.csv", header)
  Stdin.open_file.answer_next(:ok(io.open("sales.csv").into_handle()))
  expect read_input(none) == header.bytes

  // It grows after the reader's first two looks at it.
  short = io.open("sales.csv").stat()
  io.append_lines("sales.csv", "a,N,2024-01-01,1,1\n")
  Stdin.open_file.answer_next(:ok(io.open("sales.csv").into_handle()))
  for _ in 0..2 { Disk.stat_file.answer_next(:ok(short)) }
  expect read_input(none) fails io.Error { reason: :changed, .. }
}

test "output that can't be written exits with 3" with scenarios {
  scenarios.run(main, autostart: false, files: [("sales.csv", header)], () => {
    process = start_command("--date 2024-01-01 sales.csv")
    process.close_output()
    expect process.wait_for_exit(1m) == 3
  })
}

type SmallMinimum = Int where 1 <= it <= 8
type AnyRate = Int where -500 <= it <= 500
type AnyCod = Int where 5 <= it <= 100

test "all three outputs match the model's" (
  seed: u64,
  rate: AnyRate,
  factor: Factor,
  min: SmallMinimum,
  cod: AnyCod,
) with scenarios {
  var rng = random.new(seed)
  rows = random_rows(edit rng)
  choices = model.Choices { year: 2024, month: 1, rate, t: factor.t, min, cod }
  arguments = "--date 2024-01-15 --rate {rate} --trim {factor.text} --min {min} --cod {cod}"
  expect run_tool(arguments, input_of(rows))
    == CommandResult { stdout: model.report(input_of(rows), choices) }
  expect run_tool("{arguments} --trimmed", input_of(rows))
    == CommandResult { stdout: model.trimmed_list(input_of(rows), choices) }

  law = random_law(edit rng)
  expect run_tool("{arguments} {arguments_of(law)}", input_of(rows))
    == CommandResult { stdout: model.level_report(input_of(rows), choices, law) }
}

fn expect_as_modeled(sample: Sample) {
  reported = run_tool(sample.arguments, sample.input)
  listed = run_tool("{sample.arguments} --trimmed", sample.input)
  judged = run_tool("{sample.arguments} {arguments_of(sample.law)}", sample.input)
  report = model.report(sample.input, sample.choices) catch failure {
    expect listed == reported and judged == reported
    named = samples.beyond_limits_in(failure.start)
    if named.is_empty() { return expect_failure(reported, 1, failure.start) }

    expect reported == CommandResult { exit_code: 1, stderr: failure.start }

    // P14. Removing the named lines cures it.
    cured = samples.without_lines(sample, named)
    expect run_tool(cured.arguments, cured.input).exit_code == 0
    return expect_as_modeled(cured)
  }

  expect reported == CommandResult { stdout: report }
  expect listed == CommandResult { stdout: model.trimmed_list(sample.input, sample.choices) }
  expect judged
    == CommandResult { stdout: model.level_report(sample.input, sample.choices, sample.law) }
}

test "runs with any dates and amounts match the model's" (seed: u64) with scenarios {
  expect_as_modeled(samples.draw(seed))
}

test "runs near the legal level match the model's" (seed: u64) with scenarios {
  expect_as_modeled(samples.draw_near_law(seed))
}

test "runs with limits match the model's" (seed: u64) with scenarios {
  expect_as_modeled(samples.with_limits(samples.draw(seed), seed))
}

test "runs near the limits match the model's" (seed: u64) with scenarios {
  expect_as_modeled(samples.draw_near_limits(seed))
  expect_as_modeled(samples.draw_within_caps(seed))
}

test "runs with odd or bad lines match the model's" (seed: u64) with scenarios {
  expect_as_modeled(samples.draw_untidy(seed))
}

test "so do the samples that are known to reach the rare cases" with scenarios {
  seed = u64(each(0..samples.known_count))
  expect_as_modeled(samples.draw(seed))
  expect_as_modeled(samples.draw_near_law(seed))
  expect_as_modeled(samples.draw_near_limits(seed))
  expect_as_modeled(samples.draw_within_caps(seed))
}

test "and those that are known to reach every failure" with scenarios {
  expect_as_modeled(samples.draw_untidy(u64(each(0..samples.known_untidy_count))))
}

test "P5: the counts add up, across each line and down each column" (seed: u64, factor: Factor)
    with scenarios {
  var rng = random.new(seed)
  rows = random_rows(edit rng)
  report = run_tool("--date 2024-01-15 --trim {factor.text}", input_of(rows)).stdout
  counts = report.lines()[1..]
    .map(line => line.split(',').list()[1..4].map(field => field.to_int() else never))
  for line in counts { expect line[0] == line[1] + line[2] }

  last = counts.size - 1
  for column in 0..3 {
    expect counts[last][column] == counts[..last].sum(line => line[column])
  }

  expect counts[last][0] == rows.size
}

test "P6: with no trimming, the order of the sales makes no difference" (seed: u64, rate: AnyRate)
    with scenarios {
  var rng = random.new(seed)
  var rows = random_rows(edit rng)
  arguments = "--date 2024-01-15 --trim none --min 2 --rate {rate} {each("", "--level 90")}"
  before = run_tool(arguments, input_of(rows))
  expect before.exit_code == 0

  rng.shuffle(edit rows)
  expect run_tool(arguments, input_of(rows)) == before
}

test "P7: damaged input gives a whole report, or one line of error" (position: u16, new_byte: u8?)
    with scenarios {
  var input = copy one_outlier.bytes
  index = Int(position) % input.size
  if new_byte is some(byte) { input[index] = byte } else { input.truncate(index) }

  outcome = run_tool("--date 2024-01-01 --rate 100", input)
  if outcome.exit_code == 0 {
    expect outcome.stderr == ""
      and outcome.stdout.lines().last() is some(line)
      and line.starts_with("*,")
  } else {
    expect_failure(outcome, 1, "")
  }
}
