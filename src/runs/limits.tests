// Worked examples of --limits: first what they trim (R18), and then what they refuse (R19).
import server/scenarios { CommandResult }
import /src/main { expect_failure, run_tool }
import /src/samples { header }
import ./examples { level_header, list_header, report_header, sales_at }

const one_nominal_price = header + """
  a1,A,2024-01-15,100000,90000
  a2,A,2024-01-15,100000,95000
  a3,A,2024-01-15,100,250000
  a4,A,2024-01-15,100000,105000
  a5,A,2024-01-15,100000,110000

  """

// Both reports and the trimmed list are refused, naming just these lines.
fn expect_beyond_limits(input: Str, line_numbers: [Int]) {
  output = each("", "--level 30", "--trimmed")
  stderr = line_numbers.map(number => "line {number}: beyond-limits\n").join("")
  expect run_tool("--date 2024-01-01 --limits 50,200 {output}", input)
    == CommandResult { exit_code: 1, stderr }
}

test "a sale that the limits trim is in no figure, not even those of *" with scenarios {
  stdout = report_header + """
    A,5,1,4,1.0000,7.50,1.000,uniform,neutral
    *,5,1,4,1.0000,7.50,1.000,uniform,neutral

    """
  expect run_tool("--date 2024-01-01 --limits 50,200 --min 4", one_nominal_price)
    == CommandResult { stdout }
}

test "with --trim none, the limits change nothing" with scenarios {
  expect run_tool("--date 2024-01-01 --limits 50,200 --trim none --trimmed", one_nominal_price)
    == CommandResult { stdout: list_header }
}

test "a ratio exactly on a limit isn't beyond it" with scenarios {
  input = sales_at("2024-01-15", 1_000_000, [
    ("B", [500_000, 900_000, 1_000_000, 1_100_000, 2_000_001]),
    ("A", [2_000_000, 900_000, 499_999, 1_000_000, 1_100_000]),
  ])
  expect run_tool("--date 2024-01-01 --trimmed --limits 50,200", input)
    == CommandResult { stdout: list_header + "b5,B,1000000,2.000001\na3,A,1000000,0.499999\n" }
}

test "the limits judge the ratio to the adjusted price" with scenarios {
  input = sales_at("2023-01-15", 100_000, [("A", [53_760, 100_800, 112_000, 123_200, 212_800])])
  expect run_tool("--date 2024-01-01 --rate 100 --limits 50,200 --trimmed", input)
    == CommandResult { stdout: list_header + "a1,A,112000,0.480000\n" }
}

test "with limits the fences still trim, and a sale that's beyond both is listed once"
    with scenarios {
  input = sales_at("2024-01-15", 100_000, [
    ("A", List.filled(7, 100_000) + [110_000, 125_000, 300_000]),
    ("B", List.filled(5, 100_000) + [150_000]),
  ])
  expect run_tool("--date 2024-01-01 --limits 0,200 --trimmed", input)
    == CommandResult { stdout: list_header + "a10,A,100000,3.000000\nb6,B,100000,1.500000\n" }
}

test "the limits trim in the level report too" with scenarios {
  input =
    sales_at("2024-01-15", 100_000, [("A", [76_000, 78_000, 80_000, 82_000, 84_000, 160_000])])
  stdout = level_header + """
    A,6,1,5,0.8000,0.7600,0.8400,low,within,1.2500
    *,6,1,5,0.8000,0.7600,0.8400,low,-,1.2500

    """
  expect run_tool("--date 2024-01-01 --level 100 --confidence 90 --trim 3 --limits 50,150", input)
    == CommandResult { stdout }
}

test "a sale beyond the limits is trimmed before one that's farther from the median"
    with scenarios {
  input = sales_at("2024-01-15", 100_000, [("A", [40_000, 190_000] + List.filled(5, 100_000))])
  stdout = report_header + """
    A,7,1,6,1.0000,15.00,1.000,uniform,neutral
    *,7,1,6,1.0000,15.00,1.000,uniform,neutral

    """
  expect run_tool("--date 2024-01-01 --limits 50,200", input) == CommandResult { stdout }
}

test "the room that's left in the cap goes to the farthest, and in a tie the earlier"
    with scenarios {
  input = sales_at("2024-01-15", 100_000, [
    ("A", [170_000, 190_000, 190_000, 45_000] + List.filled(10, 100_000)),
  ])
  expect run_tool("--date 2024-01-01 --limits 50,200 --trimmed", input)
    == CommandResult { stdout: list_header + "a2,A,100000,1.900000\na4,A,100000,0.450000\n" }
}

test "the limits never take more than a fifth of a neighborhood: the run is refused"
    with scenarios {
  input =
    sales_at("2024-01-15", 100, [("A", [100, 100, 100, 900]), ("B", [300, 100, 100, 100, 400])])
  expect_beyond_limits(input, [5, 6, 10])
}

test "a sale beyond the limits in a suppressed neighborhood can't ruin *" with scenarios {
  input = header + """
    a1,A,2024-01-15,100000,95000
    a2,A,2024-01-15,100000,105000
    a3,A,2024-01-15,100000,110000
    a4,A,2024-01-15,100,250000
    b1,B,2024-01-15,100000,90000
    b2,B,2024-01-15,100000,95000
    b3,B,2024-01-15,100000,100000
    b4,B,2024-01-15,100000,105000
    b5,B,2024-01-15,100000,110000

    """
  expect_beyond_limits(input, [5])
}

test "limits that don't suit a neighborhood can't make it pass" with scenarios {
  input = sales_at("2024-01-15", 100_000, [
    ("A", [17_000, 25_000, 27_000, 28_000, 29_000, 31_000, 32_000, 33_000, 35_000, 43_000]),
  ])
  expect_beyond_limits(input, [2, 3, 4, 5, 6, 7, 8, 9, 10, 11])
}

test "only neighborhoods past their cap have sales named, in input order" with scenarios {
  input = header + """
    z1,Z,2024-01-15,100,250000

    b1,B,2024-01-15,100000,90000
    b2,B,2024-01-15,100000,95000
    b3,B,2024-01-15,100,250000
    b4,B,2024-01-15,100000,105000
    b5,B,2024-01-15,100000,110000
    a1,A,2024-01-15,100000,40000
    z2,Z,2024-01-15,100000,100000
    z3,Z,2024-01-15,100000,100000
    z4,Z,2024-01-15,100000,100000
    z5,Z,2024-01-15,100000,100000
    z6,Z,2024-01-15,100000,100000
    z7,Z,2024-01-15,100000,100000
    z8,Z,2024-01-15,100000,100000
    z9,Z,2024-01-15,100,250000

    """
  expect_beyond_limits(input, [2, 9, 17])
}

test "a refusal goes by the adjusted price, and counts a file's empty CRLF lines" with scenarios {
  input = "id,neighborhood,date,price,assessed\r\n"
    + "a1,A,2023-01-15,100000,212800\r\n\r\nb1,B,2023-01-15,100000,53760\r\n"
  expect run_tool("--date 2024-01-01 --rate 100 --limits 50,200 sales.csv", input)
    == CommandResult { exit_code: 1, stderr: "line 4: beyond-limits\n" }
}

test "ratios on the limits aren't refused, and nor are as many beyond them as the cap"
    with scenarios {
  input = sales_at("2024-01-15", 100_000, [
    ("A", [50_000, 200_000]),
    ("B", [40_000, 90_000, 95_000] + List.filled(4, 100_000) + [105_000, 110_000]),
  ]) + "b10,B,2024-01-15,100,250000\n"
  stdout = report_header + """
    A,2,0,2,-,-,-,suppressed,suppressed
    B,10,2,8,1.0000,3.75,1.000,low,neutral
    *,12,2,10,1.0000,18.00,1.000,uneven,neutral

    """
  expect run_tool("--date 2024-01-01 --limits 50,200", input) == CommandResult { stdout }
}

test "with --trim none, the limits refuse nothing" with scenarios {
  input = sales_at("2024-01-15", 100_000, [("A", [40_000, 100_000, 250_000])])
  stdout = report_header + """
    A,3,0,3,1.0000,70.00,1.000,uneven,neutral
    *,3,0,3,1.0000,70.00,1.000,uneven,neutral

    """
  expect run_tool("--date 2024-01-01 --limits 50,200 --trim none --min 3", input)
    == CommandResult { stdout }
}

test "a later bad line is reported in place of a sale beyond the limits" with scenarios {
  input = header + """
    a1,A,2024-01-15,100,250000
    a2,A,2024-01-15,100000,100000
    a3,A,2023-02-29,100000,100000

    """
  expect_failure(run_tool("--date 2024-01-01 --limits 50,200", input), 1, "line 4: bad-date\n")
}
