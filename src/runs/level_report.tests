// Worked examples of the level report.
import server/scenarios { CommandResult }
import /src/main { run_tool }
import /src/samples { header }
import ./examples { level_header, report_header, sales_at }

test "each neighborhood is judged against the legal level, and against the jurisdiction"
    with scenarios {
  input = sales_at("2024-01-15", 100_000, [
    ("A", [80_000, 78_000, 82_000, 76_000, 84_000, 79_000, 81_000, 77_000, 83_000]),
    ("B", [97_000, 98_000, 99_000, 100_000, 101_000, 102_000]),
    ("C", [115_000, 118_000, 120_000, 122_000, 125_000, 128_000]),
    ("D", [88_000, 92_000, 96_000, 100_000, 104_000, 112_000]),
  ])
  stdout = level_header + """
    A,9,0,9,0.8000,0.7700,0.8300,low,below,1.2500
    B,6,0,6,0.9950,0.9700,1.0200,within,within,-
    C,6,0,6,1.2100,1.1500,1.2800,high,above,0.8264
    D,6,0,6,0.9800,0.8800,1.1200,unsure,unsure,-
    *,27,0,27,0.9800,0.8300,1.0400,unsure,-,-

    """
  expect run_tool("--date 2024-01-01 --level 100", input) == CommandResult { stdout }
}

test "the level report adjusts, trims, suppresses and pools as the report does" with scenarios {
  input = sales_at("2023-01-15", 100_000, [
    ("A", [78_400, 78_400, 78_400, 78_400, 78_400, 224_000]),
    ("B", [76_160, 80_640, 84_000, 89_600]),
  ])
  stdout = level_header + """
    A,6,1,5,0.7000,-,-,unsure,unsure,-
    B,4,0,4,-,-,-,suppressed,suppressed,-
    *,10,1,9,0.7000,0.7000,0.7500,low,-,1.4286

    """
  expect run_tool("--date 2024-01-01 --rate 100 --level 100", input) == CommandResult { stdout }
}

test "the level is judged by the printed bounds, and the band includes its ends" with scenarios {
  input = sales_at("2024-01-15", 1_000_000, [
    ("A", [332_450, 340_000, 350_000, 360_000, 367_549]),
    ("B", [300_000, 310_000, 320_000, 330_000, 332_449]),
    ("C", [300_000, 310_000, 320_000, 330_000, 332_450]),
    ("D", [367_550, 370_000, 380_049, 390_000, 400_000]),
  ])
  stdout = level_header + """
    A,5,0,5,0.3500,0.3325,0.3675,within,unsure,-
    B,5,0,5,0.3200,0.3000,0.3324,low,unsure,1.0938
    C,5,0,5,0.3200,0.3000,0.3325,unsure,unsure,-
    D,5,0,5,0.3800,0.3676,0.4000,high,above,0.9209
    *,20,0,20,0.3325,0.3200,0.3675,unsure,-,-

    """
  expect run_tool("--date 2024-01-01 --confidence 90 --tolerance 5 --level 35", input)
    == CommandResult { stdout }
}

test "the relative band is exactly 95% to 105% of the printed median of *" with scenarios {
  input = sales_at("2024-01-15", 100_000, [
    ("A", [93_000, 94_000, 94_500, 94_800, 95_000]),
    ("B", [95_010, 100_010, 100_010, 100_010, 105_010]),
    ("C", [105_020, 106_000, 107_000, 108_000, 109_000]),
  ])
  stdout = level_header + """
    A,5,0,5,0.9450,0.9300,0.9500,within,below,-
    B,5,0,5,1.0001,0.9501,1.0501,within,within,-
    C,5,0,5,1.0700,1.0502,1.0900,within,above,-
    *,15,0,15,1.0001,0.9480,1.0600,within,-,-

    """
  expect run_tool("--date 2024-01-01 --level 100 --confidence 90 --trim none", input)
    == CommandResult { stdout }
}

test "a median over 20,000 times the legal level has a factor of 0.0000" with scenarios {
  input = sales_at("2024-01-15", 1, [("A", List.filled(6, 20_001))])
  stdout = level_header + """
    A,6,0,6,20001.0000,20001.0000,20001.0000,high,within,0.0000
    *,6,0,6,20001.0000,20001.0000,20001.0000,high,-,0.0000

    """
  expect run_tool("--date 2024-01-01 --level 100", input) == CommandResult { stdout }
}

test "* has no relative verdict, even when it's suppressed" with scenarios {
  stdout = level_header + "*,0,0,0,-,-,-,suppressed,-,-\n"
  expect run_tool("--date 2024-01-01 --level 100", header) == CommandResult { stdout }
}

test "without --level, the tolerance and the confidence change nothing" with scenarios {
  input = header + "a1,A,2024-01-15,100000,90000\n"
  stdout = report_header + """
    A,1,0,1,0.9000,0.00,1.000,low,neutral
    *,1,0,1,0.9000,0.00,1.000,low,neutral

    """
  expect run_tool("--date 2024-01-01 --tolerance 5 --confidence 90 --min 1", input)
    == CommandResult { stdout }
}
