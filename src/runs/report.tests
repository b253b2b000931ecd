// Worked examples of the report and the trimmed list.
import server/scenarios { CommandResult }
import /src/main { run_tool }
import /src/samples { header }
import ./examples { list_header, one_outlier, report_header }

test "a neighborhood of five sales is reported" with scenarios {
  input = header + """
    a,N1,2023-06-01,100000,90000
    b,N1,2023-06-02,100000,95000
    c,N1,2023-06-03,100000,100000
    d,N1,2023-06-04,100000,105000
    e,N1,2023-06-05,200000,220000

    """
  stdout = report_header + """
    N1,5,0,5,1.0000,6.00,0.984,uniform,neutral
    *,5,0,5,1.0000,6.00,0.984,uniform,neutral

    """
  expect run_tool("--date 2024-01-01", input) == CommandResult { stdout }
}

test "an outlier in a file is trimmed" with scenarios {
  stdout = report_header + """
    B,6,1,5,1.0000,0.00,1.000,low,neutral
    *,6,1,5,1.0000,0.00,1.000,low,neutral

    """
  expect run_tool("--date 2024-01-01 sales.csv", one_outlier) == CommandResult { stdout }
}

test "with --trim 3, a ratio that's exactly on the wider fence stays" with scenarios {
  stdout = report_header + """
    B,6,0,6,1.0000,16.67,1.000,uneven,neutral
    *,6,0,6,1.0000,16.67,1.000,uneven,neutral

    """
  expect run_tool("--date 2024-01-01 --trim 3", one_outlier) == CommandResult { stdout }
}

test "prices are adjusted, and a suppressed neighborhood still counts in the pool" with scenarios {
  input = header + """
    s1,W-2,2023-01-15,100000,112000
    s2,W-2,2024-03-31,200000,147000
    s3,A,2024-01-20,50000,50000

    """
  stdout = report_header + """
    A,1,0,1,-,-,-,suppressed,suppressed
    W-2,2,0,2,0.8750,14.29,1.041,uniform,regressive
    *,3,0,3,1.0000,8.33,1.062,uniform,regressive

    """
  expect run_tool("--date 2024-01-01 --rate 100 --min 2", input) == CommandResult { stdout }
}

test "an input with no sales gives a suppressed line for *" with scenarios {
  stdout = report_header + "*,0,0,0,-,-,-,suppressed,suppressed\n"
  expect run_tool("--date 2024-01-01", header) == CommandResult { stdout }
}

test "CRLF, empty lines and quotes are read" with scenarios {
  input = "id,neighborhood,date,price,assessed\r\n\r\n" + `"x","Q",2023-12-31,"300000",100000`
  stdout = report_header + """
    Q,1,0,1,0.3333,0.00,1.000,low,neutral
    *,1,0,1,0.3333,0.00,1.000,low,neutral

    """
  expect run_tool("--date 2024-01-01 --min 1 -", input) == CommandResult { stdout }
}

test "neighborhoods are in byte order, and only a COD over --cod is uneven" with scenarios {
  input = concat([
    [0xEF, 0xBB, 0xBF],
    """
      "id","neighborhood",date,price,assessed
      s1,b,2024-01-15,100000,80000
      s2,B9,2024-01-15,100000,89990
      s3,B10,2024-01-15,100000,90000
      s4,b,2024-01-15,300000,360000
      s5,B9,2024-01-15,100000,110010
      s6,B10,2024-01-15,100000,110000

      """,
  ])
  stdout = report_header + """
    B10,2,0,2,1.0000,10.00,1.000,uniform,neutral
    B9,2,0,2,1.0000,10.01,1.000,uneven,neutral
    b,2,0,2,1.0000,20.00,0.909,uneven,progressive
    *,6,0,6,1.0000,13.34,0.952,uneven,progressive

    """
  expect run_tool("--date 2024-01-01 --cod 10 --min 2", input) == CommandResult { stdout }
}

test "a COD too large for 64 bits is printed exactly" with scenarios {
  input = header + """
    a1,A,2024-01-15,1000000,1
    a2,A,2024-01-15,1,999999999999
    a3,A,2024-01-15,1000000,1

    """
  stdout = report_header + """
    A,3,0,3,0.0000,33333333333299999966.67,666667.000,uneven,regressive
    *,3,0,3,0.0000,33333333333299999966.67,666667.000,uneven,regressive

    """
  expect run_tool("--date 2024-01-01 --min 3", input) == CommandResult { stdout }
}

test "--trimmed lists the trimmed sales" with scenarios {
  input = header + """
    a,B,2023-06-01,100000,100000
    b,B,2023-06-01,100000,100000
    c,B,2023-06-01,100000,100000
    f,B,2023-06-01,100000,200000
    d,B,2023-06-01,100000,100000
    e,B,2023-06-01,100000,100000

    """
  stdout = "id,neighborhood,adjusted,ratio\nf,B,100000,2.000000\n"
  expect run_tool("--trimmed --date 2024-01-01", input) == CommandResult { stdout }
}

test "--trimmed lists the sales of suppressed neighborhoods too, in input order" with scenarios {
  var input = header + """
    b1,B,2024-01-15,100000,150000
    a1,A,2024-01-15,100000,50000
    b2,B,2024-01-15,100000,49000
    a2,A,2024-01-15,100000,150000

    """
  for n in 3..=7 {
    input.add("a{n},A,2024-01-15,100000,100000\nb{n},B,2024-01-15,100000,100000\n")
  }

  expect run_tool("--date 2024-01-01 --trimmed --min 100", input)
    == CommandResult { stdout: list_header + "a1,A,100000,0.500000\nb2,B,100000,0.490000\n" }
}
