// These tests run the real main on a simulated machine.
import server/scenarios { CommandResult, run_command, start_command, write_file }

const markets = ",stocks,bonds,gold\nstocks,1\nbonds,0.9,1\ngold,0.8,-0.7,1\n"
const possible = "Possible: real data can have these correlations.\n"

const rank_2_of_3 = "The table is singular, with rank 2 of 3, "
  + "so some variables are exact combinations of others.\n"

// a, b and c are impossible together, and so are d and e.
const two_faults = "a,1\nb,0.9,1\nc,0.8,-0.7,1\nd,0.1,0.1,0.1,1\ne,0.1,0.1,0.1,1.2,1\n"

fn with_tool(scene: fn()) {
  scenarios.run(main, autostart: false, files: [("markets.csv", markets)], scene)
}

// `report` is all that follows the heading, from the first weight on.
fn rejection(report: Str) -> CommandResult {
  heading = "Impossible: no real data has these correlations.\n\n"
    + "Standardize these variables, multiply each by its weight, and add them up:\n"

  CommandResult { exit_code: 1, stdout: heading + report }
}

fn refusal(message: Str) -> CommandResult {
  CommandResult { exit_code: 2, stderr: "corrcheck: {message}\n" }
}

// ## The verdict

test "accepts a possible table, and says if it's singular" with scenarios {
  with_tool(() => {
    expect run_command(each("", "-"), input: "1 .5\n.5 1\n") == CommandResult { stdout: possible }
    expect run_command("", input: "1\n.3,1\n-.3,-1,1\n")
      == CommandResult { stdout: possible + rank_2_of_3 }
  })
}

test "rejects an impossible table, with evidence and a repair" with scenarios {
  expected = """
       1  stocks
      -1  bonds
      -1  gold
    The sum's variance would be exactly -1.8, which is below zero.

    To pass, every correlation has to shrink toward 0 by 37.61%. 37.60% isn't enough.
    Shrunk by 37.61% and rounded toward 0 at 4 places, this table passes exactly as printed:

    ,stocks,bonds,gold
    stocks,1.0000,0.5615,0.4991
    bonds,0.5615,1.0000,-0.4367
    gold,0.4991,-0.4367,1.0000

    """

  with_tool(() => { expect run_command("markets.csv") == rejection(expected) })
}

test "a correlation beyond 1 is impossible, and other variables are left out" with scenarios {
  with_tool(() => {
    result = run_command("", input: "1\n0,1\n1.01,0,1\n")
    expect result.exit_code == 1
    expect result.stdout.contains(
      "up:\n   1  x1\n  -1  x3\nThe sum's variance would be exactly -0.02,"
    )
  })
}

test "a possible table gets its usual answer, whatever is asked" with scenarios {
  input = each("1\n.2,1\n.1,.3,1\n", "1\n.3,1\n-.3,-1,1\n")
  with_tool(() => {
    expect run_command(each("--keep x1,x2", "--doubt x3", "--suspects"), input)
      == run_command("", input)
  })
}

test "lost output isn't taken for a verdict" with scenarios {
  with_tool(() => {
    process = start_command("markets.csv")
    process.close_output()
    expect process.wait_for_exit(1m) == 3
  })
}

// ## Reading the table

test "reads a spreadsheet's upper triangle from a file" with scenarios {
  text = "\u{feff};cash;bonds;stocks\r\ncash;1;-.5;-5e-1\r\nbonds;;1.0;-0.50\r\nstocks;;;1\r\n"
  with_tool(() => {
    write_file("shares.csv", text)
    expect run_command("shares.csv") == CommandResult { stdout: possible + rank_2_of_3 }
  })
}

test "input that can't be read gets no verdict" with scenarios {
  with_tool(() => {
    write_file("latin1.csv", [u8(0xe9), ',', '1'])
    expect run_command("latin1.csv") == refusal("the text isn't UTF-8")
    expect run_command("x") == refusal("\"x\": no such file or folder")
    expect run_command("", input: "1\nNA,1") == refusal("line 2: \"NA\" can't be read as a number")
    expect run_command(each("--unknown", "markets.csv --places -1")).exit_code == 2
    expect run_command("--help").stdout.contains("usage")
  })
}

test "numpy's table for a constant and one other variable gets no verdict" with scenarios {
  with_tool(() => {
    expect run_command("", input: "nan nan\nnan 1.000000000000000000e+00\n")
      == refusal("line 2: \"nan\" could be a missing correlation, or a lone variable's name")
  })
}

test "an export whose last variable was constant isn't read as a smaller table" with scenarios {
  with_tool(() => {
    result = run_command(each("--repair-only", ""), input: "1.0,0.5,\n0.5,1.0,\n,,\n")
    expect result.exit_code == 2 and result.stdout == ""
    expect result.stderr.contains("line 3: ") and result.stderr.contains("blank")
  })
}

test "a narrower blank row is padding, and so is any below a table with names" with scenarios {
  (input, expected) = each(
    ("1.0,0.5,\n0.5,1.0,\n,\n\n", ",x1,x2\nx1,1.0000,0.5000\nx2,0.5000,1.0000\n"),
    (",a,b,\na,1.0,0.5,\nb,0.5,1.0,\n,,,\n", ",a,b\na,1.0000,0.5000\nb,0.5000,1.0000\n"),
  )

  with_tool(() => {
    expect run_command("--repair-only", input)
      == CommandResult { stdout: expected, stderr: possible }
  })
}

test "below a lone 1, a blank row's tabs count its cells" with scenarios {
  with_tool(() => {
    expect run_command("", input: "1.0\t\n\t\n")
      == refusal("line 2: the table has 1 variable, but this row of 2 blank cells could be another")
  })
}

test "between spaces, a blank row has no cells" with scenarios {
  with_tool(() => {
    expect run_command("--repair-only", input: "1.0 0.5 \n0.5 1.0 \n      \n")
      == CommandResult { stdout: ",x1,x2\nx1,1.0000,0.5000\nx2,0.5000,1.0000\n", stderr: possible }
  })
}

// ## The command line

test "the help names the options" with scenarios {
  with_tool(() => {
    expect run_command("--help").stdout
      .contains(each("--keep NAMES", "--doubt NAMES", "--suspects", "--repair-only"))
  })
}

test "the help gives just one lower limit for --places" with scenarios {
  with_tool(() => { expect run_command("--help").stdout.count("at least") == 1 })
}

test "different options together are refused" with scenarios {
  with_tool(() => {
    options = each(
      "--keep stocks,bonds --doubt gold",
      "--suspects --keep stocks,bonds",
      "--doubt gold --suspects",
    )
    result = run_command("markets.csv {options}")
    expect result.exit_code == 2 and result.stdout == ""
    expect result.stderr.contains("can't be used together")
  })
}

// ## --keep and --doubt

test "--keep shrinks only the other correlations" with scenarios {
  input = "stocks,1\nbonds,0.9,1\ngold,0.8,-0.7,1\n"
  expected = """
       1  stocks
      -1  bonds
      -1  gold
    The sum's variance would be exactly -1.8, which is below zero.

    To pass with 1 of 3 correlations kept, the rest have to shrink toward 0 by 70.19%. 70.18% isn't enough.
    Shrunk by 70.19% and rounded toward 0 at 4 places, this table passes exactly as printed:

    ,stocks,bonds,gold
    stocks,1.0000,0.9000,0.2384
    bonds,0.9000,1.0000,-0.2086
    gold,0.2384,-0.2086,1.0000

    """

  with_tool(() => {
    expect run_command("--keep bonds,stocks", input) == rejection(expected)
  })
}

test "separate groups are kept, and never rounded" with scenarios {
  input = "US,1\nEurope,0.875,1\n\"Gilts, 10y\",0.6,-0.3,1\nBunds,-0.2,0.5,0.8,1\n"
  expected = """
       1  Europe
       1  Gilts, 10y
      -1  Bunds
    The sum's variance would be exactly -0.200, which is below zero.

    To pass with 2 of 6 correlations kept, the rest have to shrink toward 0 by 80.26%. 80.25% isn't enough.
    Shrunk by 80.26% and rounded toward 0 at 2 places, this table passes exactly as printed:

    ,US,Europe,"Gilts, 10y",Bunds
    US,1.00,0.875,0.11,-0.03
    Europe,0.875,1.00,-0.05,0.09
    "Gilts, 10y",0.11,-0.05,1.00,0.80
    Bunds,-0.03,0.09,0.80,1.00

    """

  with_tool(() => {
    expect run_command("--places 2 --keep US,Europe --keep 'Bunds,\"Gilts, 10y\"'", input)
      == rejection(expected)
  })
}

test "--doubt may have to drop a variable's correlations" with scenarios {
  input = "1\n1,1\n0.3,0.3,1\n0.5,0.4,-0.2,1\n"
  expected = """
       6  x1
      -6  x2
      -1  x4
    The sum's variance would be exactly -0.2, which is below zero.

    To pass with 3 of 6 correlations kept, the rest have to shrink toward 0 by 100.00%. 99.99% isn't enough.
    Shrunk by 100.00% and rounded toward 0 at 4 places, this table passes exactly as printed:

    ,x1,x2,x3,x4
    x1,1.0000,1.0000,0.3000,0.0000
    x2,1.0000,1.0000,0.3000,0.0000
    x3,0.3000,0.3000,1.0000,0.0000
    x4,0.0000,0.0000,0.0000,1.0000

    """

  with_tool(() => {
    expect run_command("--doubt x4", input) == rejection(expected)
  })
}

test "doubting so much that nothing is kept gives the plain repair" with scenarios {
  with_tool(() => {
    doubts = each("--doubt gold --doubt stocks", "--doubt bonds,gold,stocks")
    expect run_command("markets.csv {doubts}").stdout == run_command("markets.csv").stdout.replace(
      "To pass, every correlation has",
      "To pass with 0 of 3 correlations kept, the rest have",
    )
  })
}

test "a group that's impossible by itself gets its own evidence, and no repair" with scenarios {
  expected = """
       1  a
      -1  b
      -1  c
    The sum's variance would be exactly -1.8, which is below zero.

    These correlations are all kept, so no repair can pass.

    """

  with_tool(() => {
    expect run_command("--keep c,a,b", input: two_faults) == rejection(expected)
  })
}

test "the first impossible group on the command line is shown, at its own places" with scenarios {
  input = "1\n1.5,1\n0,0.12345,1\n0,0,-1.25,1\n"
  with_tool(() => {
    expect run_command("--keep x2,x1 --keep x3,x4", input).stdout
      .contains("up:\n   1  x1\n  -1  x2\nThe sum's variance would be exactly -1.0,")

    expect run_command(each("--keep x4,x3 --keep x1,x2", "--doubt x2"), input).stdout
      .contains("up:\n  1  x3\n  1  x4\nThe sum's variance would be exactly -0.50,")
  })
}

test "names that are at fault are refused, even for a possible table" with scenarios {
  input = each(markets, "stocks,1\nbonds,0.2,1\ngold,0.1,0.3,1\n")
  with_tool(() => {
    expect run_command("--doubt silver", input) == refusal("no variable is named \"silver\"")
    expect run_command("--keep stocks,bonds --keep bonds,gold", input)
      == refusal("\"bonds\" is given more than once")

    expect run_command("--keep gold", input) == refusal("--keep needs another name beside \"gold\"")
    expect run_command("--doubt ''", input) == refusal("the list '' has to be one row of names")
  })
}

// ## --places, and what rounding costs

test "a repair is accepted when it's fed back" with scenarios {
  with_tool(() => {
    places = each(0, 1, 2, 30)
    output = run_command("markets.csv --places {places}").stdout
    (_, some(repair)) = output.cut_text("as printed:\n\n") else panic("there's no repair")
    expect repair.contains(if places == 0 { "stocks,1," } else { "stocks,1.{"0".repeat(places)}," })
    expect run_command("", input: repair) == CommandResult { stdout: possible }
  })
}

test "with nothing kept, a repair shrinks further if rounding would undo it" with scenarios {
  expected = """
       1  x1
       1  x2
      -2  x3
    The sum's variance would be exactly -0.06, which is below zero.

    To pass, every correlation has to shrink toward 0 by 1.46%. 1.45% isn't enough.
    Shrunk by 3.23% and rounded toward 0 at 1 place, this table passes exactly as printed:

    ,x1,x2,x3
    x1,1.0,0.6,0.8
    x2,0.6,1.0,0.8
    x3,0.8,0.8,1.0

    """

  with_tool(() => {
    expect run_command("--places 1", input: "1\n0.69,1\n0.93,0.93,1\n") == rejection(expected)
  })
}

test "a repair never states less than the figure to pass, though less would do" with scenarios {
  expected = """
       1  stocks
      -1  bonds
      -1  gold
    The sum's variance would be exactly -1.8, which is below zero.

    To pass with 1 of 3 correlations kept, the rest have to shrink toward 0 by 70.19%. 70.18% isn't enough.
    Shrunk by 70.19% and rounded toward 0 at 1 place, this table passes exactly as printed:

    ,stocks,bonds,gold
    stocks,1.0,0.9,0.2
    bonds,0.9,1.0,-0.2
    gold,0.2,-0.2,1.0

    """

  with_tool(() => {
    expect run_command("markets.csv --keep stocks,bonds --places 1") == rejection(expected)
  })
}

test "beside a kept total, a possible table is shrunk no more than rounding needs" with scenarios {
  input = "1\n0.6346,1\n0.8902,0.9170,1\n0.5690,0.5962,0.6451,1\n"
  with_tool(() => {
    result = run_command("--repair-only --places 2 --keep x1,x2,x3", input)
    expect result.exit_code == 0 and result.stderr.contains("Shrunk by 1.04% ")
    expect result.stdout
      == ",x1,x2,x3,x4\nx1,1.00,0.6346,0.8902,0.56\nx2,0.6346,1.00,0.917,0.58\n"
        + "x3,0.8902,0.917,1.00,0.63\nx4,0.56,0.58,0.63,1.00\n"
  })
}

test "beside a kept total, an impossible table is shrunk no more than rounding needs"
    with scenarios {
  input = "1\n0.2090,1\n0.7179,0.8308,1\n0.3445,0.3932,0.4810,1\n"
  expected = """
        567  x1
        710  x2
      -1000  x3
          7  x4
    The sum's variance would be exactly -13.2910, which is below zero.

    To pass with 3 of 6 correlations kept, the rest have to shrink toward 0 by 19.85%. 19.84% isn't enough.
    Shrunk by 21.16% and rounded toward 0 at 2 places, this table passes exactly as printed:

    ,x1,x2,x3,x4
    x1,1.00,0.209,0.7179,0.27
    x2,0.209,1.00,0.8308,0.30
    x3,0.7179,0.8308,1.00,0.37
    x4,0.27,0.30,0.37,1.00

    """

  with_tool(() => {
    expect run_command("--places 2 --doubt x4", input) == rejection(expected)
  })
}

// The first three variables are shares of a whole, so each later row's first three add up to 0.
const shares = """
  1
  -0.5,1
  -0.5,-0.5,1
  0.1414,-0.0781,-0.0633,1
  0.1342,-0.0856,-0.0486,0,1
  -0.1968,0.0303,0.1665,0.4,-0.6,1
  0.0059,-0.2435,0.2376,0.3,0.1,-0.2,1
  0.1462,0.155,-0.3012,0.6,0.5,0.4,0.1,1

  """

test "places that are given are obeyed, whatever they cost" with scenarios {
  expected = """
    ,x1,x2,x3,x4,x5,x6,x7,x8
    x1,1.0000,-0.5000,-0.5000,0.1283,0.1218,-0.1786,0.0053,0.1327
    x2,-0.5000,1.0000,-0.5000,-0.0709,-0.0777,0.0275,-0.2210,0.1407
    x3,-0.5000,-0.5000,1.0000,-0.0574,-0.0441,0.1511,0.2157,-0.2734
    x4,0.1283,-0.0709,-0.0574,1.0000,0.0000,0.3632,0.2724,0.5448
    x5,0.1218,-0.0777,-0.0441,0.0000,1.0000,-0.5448,0.0908,0.4540
    x6,-0.1786,0.0275,0.1511,0.3632,-0.5448,1.0000,-0.1816,0.3632
    x7,0.0053,-0.2210,0.2157,0.2724,0.0908,-0.1816,1.0000,0.0908
    x8,0.1327,0.1407,-0.2734,0.5448,0.4540,0.3632,0.0908,1.0000

    """

  with_tool(() => {
    result = run_command("--repair-only --places 4 --keep x1,x2,x3", input: shares)
    expect result.exit_code == 1 and result.stdout == expected
    expect result.stderr.contains("Shrunk by 9.20% ")
  })
}

test "a repair gets more places where the default ones would cost a point of shrinkage"
    with scenarios {
  expected = """
       3  x5
       3  x6
       1  x7
      -3  x8
    The sum's variance would be exactly -0.2000, which is below zero.

    To pass with 3 of 28 correlations kept, the rest have to shrink toward 0 by 7.85%. 7.84% isn't enough.
    Shrunk by 7.85% and rounded toward 0 at 8 places, this table passes exactly as printed:

    ,x1,x2,x3,x4,x5,x6,x7,x8
    x1,1.00000000,-0.50000000,-0.50000000,0.13030010,0.12366530,-0.18135120,0.00543685,0.13472330
    x2,-0.50000000,1.00000000,-0.50000000,-0.07196915,-0.07888040,0.02792145,-0.22438525,0.14283250
    x3,-0.50000000,-0.50000000,1.00000000,-0.05833095,-0.04478490,0.15342975,0.21894840,-0.27755580
    x4,0.13030010,-0.07196915,-0.05833095,1.00000000,0.00000000,0.36860000,0.27645000,0.55290000
    x5,0.12366530,-0.07888040,-0.04478490,0.00000000,1.00000000,-0.55290000,0.09215000,0.46075000
    x6,-0.18135120,0.02792145,0.15342975,0.36860000,-0.55290000,1.00000000,-0.18430000,0.36860000
    x7,0.00543685,-0.22438525,0.21894840,0.27645000,0.09215000,-0.18430000,1.00000000,0.09215000
    x8,0.13472330,0.14283250,-0.27755580,0.55290000,0.46075000,0.36860000,0.09215000,1.00000000

    """

  with_tool(() => {
    expect run_command("--keep x1,x2,x3", input: shares) == rejection(expected)
  })
}

test "a repair keeps the default places where they cost less than a point" with scenarios {
  input = "1\n-0.5,1\n-0.5,-0.5,1\n0.17,0.1338,-0.3038,1\n-0.2883,-0.2174,0.5057,0.7,1\n"
  expected = """
       1  x3
       1  x4
      -1  x5
    The sum's variance would be exactly -0.0190, which is below zero.

    To pass with 3 of 10 correlations kept, the rest have to shrink toward 0 by 2.47%. 2.46% isn't enough.
    Shrunk by 2.52% and rounded toward 0 at 4 places, this table passes exactly as printed:

    ,x1,x2,x3,x4,x5
    x1,1.0000,-0.5000,-0.5000,0.1657,-0.2810
    x2,-0.5000,1.0000,-0.5000,0.1304,-0.2119
    x3,-0.5000,-0.5000,1.0000,-0.2961,0.4929
    x4,0.1657,0.1304,-0.2961,1.0000,0.6823
    x5,-0.2810,-0.2119,0.4929,0.6823,1.0000

    """

  with_tool(() => {
    expect run_command("--keep x1,x2,x3", input) == rejection(expected)
  })
}

test "the default places are given up at a cost of 1 point, and not at 0.99" with scenarios {
  group = "1\n-0.5,1\n-0.5,-0.5,1\n"
  costly = group
    + "0.3452,0.0053,-0.3505,1\n0.1067,0.0587,-0.1654,0.5,1\n"
    + "-0.146,-0.3185,0.4645,-0.2,-0.4,1\n-0.206,-0.3957,0.6017,0.3,0.2,-0.4,1\n"
  cheaper = group
    + "-0.2009,0.342,-0.1411,1\n0.0909,0.4157,-0.5066,0,1\n"
    + "-0.0053,0.2337,-0.2284,-0.3,-0.4,1\n0.4708,0.4287,-0.8995,0,-0.3,0.3,1\n"

  (input, options, expected) = each(
    (costly, "--places 4", "7.58% isn't enough.\nShrunk by 8.59% and rounded toward 0 at 4 "),
    (costly, "", "7.58% isn't enough.\nShrunk by 7.59% and rounded toward 0 at 8 "),
    (cheaper, "", "18.70% isn't enough.\nShrunk by 19.70% and rounded toward 0 at 4 "),
  )

  with_tool(() => {
    expect run_command("--keep x1,x2,x3 {options}", input).stdout.contains(expected)
  })
}

test "within a point of 100%, the default places stay, even if only 100% passes" with scenarios {
  input = "1\n-0.5,1\n-0.5,-0.5,1\n244.36,25.3,-269.66,1\n-247.38,-421.65,669.03,0,1\n"
  expected = """
       1  x3
      -1  x5
    The sum's variance would be exactly -1336.06, which is below zero.

    To pass with 3 of 10 correlations kept, the rest have to shrink toward 0 by 99.87%. 99.86% isn't enough.
    Shrunk by 100.00% and rounded toward 0 at 4 places, this table passes exactly as printed:

    ,x1,x2,x3,x4,x5
    x1,1.0000,-0.5000,-0.5000,0.0000,0.0000
    x2,-0.5000,1.0000,-0.5000,0.0000,0.0000
    x3,-0.5000,-0.5000,1.0000,0.0000,0.0000
    x4,0.0000,0.0000,0.0000,1.0000,0.0000
    x5,0.0000,0.0000,0.0000,0.0000,1.0000

    """

  with_tool(() => {
    expect run_command("--keep x1,x2,x3", input) == rejection(expected)
  })
}

// ## --suspects

test "--suspects lists the variables to doubt, least shrinkage first" with scenarios {
  input = "oil,1\ngas,0.7,1\ncoal,0.3,0.2,1\npower,0.7,-0.2,0.2,1\nsteel,0.3,0.2,0.4,0.2,1\n"
  expected = """
       1  oil
      -1  gas
      -1  power
    The sum's variance would be exactly -0.2, which is below zero.

    Doubting any one of these would do, if its correlations shrink by:
       9.81%  oil
      16.22%  gas
      16.22%  power

    """

  with_tool(() => {
    expect run_command("--suspects", input) == rejection(expected)
  })
}

test "--suspects says when no one variable would do" with scenarios {
  expected = """
       1  d
      -1  e
    The sum's variance would be exactly -0.4, which is below zero.

    Doubting one variable isn't enough, whichever it is.

    """

  with_tool(() => {
    expect run_command("--suspects", input: two_faults) == rejection(expected)
  })
}

test "suspects are aligned on the widest percentage, and --places has no effect" with scenarios {
  with_tool(() => {
    expect run_command(
      each("--suspects", "--suspects --places 0"),
      input: "1\n0,1\n.1,1,1\n",
    ).stdout.ends_with("shrink by:\n    0.50%  x3\n    0.51%  x2\n  100.00%  x1\n")
  })
}

// ## --repair-only

test "--repair-only prints the repair, and the rest of the report on standard error"
    with scenarios {
  (options, rows) = each(
    ("", "stocks,1.0000,0.5615,0.4991\nbonds,0.5615,1.0000,-0.4367\ngold,0.4991,-0.4367,1.0000\n"),
    (
      "--doubt gold",
      "stocks,1.0000,0.9000,0.2384\nbonds,0.9000,1.0000,-0.2086\ngold,0.2384,-0.2086,1.0000\n",
    ),
  )

  with_tool(() => {
    result = run_command("markets.csv --repair-only {options}")
    expect result.exit_code == 1 and result.stdout == ",stocks,bonds,gold\n{rows}"
    expect result.stderr + result.stdout == run_command("markets.csv {options}").stdout
  })
}

test "--repair-only prints nothing where no repair can pass" with scenarios {
  command = "markets.csv --keep stocks,bonds,gold"
  with_tool(() => {
    expect run_command("{command} --repair-only")
      == CommandResult { exit_code: 1, stderr: run_command(command).stdout }
  })
}

test "--repair-only prints a possible table in a repair's form" with scenarios {
  (options, input, expected) = each(
    (
      "",
      "stocks,1\nbonds,.2,1\ngold,1e-1,-0.3,1\n",
      ",stocks,bonds,gold\nstocks,1.0000,0.2000,0.1000\nbonds,0.2000,1.0000,-0.3000\n"
        + "gold,0.1000,-0.3000,1.0000\n",
    ),
    (
      "--places 2",
      "1\n0.456789,1\n-0.004,-0.3199,1\n",
      ",x1,x2,x3\nx1,1.00,0.45,0.00\nx2,0.45,1.00,-0.31\nx3,0.00,-0.31,1.00\n",
    ),
    (
      "",
      "a,1\nb,1,1\nc,0.123456,0.123456,1\n",
      ",a,b,c\na,1.000000,1.000000,0.123456\nb,1.000000,1.000000,0.123456\n"
        + "c,0.123456,0.123456,1.000000\n",
    ),
    (
      "--places 2 --keep US,Europe",
      "US,1\nEurope,0.875,1\n\"Gilts, 10y\",0.216,0.109,1\n",
      ",US,Europe,\"Gilts, 10y\"\nUS,1.00,0.875,0.21\nEurope,0.875,1.00,0.10\n"
        + "\"Gilts, 10y\",0.21,0.10,1.00\n",
    ),
    ("--places 0", "1\n", ",x1\nx1,1\n"),
  )

  with_tool(() => {
    expect run_command("--repair-only {options}", input)
      == CommandResult { stdout: expected, stderr: run_command(options, input).stdout }
  })
}

test "--repair-only shrinks a possible table that rounding would spoil, and says so"
    with scenarios {
  with_tool(() => {
    result = run_command("--repair-only --places 1", input: "1\n.69,1\n.91,.91,1\n")
    expect result == CommandResult {
      stdout: ",x1,x2,x3\nx1,1.0,0.6,0.8\nx2,0.6,1.0,0.8\nx3,0.8,0.8,1.0\n",
      stderr: possible
        + "\nRounding alone would make it impossible.\n"
        + "Shrunk by 1.10% and rounded toward 0 at 1 place, "
        + "this table passes exactly as printed:\n\n",
    }

    expect run_command("", input: result.stdout) == CommandResult { stdout: possible }
  })
}

test "--repair-only with --suspects is refused, even for a possible table" with scenarios {
  input = each(markets, "stocks,1\nbonds,0.2,1\n")
  with_tool(() => {
    result = run_command("--repair-only --suspects {each("", "--doubt bonds")}", input)
    expect result.exit_code == 2 and result.stdout == ""
    expect result.stderr.contains("--repair-only and --suspects can't be used together")
  })
}

test "--repair-only doesn't change a refusal" with scenarios {
  with_tool(() => {
    command = each("missing.csv", "markets.csv --keep stocks,bonds,")
    result = run_command("{command} --repair-only")
    expect result.exit_code == 2 and result.stdout == "" and result == run_command(command)
  })
}

test "--repair-only says if its table was lost" with scenarios {
  with_tool(() => {
    write_file("possible.csv", "1\n.5,1\n")
    process = start_command("--repair-only {each("markets.csv", "possible.csv")}")
    process.close_output()
    expect process.wait_for_exit(1m) == 3
    expect process.stderr().contains("corrcheck: the output is incomplete")
  })
}
