// These tests run the real main on a simulated machine.
import server/scenarios { CommandResult, run_command, start_command, write_file }

const markets = ",stocks,bonds,gold\nstocks,1\nbonds,0.9,1\ngold,0.8,-0.7,1\n"
const possible = "Possible: real data can have these correlations.\n"

fn with_tool(scene: fn()) {
  scenarios.run(main, autostart: false, files: [("markets.csv", markets)], scene)
}

test "accepts a possible table, and says if it's singular" with scenarios {
  with_tool(() => {
    expect run_command(each("", "-"), input: "1 .5\n.5 1\n") == CommandResult { stdout: possible }
    expect run_command("", input: "1\n.3,1\n-.3,-1,1\n") == CommandResult {
      stdout: possible
        + "The table is singular, with rank 2 of 3, "
        + "so some variables are exact combinations of others.\n",
    }
  })
}

test "rejects an impossible table, with evidence and a repair" with scenarios {
  expected = """
    Impossible: no real data has these correlations.

    Standardize these variables, multiply each by its weight, and add them up:
       1  stocks
      -1  bonds
      -1  gold
    The sum's variance would be exactly -1.8, which is below zero.

    To pass, every correlation has to shrink toward 0 by 37.61%. 37.60% isn't enough.
    Shrunk by 37.61% and rounded toward 0 at 4 places, this table passes exactly as printed:

    ,stocks,bonds,gold
    stocks,1.0000,0.5615,0.4991
    bonds,0.5615,1.0000,-0.4367
    gold,0.4991,-0.4367,1.0000

    """

  with_tool(() => {
    expect run_command("markets.csv") == CommandResult { exit_code: 1, stdout: expected }
  })
}

test "a correlation beyond 1 is impossible, and other variables are left out" with scenarios {
  with_tool(() => {
    result = run_command("", input: "1\n0,1\n1.01,0,1\n")
    expect result.exit_code == 1
    expect result.stdout.contains(
      "up:\n   1  x1\n  -1  x3\nThe sum's variance would be exactly -0.02,"
    )
  })
}

test "a repair is accepted when it's fed back" with scenarios {
  with_tool(() => {
    places = each(0, 1, 2, 30)
    output = run_command("markets.csv --places {places}").stdout
    (_, some(repair)) = output.cut_text("as printed:\n\n") else panic("there's no repair")
    expect repair.contains(if places == 0 { "stocks,1," } else { "stocks,1.{"0".repeat(places)}," })
    expect run_command("", input: repair) == CommandResult { stdout: possible }
  })
}

fn refusal(message: Str) -> CommandResult {
  CommandResult { exit_code: 2, stderr: "corrcheck: {message}\n" }
}

test "input that can't be read gets no verdict" with scenarios {
  with_tool(() => {
    write_file("latin1.csv", [u8(0xe9), ',', '1'])
    expect run_command("latin1.csv") == refusal("the text isn't UTF-8")
    expect run_command("x") == refusal("\"x\": no such file or folder")
    expect run_command("", input: "1\nNA,1") == refusal("line 2: \"NA\" can't be read as a number")
    expect run_command(each("--unknown", "markets.csv --places -1")).exit_code == 2
    expect run_command("--help").stdout.contains("usage")
  })
}

test "numpy's table for a constant and one other variable gets no verdict" with scenarios {
  with_tool(() => {
    expect run_command("", input: "nan nan\nnan 1.000000000000000000e+00\n")
      == refusal("line 2: \"nan\" could be a missing correlation, or a lone variable's name")
  })
}

test "lost output isn't taken for a verdict" with scenarios {
  with_tool(() => {
    process = start_command("markets.csv")
    process.close_output()
    expect process.wait_for_exit(1m) == 3
  })
}
