// `spills` lists where hollows overflow, and `--keep-spills` keeps that list the same.
import server/scenarios { CommandResult, read_file, run_command, write_file }
import ../main { land, with_tool }
import ../texts { grid_of }

pub const spill_columns = "sink_row,sink_col,row,col,direction,level,fills_to\n"

fn expect_spills(rows: Str, lines: Str) {
  with_tool(() => {
    write_file("land.asc", grid_of(rows))
    expect run_command("spills land.asc -o /dev/stdout")
      == CommandResult { stdout: "{spill_columns}{lines}\n" }
  })
}

test "hollows spill into each other, and then off the grid" with scenarios {
  rows = """
    9 9 9 9 9 9 9
    9 1 4.50 2 6.25 3 9
    9 9 9 9 9 5.0 9
    9 9 9 9 9 5.5 9
    """

  expect_spills(rows, """
    2,2,2,3,1,4.5,6.25
    2,4,2,5,1,6.25,6.25
    2,6,4,6,4,5.5,5.5
    4,1,4,1,64,9,9
    4,2,4,2,32,9,9
    4,3,4,3,32,9,9
    4,4,4,4,32,9,9
    """)
}

test "a hollow spills into a hole, and levels are as short as they can be" with scenarios {
  rows = """
    5 5 5 5 5 5
    5 -1.50 -1.50 5 5 5
    5 5 5 5 -0.25 -9999
    5 5 5 5 5 5
    0.00 5 5 5 5 5
    """

  expect_spills(rows, """
    1,5,1,5,16,5,5
    1,6,1,6,16,5,5
    2,2,1,1,16,5,5
    2,3,2,3,16,-1.5,5
    3,5,3,5,1,-0.25,-0.25
    4,3,4,3,32,5,5
    5,1,5,1,4,0,0
    5,3,5,3,32,5,5
    5,4,5,4,32,5,5
    5,5,5,5,32,5,5
    5,6,5,6,32,5,5
    """)
}

test "on a flat, spills go by row, column and direction" with scenarios {
  rows = """
    3 3 3
    3 3 3
    3 3 3
    """

  expect_spills(rows, """
    1,1,1,1,16,3,3
    1,2,1,2,16,3,3
    1,3,1,3,16,3,3
    2,1,2,1,64,3,3
    2,2,2,2,32,3,3
    2,3,2,3,32,3,3
    3,1,3,1,64,3,3
    3,2,3,2,32,3,3
    3,3,3,3,32,3,3
    """)
}

test "a grid with no data has no spills" with scenarios {
  with_tool(() => {
    write_file("land.asc", grid_of("-9999 -9999"))
    expect run_command("spills land.asc -o list") == CommandResult {}
    expect read_file("list") == spill_columns
  })
}

test "spills refuses what drains refuses, in the same way" with scenarios {
  text = each("", land.replace("3.11", "3,11"), land + "1", grid_of("1 -9999.0001\n2 3"))
  with_tool(() => {
    write_file("bad.asc", text)
    outcome = run_command("spills bad.asc -o out")
    expect outcome.exit_code == 1 and outcome == run_command("drains bad.asc -o out")
    expect read_file("out") is none
  })
}

test "with --keep-spills, the decoded land has the same list" with scenarios {
  rows = """
    1.498 0.996 1.549 0.785 0.717 1.306 1.014
    1.133 0.388 0.542 0.366 0.133 0.743 0.896
    0.973 0.455 0.014 0.226 0.635 0.465 0.725
    0.808 0.087 0.727 0.510 0.431 0.020 1.224
    1.342 0.751 0.441 0.367 0.789 0.058 0.910
    -9999 0.736 1.303 1.077 1.373 0.876 1.335
    """

  lines = """
    2,5,1,5,64,0.717,0.717
    3,3,3,4,128,0.226,0.717
    4,6,4,5,32,0.431,0.717
    5,4,5,4,128,0.431,0.717
    """

  options = each("-d dikes.asc -t 0.1", "-t 0.1", "-t 0", "-t 100")
  with_tool(() => {
    write_file("land.asc", grid_of(rows))
    write_file("dikes.asc", grid_of("0 0 0 0 0 0 1\n".repeat(6)))
    outcome = run_command("encode land.asc {options} --keep-spills -o land.dsh")
    expect outcome.exit_code == 0 and outcome.stdout == ""
    expect outcome.stderr.lines()[3..] == ["4 spills kept exact"]
    expect run_command("decode land.dsh -o back.asc") == CommandResult {}
    for name in ["land.asc", "back.asc"] {
      expect run_command("spills {name} -o /dev/stdout")
        == CommandResult { stdout: "{spill_columns}{lines}\n" }
    }
  })
}

test "a spill's precision is on the map, and counts as refined and not as a crest" with scenarios {
  with_tool(() => {
    write_file("land.asc", grid_of("900 900 900\n900 100 501\n900 900 900"))
    outcome = run_command("encode land.asc -t 100 --keep-spills -o land.dsh")
    expect outcome.stderr.lines()[1..] == [
      "0 crest cells kept exact, and 1 other cell refined",
      "the rest rounded to steps of 64, and no height moved by more than 28",
      "1 spill kept exact",
    ]

    expect run_command("map land.dsh -o /dev/stdout")
      == CommandResult { stdout: grid_of("0 0 0\n0 0 6\n0 0 0") }
  })
}

test "the summary counts the spills, even if there are none" with scenarios {
  (rows, line) =
    each(("-9999", "0 spills kept exact"), ("7 ".repeat(1001), "1,001 spills kept exact"))
  with_tool(() => {
    write_file("land.asc", grid_of(rows))
    expect run_command("encode land.asc -t 1 --keep-spills -o out").stderr.lines()[3..] == [line]
  })
}
