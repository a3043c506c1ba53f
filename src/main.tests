// These tests run the real main on a simulated machine.
import server/scenarios {
  CommandResult, check_all_or_nothing, read_file, read_file_bytes, run_command, write_file,
}

const placement = "ncols 4\nnrows 3\nxllcorner 100\nyllcorner 200\ncellsize 5\n"

// A dike runs down the second column. East of it, a ditch falls gently to the south.
const land =
  placement + "NODATA_value 0\n" + "1.40 3.07 0.33 0.90\n1.21 3.11 0.31 0.95\n0 3.02 0.30 0.85\n"

const dikes = placement + "0 1 0 0\n0 2.5 0 -9999\n0 -1 0 0\n"

const land_drains = placement + "NODATA_value -9999\n4 1 4 16\n0 1 4 16\n-9999 1 0 16\n"

fn with_tool(scene: fn()) {
  scenarios.run(main, autostart: false, files: [("land.asc", land), ("dikes.asc", dikes)], scene)
}

fn refusal(exit_code: u8, message: Str) -> CommandResult {
  CommandResult { exit_code, stderr: "drainsafe: {message}\n" }
}

test "drains writes each cell's direction" with scenarios {
  with_tool(() => {
    expect run_command("drains land.asc -o drains.asc") == CommandResult {}
    expect read_file("drains.asc") == land_drains
  })
}

const encode_land = "encode land.asc -t 0.25 -d dikes.asc -o land.dsh"

test "the ditch keeps running, and the dike keeps its crest" with scenarios {
  with_tool(() => {
    expect run_command(encode_land) == CommandResult {
      stderr: "12 cells in 106 bytes, 70.67 bits for each\n"
        + "3 crest cells kept exact, and 3 other cells refined\n"
        + "the rest rounded to steps of 0.32, and no height moved by more than 0.11\n",
    }

    expect run_command("decode land.dsh -o back.asc") == CommandResult {}
    expect read_file("back.asc")
      == placement + "NODATA_value 0\n1.44 3.07 0.32 0.96\n1.28 3.11 0.31 0.96\n0 3.02 0.30 0.96\n"
    expect run_command("drains back.asc -o /dev/stdout") == CommandResult { stdout: land_drains }
  })
}

test "the map shows extra bits on the dike and in the ditch" with scenarios {
  with_tool(() => {
    expect run_command(encode_land).exit_code == 0
    expect run_command("map land.dsh -o map.asc") == CommandResult {}
    expect read_file("map.asc") == placement + "NODATA_value -9999\n1 5 0 0\n0 5 5 0\n-9999 4 4 0\n"
  })
}

test "a tolerance of 0 loses nothing" with scenarios {
  with_tool(() => {
    expect run_command("encode land.asc -t 0 -o land.dsh").exit_code == 0
    expect run_command("decode land.dsh -o /dev/stdout") == CommandResult { stdout: land }
  })
}

test "dikes that don't line up with the land are refused" with scenarios {
  with_tool(() => {
    write_file("dikes.asc", dikes.replace("xllcorner 100", "xllcorner 105"))
    expect run_command(encode_land)
      == refusal(1, "dikes.asc: doesn't cover the same cells as land.asc")
  })
}

test "a damaged file isn't decoded" with scenarios {
  with_tool(() => {
    expect run_command(encode_land).exit_code == 0
    file = read_file_bytes("land.dsh") else panic("it wasn't saved")
    write_file("land.dsh", file[..file.size - 1])
    expect run_command("decode land.dsh -o out") == refusal(1, "land.dsh: is damaged or incomplete")
    expect read_file("out") is none
  })
}

test "whatever fails, the output is the old file or the whole new one" with scenarios {
  with_tool(() => {
    write_file("land.dsh", "an earlier file")
    check_all_or_nothing(encode_land)
  })
}

test "whatever fails, a decoded grid isn't left half written" with scenarios {
  with_tool(() => {
    expect run_command(encode_land).exit_code == 0
    check_all_or_nothing("decode land.dsh -o back.asc")
  })
}

test "each kind of trouble has its exit code" with scenarios {
  with_tool(() => {
    write_file("bad.asc", land.replace("3.11", "3,11"))
    expect run_command("drains bad.asc -o out")
      == refusal(1, "bad.asc: row 2, column 2 isn't a number")
    expect run_command("drains x -o out") == refusal(2, "x: no such file or folder")
    expect run_command("drains land.asc").exit_code == 2
    expect run_command("encode land.asc -t -1 -o out").exit_code == 2
    expect run_command("drains land.asc -o x/out") == refusal(3, "x/out: no such file or folder")
    expect read_file("out") is none
  })
}

test "an input is never overwritten" with scenarios {
  with_tool(() => {
    expect run_command("drains land.asc -o ./land.asc")
      == refusal(2, "land.asc: the output would overwrite this input")
    expect run_command("encode land.asc -t 1 -d dikes.asc -o dikes.asc")
      == refusal(2, "dikes.asc: the output would overwrite this input")
    expect read_file("land.asc") == land and read_file("dikes.asc") == dikes
  })
}

test "a compressed file is never overwritten by what's made from it" with scenarios {
  with_tool(() => {
    expect run_command(encode_land).exit_code == 0
    file = read_file_bytes("land.dsh")
    for command in ["decode", "map"] {
      expect run_command("{command} land.dsh -o land.dsh")
        == refusal(2, "land.dsh: the output would overwrite this input")
    }

    expect read_file_bytes("land.dsh") == file
  })
}
