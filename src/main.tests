// These tests run the real main on a simulated machine.
import server/scenarios { CommandResult, read_file, run_command, write_file }

const placement = "ncols 4\nnrows 3\nxllcorner 100\nyllcorner 200\ncellsize 5\n"

// A dike runs down the second column. East of it, a ditch falls gently to the south.
const land =
  placement + "NODATA_value 0\n" + "1.40 3.07 0.33 0.90\n1.21 3.11 0.31 0.95\n0 3.02 0.30 0.85\n"

const land_drains = placement + "NODATA_value -9999\n4 1 4 16\n0 1 4 16\n-9999 1 0 16\n"

fn with_tool(scene: fn()) {
  scenarios.run(main, autostart: false, files: [("land.asc", land)], scene)
}

fn refusal(exit_code: u8, message: Str) -> CommandResult {
  CommandResult { exit_code, stderr: "drainsafe: {message}\n" }
}

test "drains writes each cell's direction" with scenarios {
  with_tool(() => {
    expect run_command("drains land.asc -o drains.asc") == CommandResult {}
    expect read_file("drains.asc") == land_drains
  })
}

test "each kind of trouble has its exit code" with scenarios {
  with_tool(() => {
    write_file("bad.asc", land.replace("3.11", "3,11"))
    expect run_command("drains bad.asc -o out")
      == refusal(1, "bad.asc: row 2, column 2 isn't a number")
    expect run_command("drains x -o out") == refusal(2, "x: no such file or folder")
    expect run_command("drains land.asc").exit_code == 2
    expect run_command("drains land.asc -o x/out") == refusal(3, "x/out: no such file or folder")
    expect read_file("out") is none
  })
}

test "an input is never overwritten" with scenarios {
  with_tool(() => {
    expect run_command("drains land.asc -o ./land.asc")
      == refusal(2, "./land.asc: the output would overwrite an input")
    expect read_file("land.asc") == land
  })
}
