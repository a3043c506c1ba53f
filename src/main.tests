// These tests run the real main on a simulated machine. Those in end_to_end/ do too, with a file
// for each rule, and use the helpers here.
import server/scenarios {
  CommandResult, main_host, read_file, read_file_bytes, run_command, write_file,
}
import ./texts { grid_of }

pub const location = "xllcorner 100\nyllcorner 200\ncellsize 5"

// A dike runs down the second column. East of it, a ditch falls gently to the south.
pub const land =
  grid_of("1.40 3.07 0.33 0.90\n1.21 3.11 0.31 0.95\n0 3.02 0.30 0.85", "0", location)

pub const dikes = grid_of("0 1 0 0\n0 2.5 0 -9999\n0 -1 0 0", none, location)
pub const land_drains = grid_of("4 1 4 16\n0 1 4 16\n-9999 1 0 16", "-9999", location)

pub fn with_tool(scene: fn()) {
  scenarios.run(main, autostart: false, files: [("land.asc", land), ("dikes.asc", dikes)], scene)
}

pub const encode_land = "encode land.asc -t 0.25 -d dikes.asc -o land.dsh"

// Every way in which a command reads a file: the words that come before the file's name, and a file
// that suits it. `encode_land` makes land.dsh.
pub table Reader | words: Str                   | file: Str {
  encode         | "encode -t 0.25"             | "land.asc"
  dikes          | "encode land.asc -t 0.25 -d" | "dikes.asc"
  decode         | "decode"                     | "land.dsh"
  map            | "map"                        | "land.dsh"
  drains         | "drains"                     | "land.asc"
  spills         | "spills"                     | "land.asc"
}

// The whole command, but for its output.
pub fn Reader.command(self) -> Text { "{@words} {@file}" }

pub fn file_names() -> List<Text> {
  var names = List<Text>()
  main_host().edit_disk(disk => { names = disk.files.keys().sorted() })
  names
}

pub fn refusal(exit_code: u8, message: Str) -> CommandResult {
  CommandResult { exit_code, stderr: "drainsafe: {message}\n" }
}

// ## The main jobs

test "drains writes each cell's direction" with scenarios {
  with_tool(() => {
    expect run_command("drains land.asc -o drains.asc") == CommandResult {}
    expect read_file("drains.asc") == land_drains
  })
}

test "each direction has the code that GIS tools use" with scenarios {
  with_tool(() => {
    write_file("pit.asc", grid_of("9 9 9\n9 0 9\n9 9 9", none))
    expect run_command("drains pit.asc -o /dev/stdout")
      == CommandResult { stdout: grid_of("2 4 8\n1 0 16\n128 64 32") }
  })
}

test "the ditch keeps running, and the dike keeps its crest" with scenarios {
  with_tool(() => {
    expect run_command(encode_land) == CommandResult {
      stderr: "12 cells in 106 bytes, 70.67 bits for each\n"
        + "3 crest cells kept exact, and 3 other cells refined\n"
        + "the rest rounded to steps of 0.32, and no height moved by more than 0.11\n",
    }

    expect run_command("decode land.dsh -o back.asc") == CommandResult {}
    expect read_file("back.asc")
      == grid_of("1.44 3.07 0.32 0.96\n1.28 3.11 0.31 0.96\n0 3.02 0.30 0.96", "0", location)
    expect run_command("drains back.asc -o /dev/stdout") == CommandResult { stdout: land_drains }
  })
}

test "the map shows extra bits on the dike and in the ditch" with scenarios {
  with_tool(() => {
    expect run_command(encode_land).exit_code == 0
    expect run_command("map land.dsh -o map.asc") == CommandResult {}
    expect read_file("map.asc") == grid_of("1 5 0 0\n0 5 5 0\n-9999 4 4 0", "-9999", location)
  })
}

test "a tolerance of 0 loses nothing" with scenarios {
  with_tool(() => {
    expect run_command("encode land.asc -t 0 -o land.dsh").exit_code == 0
    expect run_command("decode land.dsh -o /dev/stdout") == CommandResult { stdout: land }
  })
}

test "a slope to the north comes back whole, around its hole" with scenarios {
  slope = grid_of("0.000 0.000 0.000\n0.137 0.137 0.137\n0.274 -9999 0.274\n0.411 0.411 0.411")
  with_tool(() => {
    write_file("land.asc", slope)
    expect run_command("encode land.asc -t 0 -o land.dsh").exit_code == 0
    expect run_command("decode land.dsh -o /dev/stdout") == CommandResult { stdout: slope }
    outcome = run_command("decode land.dsh --nodata 0 -o /dev/stdout")
    expect outcome.exit_code == 2 and outcome.stdout == "" and outcome.stderr.contains("--nodata")
  })
}

test "dikes may be placed by their centers, so long as they cover the same cells" with scenarios {
  corner = "xllcorner 1000\nyllcorner 2000\ncellsize 2"
  center = "xllcenter 1001\nyllcenter 2001\ncellsize 2"
  shifted = "xllcenter 1000\nyllcenter 2000\ncellsize 2"
  rows = "-9999 4.13 1.27 0.52 2.96\n0.35 4.07 1.24 0.49 3.38\n0.81 4.21 1.90 0.47 5.55"
  rounded = "-9999 4.13 1.28 0.64 2.88\n0.32 4.07 1.28 0.48 3.52\n0.96 4.21 1.92 0.32 5.44"
  marks = "0 1 0 0 0\n0 1 0 0 -9999\n0 1 0 0 0"
  with_tool(() => {
    write_file("land.asc", grid_of(rows, "-9999", corner))
    write_file("dikes.asc", grid_of(marks, none, center))
    outcome = run_command("encode land.asc --dikes dikes.asc --tolerance 0.2 -o land.dsh")
    expect outcome.exit_code == 0 and outcome.stdout == "" and outcome.stderr.contains("3 crest")
    expect run_command("decode land.dsh -o /dev/stdout")
      == CommandResult { stdout: grid_of(rounded, "-9999", corner) }
    expect run_command("map land.dsh -o /dev/stdout")
      == CommandResult { stdout: grid_of("-9999 5 0 0 0\n0 5 0 1 0\n0 5 0 0 0", "-9999", corner) }

    write_file("shifted.asc", grid_of(marks, none, shifted))
    expect run_command("encode land.asc -d shifted.asc -t 0.2 -o /dev/stdout")
      == refusal(1, "shifted.asc: doesn't cover the same cells as land.asc")
  })
}

test "a grid may have a byte-order mark, capitals, CR LF and any spelling of a number"
    with scenarios {
  head = "NCOLS 3\nNROWS 3\nXLLCORNER 0.50\nYLLCORNER 2e3\nCELLSIZE 1\n"
  text = "\u{feff}{head}NODATA_VALUE nan\n5 +1 NaN\n1e0 5.00 10E-1\n5 1.0 -.7"
  with_tool(() => {
    write_file("land.asc", text.replace("\n", "\r\n"))
    expect run_command("drains land.asc -o /dev/stdout")
      == CommandResult { stdout: head + "NODATA_value -9999\n1 0 -9999\n0 2 4\n1 1 0\n" }
  })
}

// ## Files that are refused

test "dikes that don't line up with the land are refused" with scenarios {
  with_tool(() => {
    write_file("dikes.asc", dikes.replace("xllcorner 100", "xllcorner 105"))
    expect run_command(encode_land)
      == refusal(1, "dikes.asc: doesn't cover the same cells as land.asc")
  })
}

test "a grid with too many digits is told how many places to export" with scenarios {
  (cells, fault) = each(
    ("12.340000152587890625 1 1", "row 1, column 1 has more than 17 digits"),
    (
      "1234567890 1e-8 1",
      "its values need more than 17 digits, from the highest place to the finest",
    ),
  )

  with_tool(() => {
    write_file("land.asc", grid_of("{cells}\n1 1 1"))
    expect run_command("drains land.asc -o out")
      == refusal(1, "land.asc: {fault}. Export the grid with 9 decimal places, or as many as fit")
  })
}

test "a damaged file isn't decoded" with scenarios {
  with_tool(() => {
    expect run_command(encode_land).exit_code == 0
    file = read_file_bytes("land.dsh") else panic("it wasn't saved")
    write_file("land.dsh", file[..file.size - 1])
    expect run_command("decode land.dsh -o out") == refusal(1, "land.dsh: is damaged or incomplete")
    expect read_file("out") is none
  })
}

test "each kind of trouble has its exit code" with scenarios {
  with_tool(() => {
    write_file("bad.asc", land.replace("3.11", "3,11"))
    expect run_command("drains bad.asc -o out")
      == refusal(1, "bad.asc: row 2, column 2 isn't a number")
    expect run_command("drains x -o out") == refusal(2, "x: no such file or folder")
    expect run_command("drains land.asc").exit_code == 2
    expect run_command("encode land.asc -t -1 -o out").exit_code == 2
    expect run_command("drains land.asc -o x/out") == refusal(3, "x/out: no such file or folder")
    expect read_file("out") is none
  })
}

test "a path that can't be used gives 2 as an input, and 3 as the output" with scenarios {
  path = each("x".repeat(300), "missing/file", "land.asc/file", ".")
  reader = each(Reader.all)
  with_tool(() => {
    expect run_command(encode_land).exit_code == 0
    expect run_command("{reader.words} {path} -o out").exit_code == 2
    expect run_command("{reader.command()} -o {path}").exit_code == 3
  })
}
