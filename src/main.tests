// These tests run the real main on a simulated machine. Those in end_to_end/ do too, with a file
// for each rule, and use the helpers here.
import decimal
import server/scenarios {
  CommandResult, main_host, read_file, read_file_bytes, run_command, write_file,
}
import ./grid { Cell, Grid, no_data }
import ./model { Small, Width }
import ./texts { grid_of, header_of }

pub const location = "xllcorner 100\nyllcorner 200\ncellsize 5"

// A dike runs down the second column. East of it, a ditch falls gently to the south.
pub const land =
  grid_of("1.40 3.07 0.33 0.90\n1.21 3.11 0.31 0.95\n0 3.02 0.30 0.85", "0", location)

pub const dikes = grid_of("0 1 0 0\n0 2.5 0 -9999\n0 -1 0 0", none, location)
pub const land_drains = grid_of("4 1 4 16\n0 1 4 16\n-9999 1 0 16", "-9999", location)

pub fn with_tool(scene: fn()) {
  scenarios.run(main, autostart: false, files: [("land.asc", land), ("dikes.asc", dikes)], scene)
}

pub const encode_land = "encode land.asc -t 0.25 -d dikes.asc -o land.dsh"

// Every way in which a command reads a file: the words that come before the file's name, and a file
// that suits it. `encode_land` makes land.dsh.
pub table Reader | words: Str                   | file: Str {
  encode         | "encode -t 0.25"             | "land.asc"
  dikes          | "encode land.asc -t 0.25 -d" | "dikes.asc"
  decode         | "decode"                     | "land.dsh"
  map            | "map"                        | "land.dsh"
  drains         | "drains"                     | "land.asc"
  spills         | "spills"                     | "land.asc"
}

// The whole command, but for its output.
pub fn Reader.command(self) -> Text { "{@words} {@file}" }

pub fn file_names() -> List<Text> {
  var names = List<Text>()
  main_host().edit_disk(disk => { names = disk.files.keys().sorted() })
  names
}

pub fn refusal(exit_code: u8, message: Str) -> CommandResult {
  CommandResult { exit_code, stderr: "drainsafe: {message}\n" }
}

test "drains writes each cell's direction" with scenarios {
  with_tool(() => {
    expect run_command("drains land.asc -o drains.asc") == CommandResult {}
    expect read_file("drains.asc") == land_drains
  })
}

test "each direction has the code that GIS tools use" with scenarios {
  with_tool(() => {
    write_file("pit.asc", grid_of("9 9 9\n9 0 9\n9 9 9", none))
    expect run_command("drains pit.asc -o /dev/stdout")
      == CommandResult { stdout: grid_of("2 4 8\n1 0 16\n128 64 32") }
  })
}

test "the ditch keeps running, and the dike keeps its crest" with scenarios {
  with_tool(() => {
    expect run_command(encode_land) == CommandResult {
      stderr: "12 cells in 106 bytes, 70.67 bits for each\n"
        + "3 crest cells kept exact, and 3 other cells refined\n"
        + "the rest rounded to steps of 0.32, and no height moved by more than 0.11\n",
    }

    expect run_command("decode land.dsh -o back.asc") == CommandResult {}
    expect read_file("back.asc")
      == grid_of("1.44 3.07 0.32 0.96\n1.28 3.11 0.31 0.96\n0 3.02 0.30 0.96", "0", location)
    expect run_command("drains back.asc -o /dev/stdout") == CommandResult { stdout: land_drains }
  })
}

test "the map shows extra bits on the dike and in the ditch" with scenarios {
  with_tool(() => {
    expect run_command(encode_land).exit_code == 0
    expect run_command("map land.dsh -o map.asc") == CommandResult {}
    expect read_file("map.asc") == grid_of("1 5 0 0\n0 5 5 0\n-9999 4 4 0", "-9999", location)
  })
}

test "a tolerance of 0 loses nothing" with scenarios {
  with_tool(() => {
    expect run_command("encode land.asc -t 0 -o land.dsh").exit_code == 0
    expect run_command("decode land.dsh -o /dev/stdout") == CommandResult { stdout: land }
  })
}

test "a slope to the north comes back whole, around its hole" with scenarios {
  slope = grid_of("0.000 0.000 0.000\n0.137 0.137 0.137\n0.274 -9999 0.274\n0.411 0.411 0.411")
  with_tool(() => {
    write_file("land.asc", slope)
    expect run_command("encode land.asc -t 0 -o land.dsh").exit_code == 0
    expect run_command("decode land.dsh -o /dev/stdout") == CommandResult { stdout: slope }
    outcome = run_command("decode land.dsh --nodata 0 -o /dev/stdout")
    expect outcome.exit_code == 2 and outcome.stdout == "" and outcome.stderr.contains("--nodata")
  })
}

test "dikes that don't line up with the land are refused" with scenarios {
  with_tool(() => {
    write_file("dikes.asc", dikes.replace("xllcorner 100", "xllcorner 105"))
    expect run_command(encode_land)
      == refusal(1, "dikes.asc: doesn't cover the same cells as land.asc")
  })
}

test "dikes may be placed by their centers, so long as they cover the same cells" with scenarios {
  corner = "xllcorner 1000\nyllcorner 2000\ncellsize 2"
  center = "xllcenter 1001\nyllcenter 2001\ncellsize 2"
  shifted = "xllcenter 1000\nyllcenter 2000\ncellsize 2"
  rows = "-9999 4.13 1.27 0.52 2.96\n0.35 4.07 1.24 0.49 3.38\n0.81 4.21 1.90 0.47 5.55"
  rounded = "-9999 4.13 1.28 0.64 2.88\n0.32 4.07 1.28 0.48 3.52\n0.96 4.21 1.92 0.32 5.44"
  marks = "0 1 0 0 0\n0 1 0 0 -9999\n0 1 0 0 0"
  with_tool(() => {
    write_file("land.asc", grid_of(rows, "-9999", corner))
    write_file("dikes.asc", grid_of(marks, none, center))
    outcome = run_command("encode land.asc --dikes dikes.asc --tolerance 0.2 -o land.dsh")
    expect outcome.exit_code == 0 and outcome.stdout == "" and outcome.stderr.contains("3 crest")
    expect run_command("decode land.dsh -o /dev/stdout")
      == CommandResult { stdout: grid_of(rounded, "-9999", corner) }
    expect run_command("map land.dsh -o /dev/stdout")
      == CommandResult { stdout: grid_of("-9999 5 0 0 0\n0 5 0 1 0\n0 5 0 0 0", "-9999", corner) }

    write_file("shifted.asc", grid_of(marks, none, shifted))
    expect run_command("encode land.asc -d shifted.asc -t 0.2 -o /dev/stdout")
      == refusal(1, "shifted.asc: doesn't cover the same cells as land.asc")
  })
}

test "a grid may have a byte-order mark, capitals, CR LF and any spelling of a number"
    with scenarios {
  head = "NCOLS 3\nNROWS 3\nXLLCORNER 0.50\nYLLCORNER 2e3\nCELLSIZE 1\n"
  text = "\u{feff}{head}NODATA_VALUE nan\n5 +1 NaN\n1e0 5.00 10E-1\n5 1.0 -.7"
  with_tool(() => {
    write_file("land.asc", text.replace("\n", "\r\n"))
    expect run_command("drains land.asc -o /dev/stdout")
      == CommandResult { stdout: head + "NODATA_value -9999\n1 0 -9999\n0 2 4\n1 1 0\n" }
  })
}

test "a grid with too many digits is told how many places to export" with scenarios {
  (cells, fault) = each(
    ("12.340000152587890625 1 1", "row 1, column 1 has more than 17 digits"),
    (
      "1234567890 1e-8 1",
      "its values need more than 17 digits, from the highest place to the finest",
    ),
  )

  with_tool(() => {
    write_file("land.asc", grid_of("{cells}\n1 1 1"))
    expect run_command("drains land.asc -o out")
      == refusal(1, "land.asc: {fault}. Export the grid with 9 decimal places, or as many as fit")
  })
}

test "a damaged file isn't decoded" with scenarios {
  with_tool(() => {
    expect run_command(encode_land).exit_code == 0
    file = read_file_bytes("land.dsh") else panic("it wasn't saved")
    write_file("land.dsh", file[..file.size - 1])
    expect run_command("decode land.dsh -o out") == refusal(1, "land.dsh: is damaged or incomplete")
    expect read_file("out") is none
  })
}

test "each kind of trouble has its exit code" with scenarios {
  with_tool(() => {
    write_file("bad.asc", land.replace("3.11", "3,11"))
    expect run_command("drains bad.asc -o out")
      == refusal(1, "bad.asc: row 2, column 2 isn't a number")
    expect run_command("drains x -o out") == refusal(2, "x: no such file or folder")
    expect run_command("drains land.asc").exit_code == 2
    expect run_command("encode land.asc -t -1 -o out").exit_code == 2
    expect run_command("drains land.asc -o x/out") == refusal(3, "x/out: no such file or folder")
    expect read_file("out") is none
  })
}

test "a path that can't be used gives 2 as an input, and 3 as the output" with scenarios {
  path = each("x".repeat(300), "missing/file", "land.asc/file", ".")
  reader = each(Reader.all)
  with_tool(() => {
    expect run_command(encode_land).exit_code == 0
    expect run_command("{reader.words} {path} -o out").exit_code == 2
    expect run_command("{reader.command()} -o {path}").exit_code == 3
  })
}

const spill_columns = "sink_row,sink_col,row,col,direction,level,fills_to\n"

fn expect_spills(rows: Str, lines: Str) {
  with_tool(() => {
    write_file("land.asc", grid_of(rows))
    expect run_command("spills land.asc -o /dev/stdout")
      == CommandResult { stdout: "{spill_columns}{lines}\n" }
  })
}

test "hollows spill into each other, and then off the grid" with scenarios {
  rows = """
    9 9 9 9 9 9 9
    9 1 4.50 2 6.25 3 9
    9 9 9 9 9 5.0 9
    9 9 9 9 9 5.5 9
    """

  expect_spills(rows, """
    2,2,2,3,1,4.5,6.25
    2,4,2,5,1,6.25,6.25
    2,6,4,6,4,5.5,5.5
    4,1,4,1,64,9,9
    4,2,4,2,32,9,9
    4,3,4,3,32,9,9
    4,4,4,4,32,9,9
    """)
}

test "a hollow spills into a hole, and levels are as short as they can be" with scenarios {
  rows = """
    5 5 5 5 5 5
    5 -1.50 -1.50 5 5 5
    5 5 5 5 -0.25 -9999
    5 5 5 5 5 5
    0.00 5 5 5 5 5
    """

  expect_spills(rows, """
    1,5,1,5,16,5,5
    1,6,1,6,16,5,5
    2,2,1,1,16,5,5
    2,3,2,3,16,-1.5,5
    3,5,3,5,1,-0.25,-0.25
    4,3,4,3,32,5,5
    5,1,5,1,4,0,0
    5,3,5,3,32,5,5
    5,4,5,4,32,5,5
    5,5,5,5,32,5,5
    5,6,5,6,32,5,5
    """)
}

test "on a flat, spills go by row, column and direction" with scenarios {
  rows = """
    3 3 3
    3 3 3
    3 3 3
    """

  expect_spills(rows, """
    1,1,1,1,16,3,3
    1,2,1,2,16,3,3
    1,3,1,3,16,3,3
    2,1,2,1,64,3,3
    2,2,2,2,32,3,3
    2,3,2,3,32,3,3
    3,1,3,1,64,3,3
    3,2,3,2,32,3,3
    3,3,3,3,32,3,3
    """)
}

test "a grid with no data has no spills" with scenarios {
  with_tool(() => {
    write_file("land.asc", grid_of("-9999 -9999"))
    expect run_command("spills land.asc -o list") == CommandResult {}
    expect read_file("list") == spill_columns
  })
}

test "spills refuses what drains refuses, in the same way" with scenarios {
  text = each("", land.replace("3.11", "3,11"), land + "1", grid_of("1 -9999.0001\n2 3"))
  with_tool(() => {
    write_file("bad.asc", text)
    outcome = run_command("spills bad.asc -o out")
    expect outcome.exit_code == 1 and outcome == run_command("drains bad.asc -o out")
    expect read_file("out") is none
  })
}

test "with --keep-spills, the decoded land has the same list" with scenarios {
  rows = """
    1.498 0.996 1.549 0.785 0.717 1.306 1.014
    1.133 0.388 0.542 0.366 0.133 0.743 0.896
    0.973 0.455 0.014 0.226 0.635 0.465 0.725
    0.808 0.087 0.727 0.510 0.431 0.020 1.224
    1.342 0.751 0.441 0.367 0.789 0.058 0.910
    -9999 0.736 1.303 1.077 1.373 0.876 1.335
    """

  lines = """
    2,5,1,5,64,0.717,0.717
    3,3,3,4,128,0.226,0.717
    4,6,4,5,32,0.431,0.717
    5,4,5,4,128,0.431,0.717
    """

  options = each("-d dikes.asc -t 0.1", "-t 0.1", "-t 0", "-t 100")
  with_tool(() => {
    write_file("land.asc", grid_of(rows))
    write_file("dikes.asc", grid_of("0 0 0 0 0 0 1\n".repeat(6)))
    outcome = run_command("encode land.asc {options} --keep-spills -o land.dsh")
    expect outcome.exit_code == 0 and outcome.stdout == ""
    expect outcome.stderr.lines()[3..] == ["4 spills kept exact"]
    expect run_command("decode land.dsh -o back.asc") == CommandResult {}
    for name in ["land.asc", "back.asc"] {
      expect run_command("spills {name} -o /dev/stdout")
        == CommandResult { stdout: "{spill_columns}{lines}\n" }
    }
  })
}

test "a spill's precision is on the map, and counts as refined and not as a crest" with scenarios {
  with_tool(() => {
    write_file("land.asc", grid_of("900 900 900\n900 100 501\n900 900 900"))
    outcome = run_command("encode land.asc -t 100 --keep-spills -o land.dsh")
    expect outcome.stderr.lines()[1..] == [
      "0 crest cells kept exact, and 1 other cell refined",
      "the rest rounded to steps of 64, and no height moved by more than 28",
      "1 spill kept exact",
    ]

    expect run_command("map land.dsh -o /dev/stdout")
      == CommandResult { stdout: grid_of("0 0 0\n0 0 6\n0 0 0") }
  })
}

test "the summary counts the spills, even if there are none" with scenarios {
  (rows, line) =
    each(("-9999", "0 spills kept exact"), ("7 ".repeat(1001), "1,001 spills kept exact"))
  with_tool(() => {
    write_file("land.asc", grid_of(rows))
    expect run_command("encode land.asc -t 1 --keep-spills -o out").stderr.lines()[3..] == [line]
  })
}

type Style = plain | padded | signed | exponent
type Sample = height(i16, Style) | near_sea_level(Small, Style) | hole(Style)
data Square { sample: Sample, is_crest: Bool }
type Squares = List<Square> where it.size <= 36

fn spelled(centimeters: Int, style: Style) -> Text {
  size = "{centimeters.abs() / 100}.{(centimeters.abs() % 100).zero_pad(2)}"
  minus = if centimeters < 0 { "-" } else { "" }
  match style {
    :plain => "{minus}{size}"
    :padded => "{minus}000{size}000000000000000000"
    :signed => "{if centimeters < 0 { "-" } else { "+" }}{size}"
    :exponent => "{centimeters}E-2"
  }
}

// Returns the cells in hundredths.
fn grid_in(path: Str, columns: Width, no_data_value: Int) -> Grid {
  text = read_file(path) else panic("{path} wasn't saved")
  var cells = List<Cell>()
  for line in text.lines()[6..] {
    expect line.words().count() == columns
    for word in line.words() {
      value = decimal.read(word, 2) else panic("{word} isn't a number")
      cells.push(if value == no_data_value { no_data } else { value })
    }
  }

  Grid { columns, cells }
}

fn spill_list_of(hundredths: Grid) -> Text {
  var text = copy spill_columns
  for found in model.overflows(hundredths) {
    for at in [found.sink, found.at] {
      text.add("{at / hundredths.columns + 1},{at % hundredths.columns + 1},")
    }

    text.add("{[1, 4, 16, 64, 2, 8, 32, 128][found.way]}")
    for level in [found.level, found.fills_to] {
      text.add(",{spelled(level, :plain).trim_end_chars("0").trim_suffix(".")}")
    }

    text.add("\n")
  }

  text
}

test "the text that comes out keeps every promise about the text that went in" (
  columns: Width,
  squares: Squares,
  no_data_value: Small,
  tolerance: u8,
  keep_spills: Bool,
) with scenarios {
  rows = max(squares.size, 1).ceil_div(columns)
  odd_location = "xllcorner 0.10\nyllcenter 2e3\ncellsize 5"
  land_head = header_of(columns, rows, spelled(no_data_value, :plain), odd_location)
  var land_text = copy land_head, dikes_text = header_of(columns, rows, none, odd_location)
  var before = Grid { columns, cells: [] }, crests = List<Bool>()
  for at in 0..rows * columns {
    square = squares.get(at) else Square { sample: :hole(:plain), is_crest: false }
    (value, style) = match square.sample {
      :height(height, how) => (Int(height), how)
      :near_sea_level(height, how) => (height - 3, how)
      :hole(how) => (Int(no_data_value), how)
    }

    land_text.add("{spelled(value, style)} ")
    dikes_text.add(if square.is_crest { "-0.5 " } else { ["0 ", "-9999 "][at % 2] })
    before.cells.push(if value == no_data_value { no_data } else { value })
    crests.push(square.is_crest)
  }

  with_tool(() => {
    write_file("land.asc", land_text)
    write_file("dikes.asc", dikes_text)
    options = "-t {tolerance}e-2 -d dikes.asc{if keep_spills { " --keep-spills" } else { "" }}"
    expect run_command("encode land.asc {options} -o land.dsh").exit_code == 0
    expect run_command("decode land.dsh -o back.asc") == CommandResult {}
    expect read_file("back.asc") is some(text) and text.starts_with(land_head)
    model.expect_faithful(before, crests, tolerance, grid_in("back.asc", columns, no_data_value))

    expect run_command("drains back.asc -o drains.asc") == CommandResult {}
    codes = grid_in("drains.asc", columns, -999_900).cells
    for at, (south, east) in model.ways_down(before) {
      code = [[32, 64, 128], [16, 0, 1], [8, 4, 2]][south + 1][east + 1]
      expect codes[at] == if before.cells[at] == no_data { no_data } else { 100 * code }
    }

    expect run_command("spills {if keep_spills { "back" } else { "land" }}.asc -o /dev/stdout")
      == CommandResult { stdout: spill_list_of(before) }
  })
}
