// Generated grids keep every promise. They're written and read without the program's own code.
import decimal
import server/scenarios { CommandResult, read_file, run_command, write_file }
import ../grid { Cell, Grid, no_data }
import ../main { with_tool }
import ../model { Small, Width }
import ../texts { header_of }
import ./spills { spill_columns }

type Style = plain | padded | signed | exponent
type Sample = height(i16, Style) | near_sea_level(Small, Style) | hole(Style)
data Square { sample: Sample, is_crest: Bool }
type Squares = List<Square> where it.size <= 36

fn spelled(centimeters: Int, style: Style) -> Text {
  size = "{centimeters.abs() / 100}.{(centimeters.abs() % 100).zero_pad(2)}"
  minus = if centimeters < 0 { "-" } else { "" }
  match style {
    :plain => "{minus}{size}"
    :padded => "{minus}000{size}000000000000000000"
    :signed => "{if centimeters < 0 { "-" } else { "+" }}{size}"
    :exponent => "{centimeters}E-2"
  }
}

// Returns the cells in hundredths.
fn grid_in(path: Str, columns: Width, no_data_value: Int) -> Grid {
  text = read_file(path) else panic("{path} wasn't saved")
  var cells = List<Cell>()
  for line in text.lines()[6..] {
    expect line.words().count() == columns
    for word in line.words() {
      value = decimal.read(word, 2) else panic("{word} isn't a number")
      cells.push(if value == no_data_value { no_data } else { value })
    }
  }

  Grid { columns, cells }
}

fn spill_list_of(hundredths: Grid) -> Text {
  var text = copy spill_columns
  for found in model.overflows(hundredths) {
    for at in [found.sink, found.at] {
      text.add("{at / hundredths.columns + 1},{at % hundredths.columns + 1},")
    }

    text.add("{[1, 4, 16, 64, 2, 8, 32, 128][found.way]}")
    for level in [found.level, found.fills_to] {
      text.add(",{spelled(level, :plain).trim_end_chars("0").trim_suffix(".")}")
    }

    text.add("\n")
  }

  text
}

test "the text that comes out keeps every promise about the text that went in" (
  columns: Width,
  squares: Squares,
  no_data_value: Small,
  tolerance: u8,
  keep_spills: Bool,
) with scenarios {
  rows = max(squares.size, 1).ceil_div(columns)
  odd_location = "xllcorner 0.10\nyllcenter 2e3\ncellsize 5"
  land_head = header_of(columns, rows, spelled(no_data_value, :plain), odd_location)
  var land_text = copy land_head, dikes_text = header_of(columns, rows, none, odd_location)
  var before = Grid { columns, cells: [] }, crests = List<Bool>()
  for at in 0..rows * columns {
    square = squares.get(at) else Square { sample: :hole(:plain), is_crest: false }
    (value, style) = match square.sample {
      :height(height, how) => (Int(height), how)
      :near_sea_level(height, how) => (height - 3, how)
      :hole(how) => (Int(no_data_value), how)
    }

    land_text.add("{spelled(value, style)} ")
    dikes_text.add(if square.is_crest { "-0.5 " } else { ["0 ", "-9999 "][at % 2] })
    before.cells.push(if value == no_data_value { no_data } else { value })
    crests.push(square.is_crest)
  }

  with_tool(() => {
    write_file("land.asc", land_text)
    write_file("dikes.asc", dikes_text)
    options = "-t {tolerance}e-2 -d dikes.asc{if keep_spills { " --keep-spills" } else { "" }}"
    expect run_command("encode land.asc {options} -o land.dsh").exit_code == 0
    expect run_command("decode land.dsh -o back.asc") == CommandResult {}
    expect read_file("back.asc") is some(text) and text.starts_with(land_head)
    model.expect_faithful(before, crests, tolerance, grid_in("back.asc", columns, no_data_value))

    expect run_command("drains back.asc -o drains.asc") == CommandResult {}
    codes = grid_in("drains.asc", columns, -999_900).cells
    for at, (south, east) in model.ways_down(before) {
      code = [[32, 64, 128], [16, 0, 1], [8, 4, 2]][south + 1][east + 1]
      expect codes[at] == if before.cells[at] == no_data { no_data } else { 100 * code }
    }

    expect run_command("spills {if keep_spills { "back" } else { "land" }}.asc -o /dev/stdout")
      == CommandResult { stdout: spill_list_of(before) }
  })
}
