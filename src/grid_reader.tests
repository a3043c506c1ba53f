import ./model { Marker, Offset, Spot, Width }
import ./texts { header_of, text_of }

fn file_of(columns: Int, rows: Int, rest: Str) -> Text { header_of(columns, rows, none) + rest }

test "heights are scaled to the finest place, however the file is cut up" {
  raster = parse(file_of(3, 2, "1 -2.5\r\n-9999.00 1e2\t\t.125 7.0000000"), each(1..40))
  expect raster.places == 3
  expect raster.grid == Grid { columns: 3, cells: [1000, -2500, no_data, 100_000, 125, 7000] }
  expect text_of(raster, 4)
    == file_of(3, 2, "NODATA_value -9999\n1.000 -2.500 -9999\n100.000 0.125 7.000\n")
}

test "no data may be marked by any number, or by nan" {
  (declared, used) = each(
    ("0", "-0.0"),
    ("0.125", "125e-3"),
    ("nan", "NaN"),
    ("nan", "-nan"),
    ("-1.79769313486232e+308", "-1.79769313486232e+308"),
    ("-3.4028234663852886e+38", "-3.4028234663852885981e+38"),
    ("-99999999999999999", "-99999999999999999.0"),
  )

  raster = parse(file_of(4, 1, "NODATA_value {declared}\n{used} 1.5 {used} -9999"))
  expect raster.places == 1 and raster.grid.cells == [no_data, 15, no_data, -99990]
}

test "any number may mark no data, however large or small" (digits: Int, exponent: i16) {
  word = "{digits}.5e{exponent}"
  expect parse(file_of(2, 1, "NODATA_value {word}\n{word} 7e-9")).grid.cells == [no_data, 7]
}

test "nan and infinity mark no data in each of their spellings, and only for their own value" {
  values = [["nan", "-nan", "+NaN"], ["inf", "+Inf", "infinity"], ["-inf", "-INF", "-Infinity"]]
  (declared, used) = (each(0..3), each(0..3))
  file = file_of(1, 1, "NODATA_value {values[declared][each(0..3)]}\n{values[used][each(0..3)]}")
  if declared == used {
    expect parse(file).grid.cells == [no_data]
  } else {
    expect parse(file) fails Problem.bad_cell(RowAndColumn { row: 1, column: 1 }, :not_a_number)
  }
}

test "the same 64-bit float only marks no data if its word can't be a height" {
  expect parse(file_of(1, 1, "-9999.00000000000000000001")).grid.cells == [no_data]
  expect parse(
    file_of(2, 1, "-9999.0000000000001 -9999.00000000000000000001")
  ) fails Problem.nearly_no_data("-9999.0000000000001", "-9999")
}

test "holes aren't taken for pits when the header gives their value to more digits" {
  declared = each("-9999.8999999999996362", "-9999.900390625")
  expect parse(
    file_of(3, 1, "NODATA_value {declared}\n1.5 -9999.9 2.5")
  ) fails Problem.nearly_no_data("-9999.9", _)
}

test "a near value is refused as such, even if it has too many digits to be a height" {
  (declared, cells) = each(
    ("-3.4028234663852886e+38", "-3.4028235e+38 1"),
    ("-9999", "-9999.000100000000000001 1"),
    ("-2147483648", "-2147483647 1.123456789"),
    ("-2147483648", "1.123456789 -2147483647"),
  )

  expect parse(file_of(2, 1, "NODATA_value {declared}\n{cells}")) fails Problem.nearly_no_data(_, _)
}

// How a program might print a float that it holds in 32 or 64 bits.
type Digits = Int where 0 <= it <= 20
data Printing { is_narrow: Bool, places: Digits? }

fn printed(value: F64, how: Printing) -> Text {
  held = if how.is_narrow { F64(F32(value)) } else { value }
  if how.places is some(places) { held.to_fixed(places) } else { "{held}" }
}

test "what a GIS would take for the holes is never read as land" (
  hundredths: i32,
  in_header: Printing,
  in_cells: Printing,
) {
  marker = F64(hundredths) / 100.0
  (declared, used) = (printed(marker, in_header), printed(marker, in_cells))
  raster = parse(file_of(2, 1, "NODATA_value {declared}\n{used} {used}")) catch _ {
    expect used != declared
    return
  }

  expect (raster.grid.cells[0] == no_data) == (used.to_f32() == declared.to_f32())
}

type Entry = hole | close(Offset) | close_with_exponent(Offset) | elsewhere(i16)

test "a grid is refused if it has a near value, and otherwise has the holes that a GIS shows" (
  marker: Marker,
  first: Entry,
  others: List<Entry>,
  piece_size: Width,
) {
  (declared, places) = (marker.word(), marker.center.places)
  var cells = List<Text>(), near_words = List<Text>()
  for entry in [first] + others {
    units = match entry {
      :hole => {
        cells.push(declared)
        continue
      }
      :close(offset) | :close_with_exponent(offset) => marker.units_at(offset)
      :elsewhere(height) => Int(height)
    }

    word = if entry is :close_with_exponent(_) {
      "{units}e-{places}"
    } else {
      "{Number { units, places }}"
    }

    is_exact = units == marker.center.units and not marker.has_extra_digit
    if model.looks_like_hole(word, declared) and not is_exact { near_words.push(word) }
    cells.push(word)
  }

  file = file_of(cells.size, 1, "NODATA_value {declared}\n{cells.join(" ")}")
  raster = parse(file, 9 * piece_size) catch problem {
    expect near_words.first() is some(word) and "{problem}".starts_with("has {word},")
    return
  }

  expect raster.grid.cells.map(cell => cell == no_data)
    == cells.map(word => model.looks_like_hole(word, declared))
}

test "a mistake in the cells is refused, with its place" {
  size = each(1, 100)
  expect parse(file_of(2, 2, "1 2 3"), size) fails Problem.wrong_count(3, 2, 2)
  expect parse(file_of(2, 2, "1 2 3 4 5"), size) fails Problem.wrong_count(5, 2, 2)
  expect parse(file_of(1 << 50, 1 << 50, "1"), size) fails Problem.wrong_count(1, _, _)
  expect parse(file_of(2, 2, "1 2 3,5 4"), size) fails Problem.bad_cell(
    RowAndColumn { row: 2, column: 1 },
    :not_a_number,
  )
  expect parse(file_of(2, 1, "1 nan"), size) fails Problem.bad_cell(
    RowAndColumn { row: 1, column: 2 },
    :not_a_number,
  )
  expect parse(file_of(1, 1, "12.340000152587890625"), size) fails Problem.bad_cell(
    RowAndColumn { row: 1, column: 1 },
    :too_many_digits,
  )
  expect parse(file_of(2, 1, "1234567890 1e-8"), size) fails Problem.too_many_digits
  expect parse(file_of(2, 1, "1e-8 1234567890"), size) fails Problem.too_many_digits
}

test "of several mistakes, the first is reported, however the file is cut up" {
  expect parse(file_of(3, 2, "1 x 3 4 y z"), each(1..12)) fails Problem.bad_cell(
    RowAndColumn { row: 1, column: 2 },
    _,
  )
}

table Piece | text: Str {
  zero      | "0"
  zeros     | "00000"
  seven     | "7"
  nines     | "99999999"
  point     | "."
  minus     | "-"
  e         | "e"
}

test "the fast path agrees with the general one" (pieces: List<Piece>, places: Places) {
  word = pieces.map(piece => piece.text).join("")
  if plain_height("{word} 1", 0, places) is some((height, end)) {
    value = number.parse(word)
    expect end == word.size and number.scale(value.units, places - value.places) == height
  }
}

test "what's written reads back the same" (columns: Width, spots: List<Spot>, places: Places) {
  land = model.land_of(columns, spots)
  (head, _) = header.parse(file_of(columns, land.rows(), "NODATA_value nan"))
  var back = parse(text_of(Raster { header: head, places, grid: land }, 1), 20)
  rescale(edit back.grid.cells, places - back.places)
  expect back.header == head and back.grid == land
}
