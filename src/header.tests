const plain = "ncols 4\nnrows 2\nxllcorner 100\nyllcorner 200\ncellsize 5\n"

fn header_of(text: Str) -> Header { parse(text).0 }

test "the words are kept, whatever their case and spacing" {
  (header, rest) = parse(
    "\u{feff}NCOLS   4\r\nNROWS\t2\r\nnodata_value nan\r\nxllcenter 0.10\r\nyllcenter 2e3\r\n"
      + "CellSize 5\r\n1 2"
  )

  expect header.lines()
    == "NCOLS 4\nNROWS 2\nxllcenter 0.10\nyllcenter 2e3\nCellSize 5\nNODATA_value nan\n"
  expect (header.columns, header.rows) == (4, 2) and rest == "\r\n1 2".bytes
  expect header_of(header.lines()) == header
}

test "NODATA_value is -9999 unless it's given" { expect header_of(plain).no_data_word == "-9999" }

test "a NODATA_value by itself is accepted just when a header reads it whole" {
  parts = ["", "-", "7", ".", "e999", "Inf", "nan", " ", "\n", "x"]
  text = parts[each(0..10)] + parts[each(0..10)] + parts[each(0..10)]
  found = header_of("{plain}NODATA_value {text}") catch _ {
    expect not is_no_data_word(text)
    return
  }

  expect is_no_data_word(text) == (found.no_data_word == text)
}

test "each mistake is named" {
  expect header_of("1 2 3") fails :missing("ncols")
  expect header_of(plain.replace("cellsize 5", "")) fails :missing("cellsize")
  expect header_of(plain + "nrows 2") fails :repeated("nrows")
  expect header_of(plain + "xllcenter 2") fails :repeated("xllcorner")
  expect header_of(plain.replace("ncols 4", "ncols 0")) fails :invalid("ncols")
  expect header_of(plain.replace("cellsize 5", "cellsize -5")) fails :invalid("cellsize")
  expect header_of(plain.replace("100", "1e999")) fails :invalid("xllcorner")
  expect header_of(plain + "NODATA_value") fails :invalid("nodata_value")
  expect parse(concat([plain, "NODATA_value ", [0xff]])) fails :invalid("nodata_value")
  expect header_of(plain.replace("cellsize 5", "dx 5\ndy 6")) fails :not_square
}

test "a grid whose edges overflow a float is refused" {
  text = "ncols 2 nrows 1 xllcenter -1.7e308 yllcorner 0 cellsize 1.7e308"
  expect header_of(text) fails :invalid("cellsize")
}

test "two grids have the same cells only if they line up" {
  header = header_of(plain)
  expect header.has_same_cells(header_of(plain.replace("xllcorner 100", "xllcenter 102.5")))
  expect header.has_same_cells(header_of(plain.replace("200", "200.001")))
  expect not header.has_same_cells(header_of(plain.replace("xllcorner", "xllcenter")))
  expect not header.has_same_cells(header_of(plain.replace("200", "205")))
  expect not header.has_same_cells(header_of(plain.replace("cellsize 5", "cellsize 5.1")))
  finer = "ncols 8\nnrows 4\nxllcorner 100\nyllcorner 200\ncellsize 2.5\n"
  expect not header.has_same_cells(header_of(finer))
}
