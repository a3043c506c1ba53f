import ./grid { Cell, Grid }
import ./grid_reader
import ./model { Marker, Offset }
import ./texts { text_of }

fn row_of(take cells: List<Cell>, places: number.Places) -> Raster {
  model.raster_of(Grid { columns: cells.size, cells }, places)
}

test "a height clashes with its own value, however that's spelled" {
  (word, height) =
    each(("0", Cell(0)), ("-0.0", 0), ("1.5", 150), ("+15e-1", 150), ("-9999", -999_900))
  land = model.raster_of(Grid { columns: 3, cells: [7, no_data, 7, 7, 7, height] }, 2)
  expect mark_with(land, word) fails Clash { cell: RowAndColumn { row: 2, column: 3 }, .. }
}

test "a height clashes with a value that's the same 32-bit float" {
  expect mark_with(row_of([-99_990_001], 4), "-9999") fails Clash { .. }
  expect mark_with(row_of([0], 0), each("1e-50", "0e99999999999999999999")) fails Clash { .. }
  expect mark_with(row_of([-99_990_005], 4), "-9999").grid.cells == [-99_990_005]
}

test "a hole never clashes, though it's held as the number just above every height" {
  expect mark_with(row_of([no_data], 0), each("1e17", "99999999999999999")).grid.cells == [no_data]
}

test "the first clash is the one that's named, however large the grid is" {
  cells: List<Cell> = List.filled_by(300_000, at => if at % 70_000 == 69_999 { 0 } else { 1 })
  land = model.raster_of(Grid { columns: 1000, cells })
  expect mark_with(land, "0") fails Clash { cell: RowAndColumn { row: 70, column: 1000 }, .. }
}

test "a value is refused just if a GIS would see new holes, and otherwise the grid reads back" (
  marker: Marker,
  offsets: List<Offset?>,
) {
  (word, places) = (marker.word(), marker.center.places)
  var cells: List<Cell> = [no_data]
  for offset in offsets {
    cells.push(offset.map(found => Cell(marker.units_at(found))) else no_data)
  }

  land = row_of(cells, places)
  words = text_of(land).lines()[6].words().list()
  first_lost = words.find_where(written => model.looks_like_hole(written, word))
  marked = mark_with(land, word) catch clash {
    expect first_lost is some(at) and clash.cell.column == at + 1 and "{clash.height}" == words[at]
    return
  }

  expect first_lost is none
  text = text_of(marked)
  expect text == text_of(land).replace("nan", word)
  back = grid_reader.parse(text)
  scale = 10.pow(places - back.places)
  expect back.grid.cells.map(cell => if cell == no_data { cell } else { cell * scale }) == cells
}
