// The text of Esri ASCII grids, for any module's tests.
import ./ascii_grid { PieceSize, Raster }
import ./grid_writer

const origin = "xllcorner 0\nyllcorner 0\ncellsize 1"

// With no `no_data_word`, the header has no line for it.
pub fn header_of(columns: Int, rows: Int, no_data_word: Str?, location: Str = origin) -> Text {
  head = "ncols {columns}\nnrows {rows}\n{location}\n"
  if no_data_word is some(word) { "{head}NODATA_value {word}\n" } else { head }
}

// `rows` has a line for each row of cells.
pub fn grid_of(rows: Str, no_data_word: Str? = "-9999", location: Str = origin) -> Text {
  lines = rows.lines()
  header_of(lines[0].words().count(), lines.size, no_data_word, location) + "{lines.join("\n")}\n"
}

// What the program writes for `raster`.
pub fn text_of(raster: Raster, piece_cells: PieceSize = 1 << 16) -> Text {
  var out = List<u8>()
  grid_writer.write(raster, piece => out.extend(piece), piece_cells)
  out.utf8_lossy()
}
