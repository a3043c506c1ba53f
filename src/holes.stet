// Gives a grid another NODATA_value, unless that would turn some of its land into holes.
import parallel
import ./ascii_grid { Raster }
import ./grid { Height, no_data }
import ./header { Header }
import ./number { Number }

// The first height that would be taken for no data. Rows and columns count from 1.
pub data Clash { row: Size, column: Size, height: Number }

pub fn mark_with(take raster: Raster, word: Str) -> Raster fails Clash {
  marked = Raster { ..raster, header: Header { ..raster.header, no_data_word: word } }
  reserved = ascii_grid.reserved_in(marked)
  (cells, columns) = (marked.grid.cells, marked.grid.columns)
  if parallel.find_where(cells, cell => cell != no_data and reserved.has(cell)) is some(at) {
    height = Number { units: Height(cells[at]), places: marked.places }
    fail Clash { row: at / columns + 1, column: at % columns + 1, height }
  }

  marked
}
