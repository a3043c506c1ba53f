// Gives a grid another NODATA_value, unless that would turn some of its land into holes.
import parallel
import ./ascii_grid { Raster, has_no_near_value, is_writable }
import ./grid { Height, RowAndColumn, no_data, row_and_column }
import ./grid_text { is_word }
import ./header { Header }
import ./near_values
import ./number { Number }
import ./spelling { means }

// The first height that would be taken for no data.
pub data Clash { cell: RowAndColumn, height: Number }

// Only the NODATA_value differs from `land`'s, and no height would be taken for the new one.
pub spec fn is_marked_with(marked: Raster, land: Raster, word: Str) -> Bool {
  identical(marked, Raster { ..land, header: Header { ..land.header, no_data_word: word } })
    and is_writable(marked)
    and has_no_near_value(marked)
}

pub fn mark_with(take raster: Raster, word: Str) -> Raster fails Clash {
  proved require is_word(word)
  claim if succeeds { is_marked_with(result, old raster, word) }

  // A word is only refused if some height is that value, or near it.
  claim if fails {
    places = (old raster).places
    any cell in (old raster).grid.cells {
      cell != no_data and (means(word, cell, places) or near_values.of(word).has(cell, places))
    }
  }

  marked = Raster { ..raster, header: Header { ..raster.header, no_data_word: word } }
  reserved = ascii_grid.reserved_in(marked)
  (cells, columns) = (marked.grid.cells, marked.grid.columns)
  if parallel.find_where(cells, cell => cell != no_data and reserved.has(cell)) is some(at) {
    height = Number { units: Height(cells[at]), places: marked.places }
    fail Clash { cell: row_and_column(at, columns), height }
  }

  marked
}
