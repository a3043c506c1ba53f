// An Esri ASCII grid, as grid_reader.stet reads it and grid_writer.stet writes it.
import ./grid { Grid, Height, no_data }
import ./grid_text
import ./header { Header }
import ./near_values { are_clear }
import ./number { Places }
import ./rounding { Reserved }
import ./spelling { means }

// The grid's cells count in units of 10^-`places`.
pub data Raster { header: Header, places: Places, grid: Grid }

// The grid has the shape that its header gives.
pub spec fn Raster.is_whole(self) -> Bool {
  @grid.columns == @header.columns and @grid.cells.size == @header.columns * @header.rows
}

// How much a core reads or writes at a time.
pub type PieceSize = Size where it > 0

pub fn reserved_in(raster: Raster) -> Reserved {
  claim every height: Height {
    (word, places) = (raster.header.no_data_word, raster.places)
    result.has(height) == (means(word, height, places) or near_values.of(word).has(height, places))
  }

  Reserved {
    exact: reserved_height(raster.header, raster.places),
    near: near_values.of(raster.header.no_data_word).in_places(raster.places),
  }
}

// Returns the height that would be read as no data if it were written out, if there is one.
pub fn reserved_height(head: Header, places: Places) -> Height? {
  claim every height: Height {
    (result == height) == means(head.no_data_word, height, places)
  }

  reserved = number.parse(head.no_data_word) catch _ { return none }
  prove every height: Height {
    means(head.no_data_word, height, places)
      == (places >= reserved.places and height == reserved.units * pow10(places - reserved.places))
  } by {
    number.only_finer(head.no_data_word, reserved, height, places)
  }

  number.scale(reserved.units, try Places.of(places - reserved.places))
}

// The grid's NODATA_value is one word, and no height would be taken for it.
pub spec fn is_writable(raster: Raster) -> Bool {
  opaque

  grid_text.is_word(raster.header.no_data_word) and every cell in raster.grid.cells {
    cell == no_data or not means(raster.header.no_data_word, cell, raster.places)
  }
}

// No height is among those that a GIS would take for the grid's NODATA_value.
pub spec fn has_no_near_value(raster: Raster) -> Bool {
  are_clear(near_values.of(raster.header.no_data_word), raster.grid.cells, raster.places)
}
