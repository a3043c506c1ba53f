// Keeps land from being taken for holes.
//
// A grid's NODATA_value reserves some heights: its own value, which drainsafe reads as no data, and
// those near it, which a GIS does (near_values.stet). Reading refuses a near value, and rounding
// avoids every reserved height. `decode` checks for them again, whether it writes the file's own
// NODATA_value or another.
import parallel
import ./ascii_grid { Raster }
import ./grid { Height, RowAndColumn, no_data, row_and_column }
import ./grid_text { is_word }
import ./header { Header }
import ./near_values { NearHeights, NearValues }
import ./number { Number, Places }
import ./spelling { means }

// The rule itself: whether a height would be taken for a hole, here or in a GIS.
pub spec fn is_reserved(height: Height, no_data_word: Str, places: Places) -> Bool {
  means(no_data_word, height, places) or near_values.of(no_data_word).has(height, places)
}

// The grid's NODATA_value is one word, and reserves none of its heights.
pub spec fn are_unambiguous(raster: Raster) -> Bool {
  opaque

  claim if result { have_own_word(raster) }

  is_word(raster.header.no_data_word) and every cell in raster.grid.cells {
    cell == no_data or not is_reserved(cell, raster.header.no_data_word, raster.places)
  }
}

// Writing a grid exactly takes less than that: one word for the holes, which isn't any height.
pub spec fn have_own_word(raster: Raster) -> Bool {
  opaque

  is_word(raster.header.no_data_word) and every cell in raster.grid.cells {
    cell == no_data or not means(raster.header.no_data_word, cell, raster.places)
  }
}

// The heights that a NODATA_value reserves, in one grid's units.
pub data Reserved { exact: Height? = none, near: NearHeights = NearHeights {} }

pub fn Reserved.has(self, height: Height) -> Bool { height == @exact or @near.has(height) }

pub fn reserved_in(raster: Raster) -> Reserved {
  claim every height: Height {
    result.has(height) == is_reserved(height, raster.header.no_data_word, raster.places)
  }

  word = raster.header.no_data_word
  reserved_by(word, near_values.of(word), raster.places)
}

// The word's near values are slow to find, so a caller that tries several places only does it once.
pub fn reserved_by(no_data_word: Str, near: NearValues, places: Places) -> Reserved {
  claim result.is_for(no_data_word, near, places)

  Reserved { exact: exact_height(no_data_word, places), near: near.in_places(places) }
}

pub spec fn Reserved.is_for(self, no_data_word: Str, near: NearValues, places: Places) -> Bool {
  every height: Height {
    (@exact == height) == means(no_data_word, height, places)
      and @near.has(height) == near.has(height, places)
  }
}

// Returns the height that would be read as no data if it were written out, if there is one.
fn exact_height(no_data_word: Str, places: Places) -> Height? {
  claim every height: Height { (result == height) == means(no_data_word, height, places) }

  value = number.parse(no_data_word) catch _ { return none }
  prove every height: Height {
    means(no_data_word, height, places)
      == (places >= value.places and height == value.units * pow10(places - value.places))
  } by {
    number.only_finer(no_data_word, value, height, places)
  }

  number.scale(value.units, try Places.of(places - value.places))
}

// The first height that's reserved.
pub data Clash { cell: RowAndColumn, height: Number }

pub Clash is Shown {
  fn text(self) -> Text { "{@cell}, whose height is {@height}" }
}

// Only the NODATA_value differs from `land`'s, and no height would be taken for the new one.
pub spec fn is_marked_with(marked: Raster, land: Raster, word: Str) -> Bool {
  identical(marked, Raster { ..land, header: Header { ..land.header, no_data_word: word } })
    and are_unambiguous(marked)
}

// Gives a grid `word` as its NODATA_value, unless that would turn some of its land into holes.
pub fn mark_with(take raster: Raster, word: Str) -> Raster fails Clash {
  proved require is_word(word)
  claim if succeeds { is_marked_with(result, old raster, word) }

  // A word is only refused if some height is that value, or near it.
  claim if fails {
    any cell in (old raster).grid.cells {
      cell != no_data and is_reserved(cell, word, (old raster).places)
    }
  }

  marked = Raster { ..raster, header: Header { ..raster.header, no_data_word: word } }
  reserved = reserved_in(marked)
  (cells, columns) = (marked.grid.cells, marked.grid.columns)
  if parallel.find_where(cells, cell => cell != no_data and reserved.has(cell)) is some(at) {
    height = Number { units: Height(cells[at]), places: marked.places }
    fail Clash { cell: row_and_column(at, columns), height }
  }

  marked
}
