// Writes Esri ASCII grids, on all cores.
part proofs/grid_writer

import parallel
import ./ascii_grid { PieceSize, Raster }
import ./grid { no_data }
import ./grid_text { spells }
import ./holes
import ./number

// Whether `text` gives the cells in `start..end` exactly, and ends between words.
spec fn is_text_of(text: [u8], raster: Raster, start: Int, end: Int) -> Bool {
  0 <= start <= end <= raster.grid.cells.size
    and (text.size == 0 or text[text.size - 1] <= ' ')
    and spells(text, raster.header.no_data_word, raster.grid.cells[start..end], raster.places)
    and grid_text.spells_holes_as(text, raster.header.no_data_word, raster.grid.cells[start..end])
}

// Passes the file to `add` a piece at a time.
pub fn write<E>(raster: Raster, add: fn([u8]) fails E, piece_cells: PieceSize = 1 << 16) {
  add(raster.header.lines())
  count = raster.grid.cells.size
  batch_cells = 32 * piece_cells
  for start in 0..count by batch_cells {
    for piece in batch_text(raster, start, min(start + batch_cells, count), piece_cells) {
      add(piece)
    }
  }
}

fn batch_text(raster: Raster, start: Size, end: Size, piece_cells: PieceSize) -> List<List<u8>> {
  require start <= end <= raster.grid.cells.size
  claim if holes.have_own_word(raster) {
    is_text_of(result.flat_map(piece => piece), raster, start, end)
  }

  pieces = parallel.filled_by((end - start).ceil_div(piece_cells), k => {
    first = start + k * piece_cells
    cells_text(raster, first, min(first + piece_cells, end))
  })

  proof if holes.have_own_word(raster) { texts_grow(pieces, raster, start, end, piece_cells) }
  pieces
}

fn cells_text(raster: Raster, start: Size, end: Size) -> List<u8> {
  require start <= end <= raster.grid.cells.size
  claim if holes.have_own_word(raster) { is_text_of(result, raster, start, end) }

  var text = List<u8>(), column = start % raster.grid.columns
  for _done, cell in raster.grid.cells[start..end] {
    spec before = text
    if cell == no_data {
      text.extend(raster.header.no_data_word)
    } else {
      number.put(edit text, cell, raster.places)
    }

    column = if column + 1 == raster.grid.columns { 0 } else { column + 1 }
    text.push(if column == 0 { '\n' } else { ' ' })
    proof if holes.have_own_word(raster) {
      (added, at) = (text[before.size..], start + _done)
      grid_text.one_cell(added, raster.header.no_data_word, cell, raster.places)
      text_grows(before, added, raster, start, at, at + 1)
    }
  }

  text
}
