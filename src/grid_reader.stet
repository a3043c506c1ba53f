// Reads Esri ASCII grids. This file cuts the text into pieces, so that all cores can read them.
part grid_reader_cells, proofs/grid_reader

import parallel
import ./ascii_grid { PieceSize, Raster }
import ./grid { Cell, Grid, Height, RowAndColumn, max_digits, max_height, no_data, row_and_column }
import ./grid_text { are_finer, marks_no_data, spells, spells_cell, word_size, words }
import ./header { Header, is_gap }
import ./holes { Reserved }
import ./near_values { NearValues, are_clear }
import ./number { Number, Places }
import ./spelling { are_digits, means }

pub type Problem =
  | wrong_count(found: Size, columns: Size, rows: Size)
  | bad_cell(RowAndColumn, number.Problem)
  | too_many_digits
  | nearly_no_data(word: Text, no_data_word: Text)

pub Problem is Shown {
  fn text(self) -> Text {
    match self {
      :wrong_count(found, columns, rows) =>
        "has {found.with_noun("cell", "cells")}, but its header says {columns} by {rows}"
      :bad_cell(cell, problem) => "{cell} {problem.message}"
      :too_many_digits =>
        "its values need more than {max_digits} digits, from the highest place to the finest. "
          + number.export_advice
      :nearly_no_data(word, no_data_word) =>
        "has {word}, which a GIS would take for its NODATA_value. If such cells have no data, "
          + "change them to {no_data_word}. If they're heights, set NODATA_value, and any cells "
          + "that do have no data, to a value far from every height"
    }
  }
}

// `piece_size` is roughly how many bytes a core takes at a time. It doesn't affect the result.
pub fn parse(file: [u8], piece_size: PieceSize = 1 << 20) -> Raster {
  claim if succeeds {
    (head, body) = header.parse(file)
    identical(result.header, head)
      and result.is_whole()
      and spells(body, head.no_data_word, result.grid.cells, result.places)
  }

  claim if succeeds { holes.are_unambiguous(result) and result.header.reads_back() }
  claim terminates

  (head, body) = header.parse(file)
  pieces = split(body, piece_size)

  // Counting first means that a header can't ask for more memory than the file justifies.
  starts = first_cells(pieces)
  count = starts[pieces.size]
  if head.columns.checked_mul(head.rows) != count {
    fail Problem.wrong_count(count, head.columns, head.rows)
  }

  var cells = List.filled(count, Cell(0))
  near = near_values.of(head.no_data_word)
  piece_places = parse_pieces(pieces, head, near, starts, edit cells)
  places = piece_places.max() else panic("a grid has at least one cell")
  spec coarse = cells
  rescale_pieces(piece_places, places, starts, edit cells)
  prove every k in 0..pieces.size {
    spells(pieces[k], head.no_data_word, cells[starts[k]..starts[k + 1]], places)
      and are_clear(near, cells[starts[k]..starts[k + 1]], places)
  } by {
    (was, now) = (coarse[starts[k]..starts[k + 1]], cells[starts[k]..starts[k + 1]])
    grid_text.still_spells(pieces[k], head.no_data_word, was, piece_places[k], now, places)
    near_values.still_clear(near, was, piece_places[k], now, places)
  }

  proof pieces_join(pieces, starts, head.no_data_word, cells, places, pieces.size)
  proof pieces_are_clear(near, starts, cells, places, pieces.size)
  proof grid_text.none_is_reserved(body, head.no_data_word, cells, places)
  Raster { header: head, places, grid: Grid { columns: head.columns, cells } }
}

// Returns the first cell of each piece, and then the number of cells.
fn first_cells(pieces: [[u8]]) -> List<Int> {
  proved require joined(pieces).size <= Size.largest()
  claim result.size == pieces.size + 1 and are_bounds(result, result[pieces.size])
  claim every k in 0..pieces.size { result[k + 1] == result[k] + words(pieces[k]).size }
  claim result[pieces.size] <= joined(pieces).size
  claim never panics

  var starts: List<Int> = [0]
  for done, count in parallel.map(pieces, piece => count_words(piece)) {
    invariant starts.size == done + 1 and are_bounds(starts, starts[done])
    invariant starts[done] <= joined(pieces[..done]).size

    starts.push(starts[done] + count)
  }

  starts
}

// A parallel pass returns its failure, since a proof can't follow one that fails.
type Outcome = parsed(Places) | refused(Problem)

// Returns the places that each piece's cells count in.
fn parse_pieces(
  pieces: [[u8]],
  head: Header,
  near: NearValues,
  starts: [Int],
  edit cells: [Cell],
) -> List<Places> {
  proved require starts.size == pieces.size + 1 and are_bounds(starts, cells.size)
  proved require every k in 0..pieces.size { starts[k + 1] == starts[k] + words(pieces[k]).size }
  claim if succeeds {
    result.size == pieces.size and every k in 0..pieces.size {
      spells(pieces[k], head.no_data_word, cells[starts[k]..starts[k + 1]], result[k])
        and are_clear(near, cells[starts[k]..starts[k + 1]], result[k])
    }
  }

  outcomes = parallel.map_parts(edit cells, starts, (k, edit part) => {
    Outcome.parsed(parse_piece(pieces[k], head, near, starts[k], edit part)) catch e { :refused(e) }
  })

  prove every k in 0..pieces.size {
    if outcomes[k] is :parsed(places) {
      spells(pieces[k], head.no_data_word, cells[starts[k]..starts[k + 1]], places)
        and are_clear(near, cells[starts[k]..starts[k + 1]], places)
    }
  }

  outcomes.map(outcome => match outcome {
    :parsed(places) => places
    :refused(problem) => fail problem
  })
}

fn rescale_pieces(piece_places: [Places], places: Places, starts: [Int], edit cells: [Cell]) {
  proved require starts.size == piece_places.size + 1 and are_bounds(starts, cells.size)
  proved require every fewer in piece_places { fewer <= places }
  claim if succeeds {
    every k in 0..piece_places.size {
      (start, end) = (starts[k], starts[k + 1])
      are_finer((old cells)[start..end], cells[start..end], places - piece_places[k])
    }
  }

  fits = parallel.map_parts(edit cells, starts, (k, edit part) => {
    rescale(edit part, places - piece_places[k]) catch _ { return false }
    true
  })

  if fits.has(false) { fail Problem.too_many_digits }
}

// Cuts only between words.
fn split(body: [u8], piece_size: PieceSize) -> List<[u8]> {
  claim joined(result) == body and are_cut_at_gaps(result)

  var pieces = List<[u8]>(), start = 0
  while start < body.size {
    invariant pieces.size == 0 or start == body.size or body[start] <= ' '

    var end = min(start + piece_size, body.size)
    while end < body.size and not is_gap(body[end]) { end += 1 }
    pieces.push(body[start..end])
    start = end
  }

  pieces
}

simd fn count_words(text: [u8]) -> Size {
  claim result == words(text).size

  var count = Int(text.first() is some(byte) and not is_gap(byte))
  proof if text.size > 0 { grid_text.one_more_byte(text[..1]) }
  for i in 1..text.size {
    invariant count == words(text[..min(i, text.size)]).size

    count += Int(is_gap(text[i - 1]) & (not is_gap(text[i])))
  }

  count
}
