// Reads Esri ASCII grids, on all cores.
part proofs/grid_reader

import parallel
import ./ascii_grid { PieceSize, Raster }
import ./grid { Cell, Grid, Height, RowAndColumn, max_digits, max_height, no_data, row_and_column }
import ./grid_text { are_finer, marks_no_data, spells, spells_cell, word_size, words }
import ./header { Header, is_gap }
import ./holes
import ./near_values { NearValues, are_clear }
import ./number { Number, Places }
import ./spelling { are_digits, means }

pub type Problem =
  | wrong_count(found: Size, columns: Size, rows: Size)
  | bad_cell(RowAndColumn, number.Problem)
  | too_many_digits
  | nearly_no_data(word: Text, no_data_word: Text)

pub Problem is Shown {
  fn text(self) -> Text {
    match self {
      :wrong_count(found, columns, rows) =>
        "has {found.with_noun("cell", "cells")}, but its header says {columns} by {rows}"
      :bad_cell(cell, problem) => "{cell} {problem.message}"
      :too_many_digits =>
        "its values need more than {max_digits} digits, from the highest place to the finest. "
          + number.export_advice
      :nearly_no_data(word, no_data_word) =>
        "has {word}, which a GIS would take for its NODATA_value. If such cells have no data, "
          + "change them to {no_data_word}. If they're heights, set NODATA_value, and any cells "
          + "that do have no data, to a value far from every height"
    }
  }
}

// `piece_size` is roughly how many bytes a core takes at a time. It doesn't affect the result.
pub fn parse(file: [u8], piece_size: PieceSize = 1 << 20) -> Raster {
  claim if succeeds {
    (head, body) = header.parse(file)
    identical(result.header, head)
      and result.is_whole()
      and spells(body, head.no_data_word, result.grid.cells, result.places)
  }

  claim if succeeds { holes.are_unambiguous(result) and result.header.reads_back() }
  claim terminates

  (head, body) = header.parse(file)
  pieces = split(body, piece_size)

  // Counting first means that a header can't ask for more memory than the file justifies.
  starts = first_cells(pieces)
  count = starts[pieces.size]
  if head.columns.checked_mul(head.rows) != count {
    fail Problem.wrong_count(count, head.columns, head.rows)
  }

  var cells = List.filled(count, Cell(0))
  near = near_values.of(head.no_data_word)
  piece_places = parse_pieces(pieces, head, near, starts, edit cells)
  places = piece_places.max() else panic("a grid has at least one cell")
  spec coarse = cells
  rescale_pieces(piece_places, places, starts, edit cells)
  prove every k in 0..pieces.size {
    spells(pieces[k], head.no_data_word, cells[starts[k]..starts[k + 1]], places)
      and are_clear(near, cells[starts[k]..starts[k + 1]], places)
  } by {
    (was, now) = (coarse[starts[k]..starts[k + 1]], cells[starts[k]..starts[k + 1]])
    grid_text.still_spells(pieces[k], head.no_data_word, was, piece_places[k], now, places)
    near_values.still_clear(near, was, piece_places[k], now, places)
  }

  proof pieces_join(pieces, starts, head.no_data_word, cells, places, pieces.size)
  proof pieces_are_clear(near, starts, cells, places, pieces.size)
  proof grid_text.none_is_reserved(body, head.no_data_word, cells, places)
  Raster { header: head, places, grid: Grid { columns: head.columns, cells } }
}

// Returns the first cell of each piece, and then the number of cells.
fn first_cells(pieces: [[u8]]) -> List<Int> {
  proved require joined(pieces).size <= Size.largest()
  claim result.size == pieces.size + 1 and are_bounds(result, result[pieces.size])
  claim every k in 0..pieces.size { result[k + 1] == result[k] + words(pieces[k]).size }
  claim result[pieces.size] <= joined(pieces).size
  claim never panics

  var starts: List<Int> = [0]
  for done, count in parallel.map(pieces, piece => count_words(piece)) {
    invariant starts.size == done + 1 and are_bounds(starts, starts[done])
    invariant starts[done] <= joined(pieces[..done]).size

    starts.push(starts[done] + count)
  }

  starts
}

// A parallel pass returns its failure, since a proof can't follow one that fails.
type Outcome = parsed(Places) | refused(Problem)

// Returns the places that each piece's cells count in.
fn parse_pieces(
  pieces: [[u8]],
  head: Header,
  near: NearValues,
  starts: [Int],
  edit cells: [Cell],
) -> List<Places> {
  proved require starts.size == pieces.size + 1 and are_bounds(starts, cells.size)
  proved require every k in 0..pieces.size { starts[k + 1] == starts[k] + words(pieces[k]).size }
  claim if succeeds {
    result.size == pieces.size and every k in 0..pieces.size {
      spells(pieces[k], head.no_data_word, cells[starts[k]..starts[k + 1]], result[k])
        and are_clear(near, cells[starts[k]..starts[k + 1]], result[k])
    }
  }

  outcomes = parallel.map_parts(edit cells, starts, (k, edit part) => {
    Outcome.parsed(parse_piece(pieces[k], head, near, starts[k], edit part)) catch e { :refused(e) }
  })

  prove every k in 0..pieces.size {
    if outcomes[k] is :parsed(places) {
      spells(pieces[k], head.no_data_word, cells[starts[k]..starts[k + 1]], places)
        and are_clear(near, cells[starts[k]..starts[k + 1]], places)
    }
  }

  outcomes.map(outcome => match outcome {
    :parsed(places) => places
    :refused(problem) => fail problem
  })
}

fn rescale_pieces(piece_places: [Places], places: Places, starts: [Int], edit cells: [Cell]) {
  proved require starts.size == piece_places.size + 1 and are_bounds(starts, cells.size)
  proved require every fewer in piece_places { fewer <= places }
  claim if succeeds {
    every k in 0..piece_places.size {
      (start, end) = (starts[k], starts[k + 1])
      are_finer((old cells)[start..end], cells[start..end], places - piece_places[k])
    }
  }

  fits = parallel.map_parts(edit cells, starts, (k, edit part) => {
    rescale(edit part, places - piece_places[k]) catch _ { return false }
    true
  })

  if fits.has(false) { fail Problem.too_many_digits }
}

// Cuts only between words.
fn split(body: [u8], piece_size: PieceSize) -> List<[u8]> {
  claim joined(result) == body and are_cut_at_gaps(result)

  var pieces = List<[u8]>(), start = 0
  while start < body.size {
    invariant pieces.size == 0 or start == body.size or body[start] <= ' '

    var end = min(start + piece_size, body.size)
    while end < body.size and not is_gap(body[end]) { end += 1 }
    pieces.push(body[start..end])
    start = end
  }

  pieces
}

simd fn count_words(text: [u8]) -> Size {
  claim result == words(text).size

  var count = Int(text.first() is some(byte) and not is_gap(byte))
  proof if text.size > 0 { grid_text.one_more_byte(text[..1]) }
  for i in 1..text.size {
    invariant count == words(text[..min(i, text.size)]).size

    count += Int(is_gap(text[i - 1]) & (not is_gap(text[i])))
  }

  count
}

// Fills a cell for each word, and returns the fewest places that they can all be written in.
fn parse_piece(
  text: [u8],
  head: Header,
  near: NearValues,
  first_cell: Size,
  edit cells: [Cell],
) -> Places {
  proved require words(text).size == cells.size and first_cell + cells.size <= Size.largest()
  claim if succeeds {
    spells(text, head.no_data_word, cells, result) and are_clear(near, cells, result)
  }

  claim never panics

  var places: Places = 0, reserved = holes.reserved_by(head.no_data_word, near, 0), at: Size = 0
  for i in 0..cells.size {
    invariant reserved.is_for(head.no_data_word, near, places)
      and are_clear(near, cells[..i], places)
    invariant at <= text.size and i <= words(text).size and words(text[at..]) == words(text)[i..]
    invariant every j in 0..i {
      spells_cell(words(text)[j], head.no_data_word, cells[j], places)
    }

    while is_gap(text[at]) {
      invariant at <= text.size and words(text[at..]) == words(text)[i..]

      at += 1
    }

    spec word_end = at + word_size(text[at..])
    prove words(text[at..]) == [text[at..word_end]] + words(text[word_end..])
    prove words(text)[i] == text[at..word_end] and words(text[word_end..]) == words(text)[i + 1..]
    if plain_height(text, at, places) is some((height, end)) {
      prove end == word_end
      proof grid_text.marked_by_value(text[at..end], head.no_data_word, height, places)
      if reserved.near.has(height) and height != reserved.exact {
        fail near_value(text[at..end], head)
      }

      cells[i] = if height == reserved.exact { no_data } else { height }
      at = end
      continue
    }

    (word, _) = header.first_word(text[at..])
    prove word == text[at..word_end]
    at += word.size
    found = parse_word(word, head.no_data_word) catch problem {
      if near_values.is_near(word, head.no_data_word) { fail near_value(word, head) }
      fail Problem.bad_cell(row_and_column(first_cell + i, head.columns), problem)
    }

    some(value) = found else {
      cells[i] = no_data
      continue
    }

    if near.has(value.units, value.places) { fail near_value(word, head) }
    if value.places > places {
      spec coarse = cells[..i]
      rescale(edit cells[..i], value.places - places)
      proof near_values.still_clear(near, coarse, places, cells[..i], value.places)

      places = value.places
      reserved = holes.reserved_by(head.no_data_word, near, places)
    }

    cells[i] = number.scale(value.units, places - value.places) else fail Problem.too_many_digits
    spec extra = places - value.places
    proof grid_text.finer_is_same(word, head.no_data_word, value.units, value.places, extra)
    proof near_values.same_in_finer_places(near, value.units, value.places, cells[i], places)
  }

  places
}

fn near_value(word: [u8], head: Header) -> Problem {
  :nearly_no_data(word.utf8_lossy(), head.no_data_word)
}

// The fast path, for a word such as -12.50 that needs no more than `places`. It returns the height
// and where the word ends, or none to leave the word to `parse_word`.
inline fn plain_height(text: [u8], start: Size, places: Places) -> (Height, Size)? {
  proved require start < text.size
  claim never panics
  claim if result is some((height, end)) {
    start < end <= text.size
      and (end == text.size or text[end] <= ' ')
      and spelling.is_plain(text[start..end])
      and means(text[start..end], height, places)
  }

  is_negative = text[start] == '-'
  first = start + Int(is_negative)

  // `units` only wraps if there are too many digits, and then it isn't used.
  var at = first, units = 0, word_places = 0
  while at < text.size and text[at].is_digit() {
    invariant adds_up(text[first..at], units)

    proof one_more_digit(text[first..at], units, text[at])
    units = units *% 10 +% Int(text[at] - '0')
    at += 1
  }

  whole_digits = at - first
  spec (whole, point) = (text[first..at], at)
  if at < text.size and text[at] == '.' {
    at += 1
    while at < text.size and text[at].is_digit() {
      invariant point < at <= text.size and word_places == at - point - 1
      invariant are_digits(text[point + 1..at]) and adds_up(whole + text[point + 1..at], units)

      proof one_more_digit(whole + text[point + 1..at], units, text[at])
      units = units *% 10 +% Int(text[at] - '0')
      word_places += 1
      at += 1
    }
  }

  if not (1 <= whole_digits + word_places <= max_digits) { return none }
  if at < text.size and not is_gap(text[at]) { return none }
  spec (word, sign) = (text[start..at], if is_negative { -1 } else { 1 })
  proof spelling.plain_value(word, is_negative, whole, at > point, text[at - word_places..at])
  proof pow10_grows(whole_digits + word_places, max_digits)
  while word_places > places {
    invariant means(word, sign * units, word_places)
      and 0 <= units <= max_height
      and word_places >= 0

    if units % 10 != 0 { return none }
    proof spelling.one_meaning(
      word,
      sign * units,
      word_places,
      sign * (units / 10),
      word_places - 1,
    )
    units /= 10
    word_places -= 1
  }

  height = try number.scale(if is_negative { -units } else { units }, places - word_places)
  proof spelling.one_meaning(word, sign * units, word_places, height, places)
  (height, at)
}

// Returns none for a cell with no data. That may be marked by a word that's no height, such as nan
// or -3.4028234663852886e+38, and needn't be spelled as it is in the header.
fn parse_word(word: [u8], no_data_word: [u8]) -> Number? fails number.Problem {
  claim if succeeds { (result is none) == marks_no_data(word, no_data_word) }
  claim if succeeds and result is some(found) { means(word, found.units, found.places) }

  if word.equals_no_case_ascii(no_data_word) { return none }
  value = number.parse(word) catch problem {
    if float_of(word) is some(found) and float_of(no_data_word) is some(marker) {
      if found == marker or (found.is_nan() and marker.is_nan()) { return none }
    }

    fail problem
  }

  proof grid_text.marked_by_value(word, no_data_word, value.units, value.places)
  reserved = number.parse(no_data_word) catch _ { return value }
  proof number.only_finer(no_data_word, reserved, value.units, value.places)
  if value == reserved { none } else { value }
}

fn float_of(word: [u8]) -> F64? { word.to_float() else word.to_inf_or_nan() }

fn rescale(edit cells: [Cell], extra: Places) {
  claim if succeeds { are_finer(old cells, cells, extra) }

  if extra == 0 { return }
  for edit cell in cells {
    if cell != no_data {
      cell = number.scale(cell, extra) else fail Problem.too_many_digits
    }
  }
}
