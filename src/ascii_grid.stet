// Reads and writes Esri ASCII grids, on all cores.
import parallel
import ./grid { Cell, Grid, Height, max_digits, no_data }
import ./grid_text { finer, marks_no_data, spells, spells_cell, word_size, words }
import ./header { Header, is_gap }
import ./number { Number, Places }
import ./spelling { are_digits, means }

// The grid's cells count in units of 10^-`places`.
pub data Raster { header: Header, places: Places, grid: Grid }

pub type Problem =
  | wrong_count(found: Size, columns: Size, rows: Size)
  | bad_cell(row: Size, column: Size, number.Problem)
  | too_many_digits

pub Problem is Shown {
  fn text(self) -> Text {
    match self {
      :wrong_count(found, columns, rows) =>
        "has {found.with_noun("cell", "cells")}, but its header says {columns} by {rows}"
      :bad_cell(row, column, problem) => "row {row}, column {column} {problem.message}"
      :too_many_digits =>
        "its values need more than {max_digits} digits, from the highest place to the finest. "
          + "Export the grid with fewer decimal places"
    }
  }
}

// `piece_size` is roughly how many bytes a core takes at a time. It doesn't affect the result.
pub fn parse(file: [u8], piece_size: Size = 1 << 20) -> Raster {
  (head, body) = header.parse(file)
  pieces = split(body, piece_size)

  // Counting first means that a header can't ask for more memory than the file justifies.
  var starts: List<Int> = [0], count = 0
  for word_count in parallel.map(pieces, piece => count_words(piece)) {
    count += word_count
    starts.push(count)
  }

  if head.columns.checked_mul(head.rows) != count {
    fail Problem.wrong_count(count, head.columns, head.rows)
  }

  var cells = List.filled(count, Cell(0))
  piece_places = parallel.map_parts(edit cells, starts, (k, edit part) => {
    parse_piece(pieces[k], head, starts[k], edit part)
  })

  places = piece_places.max() else panic("a grid has at least one cell")
  parallel.parts(edit cells, starts, (k, edit part) => rescale(edit part, places - piece_places[k]))
  Raster { header: head, places, grid: Grid { columns: head.columns, cells } }
}

// Returns the height that would be read as no data if it were written out, if there is one.
pub fn reserved_height(head: Header, places: Places) -> Height? {
  claim every height: Height {
    (result == height) == means(head.no_data_word, height, places)
  }

  reserved = number.parse(head.no_data_word) catch _ { return none }
  prove every height: Height {
    means(head.no_data_word, height, places)
      == (places >= reserved.places and height == reserved.units * pow10(places - reserved.places))
  } by {
    number.only_finer(head.no_data_word, reserved, height, places)
  }

  number.scale(reserved.units, try Places.of(places - reserved.places))
}

// Cuts only between words.
fn split(body: [u8], piece_size: Size) -> List<[u8]> {
  require piece_size > 0

  var pieces = List<[u8]>(), start = 0
  while start < body.size {
    var end = min(start + piece_size, body.size)
    while end < body.size and not is_gap(body[end]) { end += 1 }
    pieces.push(body[start..end])
    start = end
  }

  pieces
}

simd fn count_words(text: [u8]) -> Size {
  var count = Int(text.first() is some(byte) and not is_gap(byte))
  for i in 1..text.size { count += Int(is_gap(text[i - 1]) & (not is_gap(text[i]))) }
  count
}

// Fills a cell for each word, and returns the fewest places that they can all be written in.
fn parse_piece(text: [u8], head: Header, first_cell: Size, edit cells: [Cell]) -> Places {
  spec is_sized = words(text).size == old cells.size
  claim if succeeds and is_sized { spells(text, head.no_data_word, cells, result) }

  var places: Places = 0, reserved = reserved_height(head, 0), at: Size = 0
  for i in 0..cells.size {
    invariant every height: Height {
      (reserved == height) == means(head.no_data_word, height, places)
    }

    invariant at <= text.size and i <= words(text).size and words(text[at..]) == words(text)[i..]
    invariant every j in 0..i {
      spells_cell(words(text)[j], head.no_data_word, cells[j], places)
    }

    while is_gap(text[at]) {
      invariant at <= text.size and words(text[at..]) == words(text)[i..]

      at += 1
    }

    spec word_end = at + word_size(text[at..])
    prove words(text[at..]) == [text[at..word_end]] + words(text[word_end..])
    prove words(text)[i] == text[at..word_end] and words(text[word_end..]) == words(text)[i + 1..]
    if plain_height(text, at, places) is some((height, end)) {
      prove end == word_end
      proof grid_text.marked_by_value(text[at..end], head.no_data_word, height, places)
      cells[i] = if height == reserved { no_data } else { height }
      prove spells_cell(words(text)[i], head.no_data_word, cells[i], places)
      at = end
      continue
    }

    (word, _) = header.first_word(text[at..])
    prove word == text[at..word_end]
    at += word.size
    found = parse_word(word, head.no_data_word) catch problem {
      cell = first_cell + i
      fail Problem.bad_cell(cell / head.columns + 1, cell % head.columns + 1, problem)
    }

    some(value) = found else {
      cells[i] = no_data
      prove spells_cell(word, head.no_data_word, no_data, places)
      continue
    }

    if value.places > places {
      spec before = cells
      rescale(edit cells[..i], value.places - places)
      prove every j in 0..i {
        spells_cell(words(text)[j], head.no_data_word, cells[j], value.places)
      } by {
        extra = value.places - places
        grid_text.finer_is_same(words(text)[j], head.no_data_word, before[j], places, extra)
      }

      places = value.places
      reserved = reserved_height(head, places)
    }

    cells[i] = number.scale(value.units, places - value.places) else fail Problem.too_many_digits
    spec extra = places - value.places
    proof grid_text.finer_is_same(word, head.no_data_word, value.units, value.places, extra)
    prove spells_cell(word, head.no_data_word, cells[i], places)
  }

  places
}

// The fast path, for a word such as -12.50 that needs no more than `places`. It returns the height
// and where the word ends, or none to leave the word to `parse_word`.
inline fn plain_height(text: [u8], start: Size, places: Places) -> (Height, Size)? {
  claim if result is some((height, end)) {
    start < end <= text.size
      and (end == text.size or text[end] <= ' ')
      and spelling.is_plain(text[start..end])
      and means(text[start..end], height, places)
  }

  is_negative = text[start] == '-'
  first = start + Int(is_negative)

  // `units` only wraps if there are too many digits, and then it isn't used.
  var at = first, units = 0, word_places = 0
  while at < text.size and text[at].is_digit() {
    invariant first <= at <= text.size and are_digits(text[first..at])
    invariant adds_up(text[first..at], units)

    proof one_more_digit(text[first..at], units, text[at])
    units = units *% 10 +% Int(text[at] - '0')
    at += 1
  }

  whole_digits = at - first
  spec (whole, point) = (text[first..at], at)
  if at < text.size and text[at] == '.' {
    at += 1
    while at < text.size and text[at].is_digit() {
      invariant point < at <= text.size and word_places == at - point - 1
      invariant are_digits(text[point + 1..at]) and adds_up(whole + text[point + 1..at], units)

      proof one_more_digit(whole + text[point + 1..at], units, text[at])
      units = units *% 10 +% Int(text[at] - '0')
      word_places += 1
      at += 1
    }
  }

  if not (1 <= whole_digits + word_places <= max_digits) { return none }
  if at < text.size and not is_gap(text[at]) { return none }
  spec (word, sign) = (text[start..at], if is_negative { -1 } else { 1 })
  proof spelling.plain_value(word, is_negative, whole, at > point, text[at - word_places..at])
  prove adds_up(whole + text[at - word_places..at], units)
  while word_places > places {
    invariant means(word, sign * units, word_places)

    if units % 10 != 0 { return none }
    proof spelling.one_meaning(
      word,
      sign * units,
      word_places,
      sign * (units / 10),
      word_places - 1,
    )
    units /= 10
    word_places -= 1
  }

  height = try number.scale(if is_negative { -units } else { units }, places - word_places)
  proof spelling.one_meaning(word, sign * units, word_places, height, places)
  (height, at)
}

spec fn adds_up(digits: [u8], units: Int) -> Bool {
  opaque

  digits.size > max_digits or (units == value_of_digits(digits, 10) and units < pow10(digits.size))
}

proof fn one_more_digit(digits: [u8], units: Int, next: u8) {
  require adds_up(digits, units), '0' <= next <= '9', Int.min_value() <= units <= Int.max_value()
  claim adds_up(digits + [next], units *% 10 +% Int(next - '0'))

  if digits.size < max_digits { pow10_grows(digits.size, max_digits) }
}

// Returns none for a cell with no data. That may be marked by a word that's no height, such as nan
// or -3.4028234663852886e+38, and needn't be spelled as it is in the header.
fn parse_word(word: [u8], no_data_word: [u8]) -> Number? fails number.Problem {
  claim if succeeds { (result is none) == marks_no_data(word, no_data_word) }
  claim if succeeds and result is some(found) { means(word, found.units, found.places) }

  if word.equals_no_case_ascii(no_data_word) { return none }
  value = number.parse(word) catch problem {
    if word.to_float() is some(float) and no_data_word.to_float() == float { return none }
    fail problem
  }

  proof grid_text.marked_by_value(word, no_data_word, value.units, value.places)
  reserved = number.parse(no_data_word) catch _ { return value }
  proof number.only_finer(no_data_word, reserved, value.units, value.places)
  proof unfold pow10(value.places - reserved.places)
  if value == reserved { none } else { value }
}

fn rescale(edit cells: [Cell], extra: Places) {
  claim if succeeds {
    every i, was in old cells {
      cells[i] == finer(was, extra) and (cells[i] == no_data) == (was == no_data)
    }
  }

  if extra == 0 { return }
  for edit cell in cells {
    if cell != no_data {
      cell = number.scale(cell, extra) else fail Problem.too_many_digits
    }
  }
}

// Passes the file to `add` a piece at a time.
pub fn write<E>(raster: Raster, add: fn([u8]) fails E, piece_cells: Size = 1 << 16) {
  add(raster.header.lines())
  count = raster.grid.cells.size
  batch_cells = 32 * piece_cells
  for batch_start in 0..count by batch_cells {
    piece_count = min(batch_cells, count - batch_start).ceil_div(piece_cells)
    pieces = parallel.filled_by(piece_count, k => {
      start = batch_start + k * piece_cells
      cells_text(raster, start, min(start + piece_cells, count))
    })

    for piece in pieces { add(piece) }
  }
}

fn cells_text(raster: Raster, start: Size, end: Size) -> List<u8> {
  var text = List<u8>(), column = start % raster.grid.columns
  for cell in raster.grid.cells[start..end] {
    if cell == no_data {
      text.extend(raster.header.no_data_word)
    } else {
      number.put(edit text, cell, raster.places)
    }

    column = if column + 1 == raster.grid.columns { 0 } else { column + 1 }
    text.push(if column == 0 { '\n' } else { ' ' })
  }

  text
}
