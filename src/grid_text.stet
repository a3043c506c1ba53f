// What the text of a grid's cells means. Only claims use this.
import ./grid { Cell, Height, no_data }
import ./number { Places, is_no_number }
import ./spelling { Value, is_plain, is_same, means, value_of }

// Whether `text` has a word for each cell, which gives its exact height in units of 10^-`places`.
pub spec fn spells(text: [u8], no_data_word: [u8], cells: [Cell], places: Int) -> Bool {
  opaque

  words(text).size == cells.size
    and every i in 0..cells.size { spells_cell(words(text)[i], no_data_word, cells[i], places) }
}

pub spec fn spells_cell(word: [u8], no_data_word: [u8], cell: Int, places: Int) -> Bool {
  opaque

  if marks_no_data(word, no_data_word) { return cell == no_data }
  cell != no_data and means(word, cell, places)
}

// Whether each cell with no data has `no_data_word` itself, and not another spelling of it.
pub spec fn spells_holes_as(text: [u8], no_data_word: [u8], cells: [Cell]) -> Bool {
  opaque

  words(text).size == cells.size and every i in 0..cells.size {
    if cells[i] == no_data { words(text)[i] == no_data_word }
  }
}

pub spec fn marks_no_data(word: [u8], no_data_word: [u8]) -> Bool {
  opaque

  word.equals_no_case_ascii(no_data_word)
    or (value_of(word) is some(a) and value_of(no_data_word) is some(b) and is_same(a, b))
    or (is_no_number(word) and is_same_float(word, no_data_word))
}

// Every nan counts as the same, whatever its sign.
spec fn is_same_float(a: [u8], b: [u8]) -> Bool {
  max(a.size, b.size) <= Size.max_items()
    and (a.to_float() else a.to_inf_or_nan()) is some(x)
    and (b.to_float() else b.to_inf_or_nan()) is some(y)
    and (x == y or (x.is_nan() and y.is_nan()))
}

// The runs of bytes between spaces and control characters.
pub spec fn words(text: [u8]) -> List<List<u8>> {
  decreases text.size
  claim result.size <= text.size

  if text.size == 0 { return [] }
  size = word_size(text)
  if size == 0 { words(text[1..]) } else { [text[..size]] + words(text[size..]) }
}

pub spec fn word_size(text: [u8]) -> Int {
  claim 0 <= result <= text.size and (result == text.size or text[result] <= ' ')
  claim result <= text.size and every i in 0..result { text[i] > ' ' }

  if text.size == 0 or text[0] <= ' ' { 0 } else { 1 + word_size(text[1..]) }
}

// A height stands for no data just when the NODATA_value is that same height.
pub proof fn marked_by_value(word: [u8], no_data_word: [u8], height: Height, places: Places) {
  require means(word, height, places), is_plain(word) or not word.equals_no_case_ascii(no_data_word)
  claim marks_no_data(word, no_data_word) == means(no_data_word, height, places)

  prove if word.equals_no_case_ascii(no_data_word) { word == no_data_word }

  if value_of(word) is some(a) and value_of(no_data_word) is some(b) {
    exact = Value { units: height, places }
    spelling.sameness_carries(a, exact, b)
  }
}

// The same cell, in units that are `extra` places finer.
pub spec fn finer(cell: Int, extra: Int) -> Int {
  opaque

  if cell == no_data { cell } else { cell * pow10(extra) }
}

pub spec fn are_finer(was: [Cell], now: [Cell], extra: Int) -> Bool {
  opaque

  now.size == was.size and every i in 0..was.size {
    now[i] == finer(was[i], extra) and (now[i] == no_data) == (was[i] == no_data)
  }
}

pub proof fn still_spells(
  text: [u8],
  no_data_word: [u8],
  was: [Cell],
  places: Int,
  now: [Cell],
  finest: Int,
) {
  require spells(text, no_data_word, was, places),
    places <= finest,
    are_finer(was, now, finest - places)
  claim spells(text, no_data_word, now, finest)

  prove every i in 0..now.size { spells_cell(words(text)[i], no_data_word, now[i], finest) } by {
    finer_is_same(words(text)[i], no_data_word, was[i], places, finest - places)
  }
}

pub proof fn finer_is_same(word: [u8], no_data_word: [u8], cell: Int, places: Int, extra: Int) {
  require spells_cell(word, no_data_word, cell, places), extra >= 0
  require (finer(cell, extra) == no_data) == (cell == no_data)
  claim spells_cell(word, no_data_word, finer(cell, extra), places + extra)

  if cell != no_data {
    spelling.one_meaning(word, cell, places, cell * pow10(extra), places + extra)
  }
}

// The last byte adds a word if it starts one.
pub proof fn one_more_byte(text: [u8]) {
  require text.size > 0
  decreases text.size

  spec last = text.size - 1
  claim words(text).size
    == words(text[..last]).size + Int(text[last] > ' ' and (last == 0 or text[last - 1] <= ' '))

  skipped = max(word_size(text), 1)
  if skipped < text.size { one_more_byte(text[skipped..]) }
}

spec fn meet_at_gap(a: [u8], b: [u8]) -> Bool {
  a.size == 0 or b.size == 0 or a[a.size - 1] <= ' ' or b[0] <= ' '
}

proof fn words_join(a: [u8], b: [u8]) {
  require meet_at_gap(a, b)
  decreases a.size
  claim words(a + b) == words(a) + words(b)

  if a.size > 0 {
    skipped = max(word_size(a), 1)
    words_join(a[skipped..], b)
  }
}

pub proof fn texts_join(
  a: [u8],
  b: [u8],
  no_data_word: [u8],
  front: [Cell],
  back: [Cell],
  places: Int,
) {
  require meet_at_gap(a, b),
    spells(a, no_data_word, front, places),
    spells(b, no_data_word, back, places)
  claim spells(a + b, no_data_word, front + back, places)
  claim if spells_holes_as(a, no_data_word, front) and spells_holes_as(b, no_data_word, back) {
    spells_holes_as(a + b, no_data_word, front + back)
  }

  words_join(a, b)
}

pub spec fn is_word(text: [u8]) -> Bool {
  text.size > 0 and every byte in text { byte > ' ' }
}

// A cell's word and a gap spell that cell, unless its height is the NODATA_value.
pub proof fn one_cell(text: [u8], no_data_word: [u8], cell: Cell, places: Places) {
  spec word = if cell == no_data { no_data_word } else { spelling.written(cell, places) }

  require text.size > 0, text[..text.size - 1] == word, text[text.size - 1] <= ' '
  require is_word(no_data_word), cell == no_data or not means(no_data_word, cell, places)

  claim spells(text, no_data_word, [cell], places)
  claim spells_holes_as(text, no_data_word, [cell])

  if cell != no_data {
    spelling.written_is_exact(cell, places)
    marked_by_value(word, no_data_word, cell, places)
  }
}

pub proof fn none_is_reserved(text: [u8], no_data_word: [u8], cells: [Cell], places: Places) {
  require spells(text, no_data_word, cells, places)
  claim every i, cell in cells { cell == no_data or not means(no_data_word, cell, places) } by {
    marked_by_value(words(text)[i], no_data_word, cell, places)
  }
}
