// Lemmas for reading a grid in pieces.
part of grid_reader

spec fn are_bounds(starts: [Int], size: Int) -> Bool {
  starts.first() == 0 and every j in 0..starts.size {
    every i in 0..=j { 0 <= starts[i] <= starts[j] <= size }
  }
}

// Each piece but the first starts between two words.
spec fn are_cut_at_gaps(pieces: [[u8]]) -> Bool {
  every k in 1..pieces.size { pieces[k].size > 0 and pieces[k][0] <= ' ' }
}

spec fn joined(pieces: [[u8]]) -> [u8] { pieces.flat_map(piece => piece) }

proof fn pieces_join(
  pieces: [[u8]],
  starts: [Int],
  no_data_word: [u8],
  cells: [Cell],
  places: Int,
  count: Int,
) {
  require starts.size == pieces.size + 1, are_bounds(starts, cells.size), are_cut_at_gaps(pieces)
  require 0 <= count <= pieces.size,
    every k in 0..pieces.size {
      spells(pieces[k], no_data_word, cells[starts[k]..starts[k + 1]], places)
    }

  decreases count
  claim spells(joined(pieces[..count]), no_data_word, cells[..starts[count]], places)

  if count > 0 {
    k = count - 1
    pieces_join(pieces, starts, no_data_word, cells, places, k)
    (front, back) = (cells[..starts[k]], cells[starts[k]..starts[k + 1]])
    grid_text.texts_join(joined(pieces[..k]), pieces[k], no_data_word, front, back, places)
  }
}

proof fn pieces_are_clear(
  near: NearValues,
  starts: [Int],
  cells: [Cell],
  places: Places,
  count: Int,
) {
  require are_bounds(starts, cells.size), 0 <= count < starts.size
  require every k in 0..count { are_clear(near, cells[starts[k]..starts[k + 1]], places) }
  decreases count
  claim are_clear(near, cells[..starts[count]], places)

  if count > 0 { pieces_are_clear(near, starts, cells, places, count - 1) }
}

// Whether `cells` are the first words of `text`, and none is a near value.
spec fn are_read(
  text: [u8],
  no_data_word: [u8],
  near: NearValues,
  cells: [Cell],
  places: Places,
) -> Bool {
  cells.size <= words(text).size
    and are_clear(near, cells, places)
    and every i in 0..cells.size { spells_cell(words(text)[i], no_data_word, cells[i], places) }
}

proof fn one_more_height(
  text: [u8],
  no_data_word: [u8],
  near: NearValues,
  was: [Cell],
  places: Places,
  value: Number,
  now: [Cell],
) {
  spec (last, finest) = (was.size, max(places, value.places))

  require are_read(text, no_data_word, near, was, places), last < words(text).size
  require not marks_no_data(words(text)[last], no_data_word)
  require means(words(text)[last], value.units, value.places),
    not near.has(value.units, value.places)
  require now.size == last + 1, are_finer(was, now[..last], finest - places)
  require now[last] != no_data, now[last] == value.units * pow10(finest - value.places)

  claim are_read(text, no_data_word, near, now, finest)

  // Each word means the same in finer places.
  prove every i in 0..last { spells_cell(words(text)[i], no_data_word, now[i], finest) } by {
    grid_text.finer_is_same(words(text)[i], no_data_word, was[i], places, finest - places)
  }

  grid_text.finer_is_same(
    words(text)[last],
    no_data_word,
    value.units,
    value.places,
    finest - value.places,
  )

  // Nor does rescaling bring a height any nearer to the NODATA_value.
  near_values.still_clear(near, was, places, now[..last], finest)
  near_values.same_in_finer_places(near, value.units, value.places, now[last], finest)
}

spec fn adds_up(digits: [u8], units: Int) -> Bool {
  opaque

  digits.size > max_digits or (units == value_of_digits(digits, 10) and units < pow10(digits.size))
}

proof fn one_more_digit(digits: [u8], units: Int, next: u8) {
  require adds_up(digits, units), '0' <= next <= '9', Int.min_value() <= units <= Int.max_value()
  claim adds_up(digits + [next], units *% 10 +% Int(next - '0'))

  if digits.size < max_digits { pow10_grows(digits.size, max_digits) }
}
