// Reads the cells in one piece of a grid's text.
part of grid_reader

// Fills a cell for each word, and returns the fewest places that they can all be written in.
fn parse_piece(
  text: [u8],
  head: Header,
  near: NearValues,
  first_cell: Size,
  edit cells: [Cell],
) -> Places {
  proved require words(text).size == cells.size and first_cell + cells.size <= Size.largest()
  claim if succeeds {
    spells(text, head.no_data_word, cells, result) and are_clear(near, cells, result)
  }

  claim never panics

  var places: Places = 0, reserved = holes.reserved_by(head.no_data_word, near, 0), at: Size = 0
  for i in 0..cells.size {
    invariant reserved.is_for(head.no_data_word, near, places)
    invariant are_read(text, head.no_data_word, near, cells[..i], places)
    invariant at <= text.size and words(text[at..]) == words(text)[i..]

    while is_gap(text[at]) {
      invariant at <= text.size and words(text[at..]) == words(text)[i..]

      at += 1
    }

    spec word_end = at + word_size(text[at..])
    prove words(text[at..]) == [text[at..word_end]] + words(text[word_end..])
    prove words(text)[i] == text[at..word_end] and words(text[word_end..]) == words(text)[i + 1..]
    if plain_cell(text, at, places, reserved) is some((cell, end)) {
      prove end == word_end
      proof if plain_height(text, at, places) is some((height, _)) {
        grid_text.marked_by_value(text[at..end], head.no_data_word, height, places)
      }

      (cells[i], at) = (cell, end)
      continue
    }

    (word, _) = header.first_word(text[at..])
    prove word == text[at..word_end]
    at += word.size
    some(value) = parse_cell(word, head, near, first_cell + i) else {
      cells[i] = no_data
      continue
    }

    spec coarse = cells[..i]
    finest = put_height(edit cells, i, places, value)
    proof one_more_height(text, head.no_data_word, near, coarse, places, value, cells[..i + 1])
    if finest > places {
      (places, reserved) = (finest, holes.reserved_by(head.no_data_word, near, finest))
    }
  }

  places
}

// ## The fast path

// Reads a plain word, such as -12.50, that needs no more than `places`. It returns the cell and
// where the word ends, or none to leave the word to `parse_cell`, which does all the refusing.
inline fn plain_cell(text: [u8], start: Size, places: Places, reserved: Reserved) -> (Cell, Size)? {
  proved require start < text.size

  (height, end) = try plain_height(text, start, places)
  if height == reserved.exact { return (no_data, end) }
  if reserved.near.has(height) { none } else { (height, end) }
}

// Returns a plain word's height and where the word ends, or none for any other word.
inline fn plain_height(text: [u8], start: Size, places: Places) -> (Height, Size)? {
  proved require start < text.size
  claim never panics
  claim if result is some((height, end)) {
    start < end <= text.size
      and (end == text.size or text[end] <= ' ')
      and spelling.is_plain(text[start..end])
      and means(text[start..end], height, places)
  }

  is_negative = text[start] == '-'
  first = start + Int(is_negative)

  // `units` only wraps if there are too many digits, and then it isn't used.
  var at = first, units = 0, word_places = 0
  while at < text.size and text[at].is_digit() {
    invariant adds_up(text[first..at], units)

    // The digits before the point add up just as those after it do, below.
    proof one_more_digit(text[first..at], units, text[at])
    units = units *% 10 +% Int(text[at] - '0')
    at += 1
  }

  whole_digits = at - first
  spec (whole, point) = (text[first..at], at)
  if at < text.size and text[at] == '.' {
    at += 1
    while at < text.size and text[at].is_digit() {
      invariant point < at <= text.size and word_places == at - point - 1
      invariant are_digits(text[point + 1..at]) and adds_up(whole + text[point + 1..at], units)

      proof one_more_digit(whole + text[point + 1..at], units, text[at])
      units = units *% 10 +% Int(text[at] - '0')
      word_places += 1
      at += 1
    }
  }

  if not (1 <= whole_digits + word_places <= max_digits) { return none }
  if at < text.size and not is_gap(text[at]) { return none }
  spec (word, sign) = (text[start..at], if is_negative { -1 } else { 1 })
  proof spelling.plain_value(word, is_negative, whole, at > point, text[at - word_places..at])
  proof pow10_grows(whole_digits + word_places, max_digits)
  while word_places > places {
    invariant means(word, sign * units, word_places)
      and 0 <= units <= max_height
      and word_places >= 0

    if units % 10 != 0 { return none }
    proof spelling.one_meaning(
      word,
      sign * units,
      word_places,
      sign * (units / 10),
      word_places - 1,
    )
    units /= 10
    word_places -= 1
  }

  height = try number.scale(if is_negative { -units } else { units }, places - word_places)
  proof spelling.one_meaning(word, sign * units, word_places, height, places)
  (height, at)
}

// ## The general path

// Reads any word, for the cell at `at` in the grid. Returns none if that has no data.
fn parse_cell(word: [u8], head: Header, near: NearValues, at: Size) -> Number? fails Problem {
  claim if succeeds { (result is none) == marks_no_data(word, head.no_data_word) }
  claim if succeeds and result is some(value) {
    means(word, value.units, value.places) and not near.has(value.units, value.places)
  }

  meaning = meaning_of(word, head.no_data_word)
  is_near = match meaning {
    :hole => false
    :height(value) => near.has(value.units, value.places)
    :invalid(_) => near_values.is_near(word, head.no_data_word)
  }

  if is_near { fail :nearly_no_data(word.utf8_lossy(), head.no_data_word) }
  match meaning {
    :hole => none
    :height(value) => value
    :invalid(problem) => fail :bad_cell(row_and_column(at, head.columns), problem)
  }
}

type Meaning = hole | height(Number) | invalid(number.Problem)

// A hole may be marked by a word that's no height, such as nan or -3.4028234663852886e+38, and
// needn't be spelled as it is in the header.
fn meaning_of(word: [u8], no_data_word: [u8]) -> Meaning {
  claim result is :invalid(_) or (result is :hole) == marks_no_data(word, no_data_word)
  claim if result is :height(found) { means(word, found.units, found.places) }

  if word.equals_no_case_ascii(no_data_word) { return :hole }
  value = number.parse(word) catch problem {
    if float_of(word) is some(found) and float_of(no_data_word) is some(marker) {
      if found == marker or (found.is_nan() and marker.is_nan()) { return :hole }
    }

    return :invalid(problem)
  }

  proof grid_text.marked_by_value(word, no_data_word, value.units, value.places)
  reserved = number.parse(no_data_word) catch _ { return :height(value) }
  proof number.only_finer(no_data_word, reserved, value.units, value.places)
  if value == reserved { :hole } else { :height(value) }
}

fn float_of(word: [u8]) -> F64? { word.to_float() else word.to_inf_or_nan() }

// ## Rescaling

// Puts `value` in the cell at `at`. Those before it count in `places`, and are rescaled if it needs
// more. Returns the places that they all count in then.
fn put_height(edit cells: [Cell], at: Size, places: Places, value: Number) -> Places {
  proved require at < cells.size
  claim if succeeds {
    result == max(places, value.places)
      and are_finer((old cells)[..at], cells[..at], result - places)
      and cells[at] != no_data
      and cells[at] == value.units * pow10(result - value.places)
  }

  finest = max(places, value.places)
  rescale(edit cells[..at], finest - places)
  cells[at] = number.scale(value.units, finest - value.places) else fail Problem.too_many_digits
  finest
}

fn rescale(edit cells: [Cell], extra: Places) {
  claim if succeeds { are_finer(old cells, cells, extra) }

  if extra == 0 { return }
  for edit cell in cells {
    if cell != no_data {
      cell = number.scale(cell, extra) else fail Problem.too_many_digits
    }
  }
}
