// What a decimal number's text means, in exact arithmetic. Only claims use this.

// The value is `units` / 10^`places`, and either may be negative.
pub spec data Value { units: Int, places: Int }

// `pow10` is 1 for a negative number, so only the coarser side is scaled.
pub spec fn is_same(a: Value, b: Value) -> Bool {
  opaque

  a.units * pow10(b.places - a.places) == b.units * pow10(a.places - b.places)
}

pub spec fn are_digits(text: [u8]) -> Bool {
  every c in text { '0' <= c <= '9' }
}

// A plain word has no letters or spaces.
pub spec fn is_plain(word: [u8]) -> Bool {
  word.size > 0 and every c in word { '-' <= c <= '9' }
}

// A word is an optional sign, digits with an optional point, and an optional exponent of 64 bits.
pub spec fn value_of(word: [u8]) -> Value? {
  opaque

  mark = word.find_in_or_end(ascii_set("eE"))
  exponent = if mark == word.size { 0 } else { try parsed_int(word[mark + 1..]) }
  if not (Int.min_value() <= exponent <= Int.max_value()) { return none }
  has_sign = mark > 0 and (word[0] == '-' or word[0] == '+')
  (whole, fraction) = word[Int(has_sign)..mark].cut('.')
  digits = whole + (fraction else [])
  if digits.size == 0 or not are_digits(digits) { return none }
  size = value_of_digits(digits, 10)
  Value {
    units: if word[0] == '-' { -size } else { size },
    places: digits.size - whole.size - exponent,
  }
}

// Whether `word` stands for exactly `units` / 10^`places`.
pub spec fn means(word: [u8], units: Int, places: Int) -> Bool {
  opaque

  value_of(word) is some(value) and is_same(value, Value { units, places })
}

// How a number is written out.
pub spec fn written(units: Int, places: Int) -> [u8] {
  opaque

  unsigned = if places > 0 { with_point(units.abs(), places) } else { decimal(units.abs()) }
  if units < 0 { ['-'] + unsigned } else { unsigned }
}

pub spec fn with_point(size: Int, places: Int) -> [u8] {
  require size >= 0
  decreases places

  if places <= 0 { return decimal(size) + ['.'] }
  with_point(size / 10, places - 1) + [u8(48 + size % 10)]
}

// What's written means the number that it was written from.
pub proof fn written_is_exact(units: Int, places: Int) {
  require places >= 0

  spec word = written(units, places)
  claim means(word, units, places) and is_plain(word)

  size = units.abs()
  if places > 0 {
    point_splits_digits(size, places)
    text = with_point(size, places)
    point = text.size - places - 1
    plain_value(word, units < 0, text[..point], true, text[point + 1..])
  } else {
    decimal_back(size)
  }
}

// The value of a word that has no exponent.
pub proof fn plain_value(
  word: [u8],
  is_negative: Bool,
  whole: [u8],
  has_point: Bool,
  fraction: [u8],
) {
  spec unsigned = if has_point { whole + ['.'] + fraction } else { whole }
  spec size = value_of_digits(whole + fraction, 10)
  spec units = if is_negative { -size } else { size }

  require word == if is_negative { ['-'] + unsigned } else { unsigned }
  require are_digits(whole), are_digits(fraction), whole.size + fraction.size > 0
  require has_point or fraction.size == 0

  claim means(word, units, fraction.size) and is_plain(word)

  prove is_plain(word)
  prove word.find_in_or_end(ascii_set("eE")) == word.size
  prove word[Int(is_negative)..word.size] == unsigned and unsigned[0] >= '.'
}

proof fn point_splits_digits(size: Int, places: Int) {
  require size >= 0, places >= 0
  decreases places

  spec text = with_point(size, places)
  spec point = text.size - places - 1
  claim point > 0 and text[point] == '.'
  claim every i in 0..text.size { i == point or '0' <= text[i] <= '9' }
  claim point > 0 and value_of_digits(text[..point] + text[point + 1..], 10) == size

  if places > 0 { point_splits_digits(size / 10, places - 1) }
}

// Two values can be compared in any place that's as fine as both.
proof fn compare_in(a: Value, b: Value, places: Int) {
  require places >= a.places, places >= b.places
  claim is_same(a, b) == (a.units * pow10(places - a.places) == b.units * pow10(places - b.places))

  unfold is_same(a, b)
  if a.places <= b.places {
    pow10_of_sum(b.places - a.places, places - b.places)
  } else {
    pow10_of_sum(a.places - b.places, places - a.places)
  }
}

pub proof fn sameness_carries(a: Value, b: Value, c: Value) {
  require is_same(a, b)
  claim is_same(a, c) == is_same(b, c)

  finest = max(a.places, max(b.places, c.places))
  compare_in(a, b, finest)
  compare_in(a, c, finest)
  compare_in(b, c, finest)
}

// A word has only one value, whatever place that's counted in.
pub proof fn one_meaning(word: [u8], units: Int, places: Int, other: Int, other_places: Int) {
  require means(word, units, places)
  claim means(word, other, other_places)
    == (units * pow10(other_places - places) == other * pow10(places - other_places))

  (a, b) = (Value { units, places }, Value { units: other, places: other_places })
  if value_of(word) is some(value) { sameness_carries(value, a, b) }
}

pub proof fn zeros_multiply(digits: [u8], kept: Int) {
  require 0 <= kept <= digits.size, every i in kept..digits.size { digits[i] == '0' }
  decreases digits.size
  claim value_of_digits(digits, 10)
    == value_of_digits(digits[..kept], 10) * pow10(digits.size - kept)

  if kept < digits.size { zeros_multiply(digits[..digits.size - 1], kept) }
}
