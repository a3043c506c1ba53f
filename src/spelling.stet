// What a decimal number's text means, in exact arithmetic. Only claims use this.

// The value is `units` / 10^`places`, and either may be negative.
pub spec data Value { units: Int, places: Int }

// `pow10` is 1 for a negative number, so only the coarser side is scaled.
pub spec fn is_same(a: Value, b: Value) -> Bool {
  opaque

  a.units * pow10(b.places - a.places) == b.units * pow10(a.places - b.places)
}

pub spec fn are_digits(text: [u8]) -> Bool {
  every c in text { '0' <= c <= '9' }
}

// A word is an optional sign, digits with an optional point, and an optional exponent of 64 bits.
pub spec fn value_of(word: [u8]) -> Value? {
  opaque

  mark = word.find_in_or_end(ascii_set("eE"))
  exponent = if mark == word.size { 0 } else { try parsed_int(word[mark + 1..]) }
  if not (Int.min_value() <= exponent <= Int.max_value()) { return none }
  has_sign = mark > 0 and (word[0] == '-' or word[0] == '+')
  (whole, fraction) = word[Int(has_sign)..mark].cut('.')
  digits = whole + (fraction else [])
  if digits.size == 0 or not are_digits(digits) { return none }
  size = value_of_digits(digits, 10)
  Value {
    units: if word[0] == '-' { -size } else { size },
    places: digits.size - whole.size - exponent,
  }
}

// Whether `word` stands for exactly `units` / 10^`places`.
pub spec fn means(word: [u8], units: Int, places: Int) -> Bool {
  opaque

  value_of(word) is some(value) and is_same(value, Value { units, places })
}

// Two values can be compared in any place that's as fine as both.
proof fn compare_in(a: Value, b: Value, places: Int) {
  require places >= a.places, places >= b.places
  claim is_same(a, b) == (a.units * pow10(places - a.places) == b.units * pow10(places - b.places))

  unfold is_same(a, b)
  if a.places <= b.places {
    pow10_of_sum(b.places - a.places, places - b.places)
  } else {
    pow10_of_sum(a.places - b.places, places - a.places)
  }
}

pub proof fn sameness_carries(a: Value, b: Value, c: Value) {
  require is_same(a, b)
  claim is_same(a, c) == is_same(b, c)

  finest = max(a.places, max(b.places, c.places))
  compare_in(a, b, finest)
  compare_in(a, c, finest)
  compare_in(b, c, finest)
}

// A word has only one value, whatever place that's counted in.
pub proof fn one_meaning(word: [u8], units: Int, places: Int, other: Int, other_places: Int) {
  require means(word, units, places)
  claim means(word, other, other_places)
    == (units * pow10(other_places - places) == other * pow10(places - other_places))

  (a, b) = (Value { units, places }, Value { units: other, places: other_places })
  unfold is_same(a, b)
  if value_of(word) is some(value) { sameness_carries(value, a, b) }
}

pub proof fn zeros_multiply(digits: [u8], kept: Int) {
  require 0 <= kept <= digits.size, every i in kept..digits.size { digits[i] == '0' }
  decreases digits.size
  claim value_of_digits(digits, 10)
    == value_of_digits(digits[..kept], 10) * pow10(digits.size - kept)

  if kept < digits.size { zeros_multiply(digits[..digits.size - 1], kept) }
}
