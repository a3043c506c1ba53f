// Reads and writes decimal numbers exactly, as a whole number of some decimal place.
import ./grid { Height, max_digits, max_height }

pub type Places = Int where 0 <= it <= max_digits

// The value is `units` / 10^`places`. `parse` uses as few places as it can.
pub data Number { units: Height, places: Places }

pub table Problem | message: LogLine {
  not_a_number    | "isn't a number"
  too_many_digits | "has more than 17 digits. Export the grid with fewer decimal places"
}

const powers_of_ten: List<Int> = List.filled_by(max_digits + 1, n => 10.pow(n))

// Accepts a sign, a decimal point and an exponent, as in -1.25e3.
pub fn parse(word: [u8]) -> Number fails Problem {
  (mantissa, exponent_text) = word.cut_in(ascii_set("eE"))
  exponent = if exponent_text is some(text) { text.to_int() else fail :not_a_number } else { 0 }
  unsigned = mantissa.strip_prefix("-") else mantissa.strip_prefix("+") else mantissa
  (whole, fraction_text) = unsigned.cut('.')
  fraction = fraction_text else []
  digits = concat([whole, fraction])
  if digits.is_empty() or not digits.all(c => c.is_digit()) { fail :not_a_number }

  significant = digits.trim_end_chars("0")
  if significant.is_empty() { return Number { units: 0, places: 0 } }
  size = significant.parse_digits_max(10, max_height) else fail :too_many_digits
  units = Height(if mantissa.starts_with("-") { -size } else { size })
  places = i128(significant.size - whole.size) - exponent
  if not (-max_digits <= places <= max_digits) { fail :too_many_digits }
  if places >= 0 { return Number { units, places: Places(Int(places)) } }
  Number { units: scale(units, Places(Int(-places))) else fail :too_many_digits, places: 0 }
}

// Returns the same value in units that are `extra` places finer, or none if that doesn't fit.
pub fn scale(units: Height, extra: Places) -> Height? {
  Height.of(try units.checked_mul(powers_of_ten[extra]))
}

// Writes exactly `places` digits after the point.
pub fn put(edit out: List<u8>, units: Height, places: Places) {
  var text = [u8(0); max_digits + 3], start = text.size, left = u64(units.abs())
  if places > 0 {
    for _ in 0..places {
      start -= 1
      text[start] = '0' + u8(left % 10)
      left /= 10
    }

    start -= 1
    text[start] = '.'
  }

  loop {
    start -= 1
    text[start] = '0' + u8(left % 10)
    left /= 10
    if left == 0 { break }
  }

  if units < 0 { out.push('-') }
  out.extend(text[start..])
}

pub Number is Shown {
  fn text(self) -> Text {
    var out = List<u8>()
    put(edit out, @units, @places)
    out.utf8_lossy()
  }
}
