// Reads and writes decimal numbers exactly, as a whole number of some decimal place.
import ./grid { Height, max_digits, max_height }
import ./spelling { means, value_of, with_point, written }

pub type Places = Int where 0 <= it <= max_digits

// The value is `units` / 10^`places`. `parse` uses as few places as it can.
pub data Number { units: Height, places: Places }

pub const export_advice = "Export the grid with 9 decimal places, or as many as fit"

pub table Problem | message: Text {
  not_a_number    | "isn't a number"
  too_many_digits | "has more than {max_digits} digits. {export_advice}"
}

const powers_of_ten: List<Int> = List.filled_by(max_digits + 1, n => 10.pow(n))

// Accepts a sign, a decimal point and an exponent, as in -1.25e3.
pub fn parse(word: [u8]) -> Number fails Problem {
  claim if succeeds { means(word, result.units, result.places) }
  claim if succeeds { result.places == 0 or result.units % 10 != 0 }
  claim (fails :not_a_number) == (value_of(word) is none)

  // A word is only refused if no Number has its value.
  claim if fails { is_no_number(word) }

  (mantissa, exponent_text) = word.cut_in(ascii_set("eE"))
  exponent = if exponent_text is some(text) { text.to_int() else fail :not_a_number } else { 0 }
  unsigned = mantissa.strip_prefix("-") else mantissa.strip_prefix("+") else mantissa
  (whole, fraction_text) = unsigned.cut('.')
  fraction = fraction_text else []
  digits = concat([whole, fraction])
  if digits.is_empty() or not digits.all(c => c.is_digit()) { fail :not_a_number }

  significant = digits.trim_end_chars("0")
  spec sign = if mantissa.starts_with("-") { -1 } else { 1 }
  spec (full, short) = (value_of_digits(digits, 10), value_of_digits(significant, 10))
  spec (most, fewest) = (fraction.size - exponent, significant.size - whole.size - exponent)
  proof {
    prove value_of(word) == spelling.Value { units: sign * full, places: most }
    spelling.zeros_multiply(digits, significant.size)
    spelling.one_meaning(word, sign * full, most, sign * short, fewest)
    spelling.one_meaning(word, sign * short, fewest, sign * short * pow10(-fewest), 0)
    if significant.size > 0 { fits_only_if(word, sign * short, fewest) }
  }

  if significant.is_empty() { return Number { units: 0, places: 0 } }
  size = significant.parse_digits_max(10, max_height) else fail :too_many_digits
  units = Height(if mantissa.starts_with("-") { -size } else { size })
  places = i128(significant.size - whole.size) - exponent
  if not (-max_digits <= places <= max_digits) { fail :too_many_digits }
  if places >= 0 { return Number { units, places: Places(Int(places)) } }
  Number { units: scale(units, Places(Int(-places))) else fail :too_many_digits, places: 0 }
}

pub spec fn is_no_number(word: [u8]) -> Bool {
  opaque

  every units: Height {
    every places: Places { not means(word, units, places) }
  }
}

// A value with no trailing zero can't be written in fewer digits or fewer places.
proof fn fits_only_if(word: [u8], shortest: Int, fewest: Int) {
  require means(word, shortest, fewest), shortest % 10 != 0

  spec fits = -max_digits <= fewest <= max_digits
    and shortest.abs() <= (shortest * pow10(-fewest)).abs() <= max_height
  claim fits or is_no_number(word)

  prove every units: Height {
    every places: Places {
      if means(word, units, places) { fits }
    }
  } by {
    spelling.one_meaning(word, shortest, fewest, units, places)
    pow10_grows(-fewest, places - fewest)
    if -fewest > max_digits { pow10_grows(max_digits, -fewest) }
  }
}

// What `parse` found can be counted in finer places, but not in coarser ones.
pub proof fn only_finer(word: [u8], found: Number, units: Int, places: Places) {
  require means(word, found.units, found.places), found.places == 0 or found.units % 10 != 0
  claim means(word, units, places)
    == (places >= found.places and units == found.units * pow10(places - found.places))

  spelling.one_meaning(word, found.units, found.places, units, places)
}

// Returns the same value in units that are `extra` places finer, or none if that doesn't fit.
pub fn scale(units: Height, extra: Places) -> Height? {
  claim (result is not none) == ((units * pow10(extra)).abs() <= max_height)
  claim if result is some(scaled) { scaled == units * pow10(extra) }

  Height.of(try units.checked_mul(powers_of_ten[extra]))
}

// Returns the same value in units of 10^-17, in which any two numbers can be compared.
pub fn in_finest_units(units: Height, places: Places) -> i128 {
  claim result == units * pow10(max_digits - places)

  i128(units) * powers_of_ten[max_digits - places]
}

// Returns the same value in as few places as it can have.
pub fn Number.shortest(self) -> Number {
  claim result.places <= @places and result.units * pow10(@places - result.places) == @units
  claim result.places == 0 or result.units % 10 != 0

  var units = @units, places = @places
  while places > 0 and units % 10 == 0 { (units, places) = (units / 10, places - 1) }
  Number { units, places }
}

// Writes exactly `places` digits after the point.
pub fn put(edit out: List<u8>, units: Height, places: Places) {
  claim out == old out + written(units, places)

  var text = [u8(0); max_digits + 3], start = text.size, left = u64(units.abs())
  if places > 0 {
    for _done in 0..places {
      invariant start == text.size - _done
      invariant with_point(Int(left), places - _done) + text[start..]
        == with_point(units.abs(), places)

      start -= 1
      text[start] = '0' + u8(left % 10)
      left /= 10
    }

    start -= 1
    text[start] = '.'
  }

  spec unsigned = if places > 0 { with_point(units.abs(), places) } else { decimal(units.abs()) }
  loop {
    invariant 0 <= start <= text.size and decimal(Int(left)) + text[start..] == unsigned

    start -= 1
    text[start] = '0' + u8(left % 10)
    left /= 10
    if left == 0 { break }
  }

  if units < 0 { out.push('-') }
  out.extend(text[start..])
}

pub Number is Shown {
  fn text(self) -> Text {
    var out = List<u8>()
    put(edit out, @units, @places)
    out.utf8_lossy()
  }
}
