fn is_in_range(word: Str, no_data_word: Str) -> Bool {
  value = number.parse(word)
  of(no_data_word).has(value.units, value.places)
}

// These edges are at -9999.00048828125 and -9998.99951171875.
test "the range ends halfway to the next float, to the last digit" {
  expect is_in_range(each("-9999.0004882812499", "-9998.9995117187501"), "-9999")
  expect not is_in_range(each("-9999.0004882812501", "-9998.9995117187499"), "-9999")
}

test "a tie goes to the even float, and the range is narrower below a power of two" {
  expect is_in_range(each("16777215.5", "16777217"), "16777216")
  expect not is_in_range(each("16777215.4", "16777217.1"), "16777216")
  expect not is_in_range(each("16777217", "16777219"), "16777218")
}

test "a NODATA_value needn't be a height to have heights near it" {
  expect is_in_range("0", each("1e-50", "-1e-999")) and not is_in_range("1e-17", "1e-50")
  expect is_in_range("99999999999999999", "1e17") and is_in_range("-99999999999999999", "-1e17")
}

test "no height is near a NODATA_value that's beyond them all, or isn't a number" {
  declared = each("-3.4028234663852886e+38", "1e18", "1e39", "-1e999", "inf", "nan")
  expect not is_in_range(each("-99999999999999999", "0", "99999999999999999"), declared)
}
