test "each way to spell a number" {
  expect parse("12") == Number { units: 12, places: 0 }
  expect parse("-0.050") == Number { units: -5, places: 2 }
  expect parse("+.5") == Number { units: 5, places: 1 }
  expect parse("300.") == Number { units: 300, places: 0 }
  expect parse("1.25E+3") == Number { units: 1250, places: 0 }
  expect parse("125e-05") == Number { units: 125, places: 5 }
  expect parse("-0.0e999") == Number { units: 0, places: 0 }
  expect parse("000000000000000000001.50000000000000000000") == Number { units: 15, places: 1 }
}

test "other words are refused" {
  word = each("", "-", ".", "1.2.3", "--1", "-+1", "1e", "e1", "1e1.5", "1,5", "nan", "inf", "0x1")
  expect parse(word) fails :not_a_number
}

test "a number is never rounded to make it fit" {
  expect parse("99999999999999999").units == max_height
  expect parse("1e-17") == Number { units: 1, places: 17 }
  word = each("1e17", "1e-18", "12.340000152587890625", "1e-9223372036854775808")
  expect parse(word) fails :too_many_digits
}

test "writing keeps every place" {
  expect "{Number { units: -5, places: 3 }}" == "-0.005"
  expect "{Number { units: 1200, places: 2 }}" == "12.00"
  expect "{Number { units: 0, places: 0 }}" == "0"
}

test "what's written reads back as the same value" (number: Number) {
  back = parse("{number}")
  expect scale(back.units, number.places - back.places) == number.units
}

test "a number's shortest form is the one that reading gives" (units: i16, places: Places) {
  number = Number { units: Int(units) * each(1, 10, 1000), places }
  expect number.shortest() == parse("{number}")
}
