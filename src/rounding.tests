import ./near_values

test "the coarse step is the largest that the tolerance allows" {
  steps = [0, 1, 2, 3, 4, 100].map(n => 1 << Limits { tolerance: n }.coarse_shift())
  expect steps == [1, 2, 4, 4, 8, 128]
}

test "refining passes over steps that get no closer" {
  limits = Limits { tolerance: 100 }
  expect limits.round(1101) == 1152 and limits.round(-1101) == -1152
  expect limits.refine(1101, 1152) == 1088
  expect limits.refine(1101, 1088) == 1104
  expect limits.refine(1101, 1104) == 1100
  expect limits.refine(1101, 1100) == 1101
}

test "a height isn't rounded to the mark for no data, or out of range" {
  limits = Limits { tolerance: 100, reserved: Reserved { exact: 0 } }
  expect limits.round(20) == 32 and limits.round(-1) == -1
  expect Limits { tolerance: max_height }.round(max_height) == 1 << 56
}

test "neither rounding nor refining lands on a near value" {
  limits = Limits {
    tolerance: 50,
    reserved: Reserved { near: near_values.of("9999").in_places(5) },
  }

  expect limits.round(999_900_060) == 999_900_064
  expect limits.round(999_899_951) == 999_899_936
  expect limits.refine(999_899_951, 999_899_936) == 999_899_951
}

test "a height gets the coarsest step that keeps it in its window" {
  limits = Limits { tolerance: 100 }
  expect limits.round(1101, Window { high: 1151 }) == 1088
  expect limits.refine(1101, 1152, Window { low: 1101 }) == 1104
  expect limits.round(1101, Window { low: 1101, high: 1101 }) == 1101
}

test "each refinement takes a smaller step, so the exact height is soon reached" (
  limits: Limits,
  height: Height,
) {
  var rounded = limits.round(height), count = 0
  while rounded != height {
    rounded = limits.refine(height, rounded)
    count += 1
    expect count <= limits.coarse_shift()
  }
}
