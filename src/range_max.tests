test "matches a plain search of every stretch" (numbers: List<i128>) {
  few = numbers.first_items(40)
  tree = of(few)
  for end in 1..=few.size {
    for start in 0..end { expect tree.largest(start, end) == few[start..end].max() }
  }
}
