// Finds the largest number in any stretch of a list, in time that grows with the log of its length.

// The numbers are the second half of `nodes`. Each node before them, but the first, has the larger
// of its two children, which are at twice its place and just after that.
pub type RangeMax { nodes: List<i128> }

pub fn of(numbers: [i128]) -> RangeMax {
  var nodes = List.filled(numbers.size, i128(0))
  nodes.extend(numbers)
  for at in reverse 1..numbers.size { nodes[at] = max(nodes[2 * at], nodes[2 * at + 1]) }
  RangeMax { nodes }
}

pub fn RangeMax.largest(self, start: Size, end: Size) -> i128 {
  var left = @nodes.size / 2 + start, right = @nodes.size / 2 + end, found = @nodes[left]
  while left < right {
    // The nodes at each end may not share a parent with another in the stretch.
    found = max(found, max(@nodes[left], @nodes[right - 1]))
    (left, right) = ((left + 1) / 2, right / 2)
  }

  found
}
