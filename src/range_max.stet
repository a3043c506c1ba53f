// Finds the largest number in any stretch of a list, in time that grows with the log of its length.

// The numbers are the second half of `nodes`. Each node before them, but the first, has the larger
// of its two children, which are at twice its index and just after that.
pub type RangeMax { nodes: List<i128> }
  claim @nodes.size % 2 == 0 and are_parents(@nodes, 1)

spec fn are_parents(nodes: [i128], first: Int) -> Bool {
  every at in max(first, 1)..nodes.size / 2 { nodes[at] == max(nodes[2 * at], nodes[2 * at + 1]) }
}

pub spec fn RangeMax.numbers(self) -> [i128] { @nodes[@nodes.size / 2..] }

pub spec fn are_at_most(numbers: [i128], start: Int, end: Int, bound: Int) -> Bool {
  every at in 0..numbers.size {
    if start <= at < end { numbers[at] <= bound }
  }
}

pub fn of(numbers: [i128]) -> RangeMax {
  claim result.numbers() == numbers
  claim never panics

  var nodes = List.filled(numbers.size, i128(0))
  nodes.extend(numbers)
  for at in reverse 1..numbers.size { nodes[at] = max(nodes[2 * at], nodes[2 * at + 1]) }

  RangeMax { nodes }
}

pub fn RangeMax.largest(self, start: Size, end: Size) -> i128 {
  proved require start < end <= @numbers().size
  claim every bound: i128 {
    (result <= bound) == are_at_most(@numbers(), start, end, bound)
  }

  claim never panics
  claim terminates

  spec count = @nodes.size / 2
  var left = @nodes.size / 2 + start, right = @nodes.size / 2 + end, found = @nodes[left]
  while left < right {
    invariant 1 <= left and right <= @nodes.size
    invariant every bound: i128 {
      (found <= bound and are_at_most(@nodes, left, right, bound))
        == are_at_most(@nodes, count + start, count + end, bound)
    }

    decreases right

    // The nodes at each end may not share a parent with another in the stretch.
    found = max(found, max(@nodes[left], @nodes[right - 1]))
    (left, right) = ((left + 1) / 2, right / 2)
  }

  found
}
