// Numbers for new stores and items.

// This is one more than the highest number that's taken. A restored file may have taken the highest
// that there is, and then it's the first free one from 1.
pub fn unused(taken: [Int]) -> Int {
  claim not taken.has(result)
  claim never panics

  if (taken.max() else 0).checked_add(1) is some(next) { return next }
  in_order = taken.sorted()
  var free = 1
  for at, id in in_order {
    invariant not in_order[..at].has(free)

    if id == free { free += 1 }
  }

  free
}

expect unused([]) == 1
expect unused([7, 2]) == 8
expect unused([2, Int.max_value(), -5, 4, 1]) == 3
