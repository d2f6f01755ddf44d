// Lists of numbers in order, which is how a working calendar keeps its weekdays and its holidays.

// Returns how many of the numbers are less than the limit.
pub fn count_below(numbers: [Int], limit: i128) -> Int {
  numbers.partition_point(number => number < limit)
}

pub spec fn exact_below(numbers: [Int], limit: Int) -> Int {
  opaque

  numbers.count(number => number < limit)
}
