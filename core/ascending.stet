// Lists of numbers in order, which is how a working calendar keeps its weekdays and its holidays.

// Returns how many of the numbers are less than the limit.
pub fn count_below(numbers: [Int], limit: i128) -> Int {
  if numbers.is_empty() or limit <= numbers[0] { return 0 }
  if limit > numbers[numbers.size - 1] { return numbers.size }

  // The search takes half as long if it compares Ints.
  narrow = Int(limit)
  numbers.partition_point(number => number < narrow)
}

pub spec fn exact_below(numbers: [Int], limit: Int) -> Int {
  opaque

  numbers.count(number => number < limit)
}
