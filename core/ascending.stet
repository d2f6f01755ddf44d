// Lists of numbers in order, which is how a working calendar keeps its weekdays and its holidays.

// Returns how many of the numbers are less than the limit.
pub fn count_below(numbers: [Int], limit: i128) -> Size {
  proved require never_falls(numbers)

  claim never panics
  claim terminates
  claim result == exact_below(numbers, limit)

  proof lower_ones_come_first(numbers, limit)
  if numbers.is_empty() or limit <= numbers[0] { return 0 }
  if limit > numbers[numbers.size - 1] { return numbers.size }

  // The search takes half as long if it compares Ints.
  narrow = Int(limit)
  numbers.partition_point(number => number < narrow)
}

// Does the same, with no search if the guess is right.
pub fn count_below_from_guess(numbers: [Int], limit: i128, guess: Size) -> Size {
  proved require never_falls(numbers)
  require guess <= numbers.size

  claim never panics
  claim terminates
  claim result == exact_below(numbers, limit)

  proof lower_ones_come_first(numbers, limit)
  is_too_high = guess > 0 and numbers[guess - 1] >= limit
  is_too_low = guess < numbers.size and numbers[guess] < limit
  if is_too_high or is_too_low { count_below(numbers, limit) } else { guess }
}

pub spec fn exact_below(numbers: [Int], limit: Int) -> Int {
  opaque

  claim 0 <= result <= numbers.size

  numbers.count(number => number < limit)
}

pub spec fn never_falls(numbers: [Int]) -> Bool {
  every j in 0..numbers.size {
    every i in 0..j { numbers[i] <= numbers[j] }
  }
}

pub spec fn rises(numbers: [Int]) -> Bool {
  every j in 0..numbers.size {
    every i in 0..j { numbers[i] < numbers[j] }
  }
}

pub proof fn lower_ones_come_first(numbers: [Int], limit: Int) {
  require never_falls(numbers)

  claim every i in 0..numbers.size { (numbers[i] < limit) == (i < exact_below(numbers, limit)) }

  if numbers.size > 0 { lower_ones_come_first(numbers[..numbers.size - 1], limit) }
}

pub proof fn each_is_counted_once(numbers: [Int], limit: Int) {
  require rises(numbers)

  claim exact_below(numbers, limit + 1) == exact_below(numbers, limit) + Int(numbers.has(limit))

  if numbers.size > 0 { each_is_counted_once(numbers[..numbers.size - 1], limit) }
}

pub proof fn rises_by_at_least_one(numbers: [Int], i: Int, j: Int) {
  require rises(numbers) and 0 <= i <= j < numbers.size

  claim numbers[j] - numbers[i] >= j - i
  decreases j - i

  if i < j { rises_by_at_least_one(numbers, i, j - 1) }
}
