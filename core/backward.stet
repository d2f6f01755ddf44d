// Runs steps backward. No step takes a later day to an earlier result, so the days that lead to one
// target are consecutive, and a binary search finds where they begin and end.

import time { Date, DayNumber }
import ./calendar { first_day, last_day }
import ./step { Step, exact_follow, follow }

// Lists the dates from which the steps lead to the target, earliest first.
pub fn starts_for(steps: [Step], target: DayNumber) -> List<Date> {
  claim never panics
  claim terminates
  claim every start: Date {
    result.has(start) == (exact_follow(steps, time.epoch_day(start)) == target)
  }

  claim every i in 1..result.size {
    time.epoch_day(result[i]) == time.epoch_day(result[i - 1]) + 1
  }

  first = first_to_reach(steps, target)
  end = first_to_reach(steps, target + 1)
  prove every start: Date { first_day <= time.epoch_day(start) <= last_day }

  if first >= end { return [] }
  Date.from_day_number(first).through(Date.from_day_number(end - 1))
}

// Returns the first day of a Date that leads to the target or beyond, or else last_day + 1.
fn first_to_reach(steps: [Step], target: Int) -> Int {
  claim never panics
  claim terminates
  claim first_day <= result <= last_day + 1
  claim every day in first_day..=last_day {
    (exact_follow(steps, day) >= target) == (day >= result)
  } by {
    step.follow_keeps_order(steps, day, result - 1)
    step.follow_keeps_order(steps, result, day)
  }

  var low = first_day, high = last_day + 1
  while low < high {
    invariant low == first_day or exact_follow(steps, low - 1) < target
    invariant high == last_day + 1 or exact_follow(steps, high) >= target
    decreases high - low

    middle = low + (high - low) / 2
    if follow(steps, middle) < target { low = middle + 1 } else { high = middle }
  }

  low
}
