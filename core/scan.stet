// Answers questions about a range of dates by trying each one. Rules with holidays need this for
// questions about every date too, since a holiday doesn't come again in the next cycle.

import time { Date, DayNumber }
import ./calendar { first_day, last_day }
import ./delay {
  Delay, Delays, covers, differ, exact_delay, familiar_start, has_result, merged, occurs, widened,
}
import ./move { follow }
import ./step { Step }

// Returns none if the steps take every date off the calendar. An example is from January 1, 2000 on
// if it can be.
pub fn delays(steps: [Step]) -> Delays? {
  claim never panics
  claim terminates
  claim if result is some(found) {
    occurs(steps, found.shortest) and occurs(steps, found.longest)
  }

  claim every start: Date {
    if has_result(steps, start) { covers(result, exact_delay(steps, start)) }
  }

  later = delays_between(steps, familiar_start, last_day)
  earlier = delays_between(steps, first_day, familiar_start - 1) else return later
  merged(preferred: later, other: earlier)
}

// Each delay comes with its earliest start. Returns none if no start has a result.
pub fn delays_between(steps: [Step], first: DayNumber, last: DayNumber) -> Delays? {
  claim never panics
  claim terminates
  claim are_delays_between(result, steps, first, last)

  var found: Delays? = none
  for day in first..last + 1 {
    invariant are_delays_between(found, steps, first, day - 1)

    end = end_from(steps, day) else continue
    found = widened(found, Delay { days: end - day, start: Date.from_day_number(day) })
  }

  found
}

// Returns a date for which two lists of steps give different results, if there is one. It's from
// January 1, 2000 on if it can be.
pub fn find_difference(left: [Step], right: [Step]) -> Date? {
  claim never panics
  claim terminates
  claim if result is some(start) { differ(left, right, start) }
  claim if result is none {
    every start: Date { not differ(left, right, start) }
  }

  find_difference_between(left, right, familiar_start, last_day)
    else find_difference_between(left, right, first_day, familiar_start - 1)
}

// Returns the earliest start for which two lists of steps give different results, if there is one.
pub fn find_difference_between(
  left: [Step],
  right: [Step],
  first: DayNumber,
  last: DayNumber,
) -> Date? {
  claim never panics
  claim terminates
  claim if result is some(start) {
    is_between(start, first, last) and differ(left, right, start)
  }

  claim every start: Date {
    if is_between(start, first, last) and differ(left, right, start) {
      result is some(found) and time.epoch_day(found) <= time.epoch_day(start)
    }
  }

  if left == right { return none }
  for day in first..last + 1 {
    // This is why the first difference to be found is the earliest.
    invariant every start: Date {
      if is_between(start, first, day - 1) { not differ(left, right, start) }
    }

    if end_from(left, day) != end_from(right, day) { return Date.from_day_number(day) }
  }

  none
}

// Returns none if the steps end off the calendar.
fn end_from(steps: [Step], day: DayNumber) -> DayNumber? { DayNumber.of(follow(steps, day)) }

// The claims above are written in terms of these definitions.

// Both delays are real ones, they enclose all the others, and no earlier start has either.
spec fn are_delays_between(found: Delays?, steps: [Step], first: Int, last: Int) -> Bool {
  ends = found else return every start: Date {
    not (is_between(start, first, last) and has_result(steps, start))
  }

  occurs(steps, ends.shortest)
    and is_between(ends.shortest.start, first, last)
    and occurs(steps, ends.longest)
    and is_between(ends.longest.start, first, last)
    and every start: Date {
      if is_between(start, first, last) and has_result(steps, start) {
        day = time.epoch_day(start)
        days = exact_delay(steps, start)
        covers(found, days)
          and (days > ends.shortest.days or time.epoch_day(ends.shortest.start) <= day)
          and (days < ends.longest.days or time.epoch_day(ends.longest.start) <= day)
      }
    }
}

spec fn is_between(date: Date, first: Int, last: Int) -> Bool {
  first <= time.epoch_day(date) <= last
}
