// Answers questions about every date by trying each one. Rules with holidays need this, since a
// holiday doesn't come again in the next cycle.
//
// The dates take turns from January 1, 2000 to the last one, and then from the first, so that the
// example that's found first is the one to show.

import time { Date, DayNumber }
import ./calendar { date_count, last_day }
import ./cycle {
  Delay, Delays, covers, cycle_start, differ, exact_delay, has_result, occurs, widened,
}
import ./step { Step, follow }

type Turn = Int where 0 <= it < date_count

// Returns none if the steps take every date off the calendar.
pub fn delays(steps: [Step]) -> Delays? {
  claim never panics
  claim terminates
  claim if result is some(found) {
    occurs(steps, found.shortest) and occurs(steps, found.longest)
  }

  claim every start: Date {
    if has_result(steps, start) { covers(result, exact_delay(steps, start)) }
  }

  var found: Delays? = none
  for turn in 0..date_count {
    invariant if found is some(ends) {
      occurs(steps, ends.shortest) and occurs(steps, ends.longest)
    }

    invariant every start: Date {
      if turn_of(start) < turn and has_result(steps, start) {
        covers(found, exact_delay(steps, start))
      }
    }

    day = day_at(turn)
    end = end_from(steps, day) else continue
    found = widened(found, Delay { days: end - day, start: Date.from_day_number(day) })
  }

  found
}

// Returns a date for which two lists of steps give different results, if there is one.
pub fn find_difference(left: [Step], right: [Step]) -> Date? {
  claim never panics
  claim terminates
  claim if result is some(start) { differ(left, right, start) }
  claim if result is none {
    every start: Date { not differ(left, right, start) }
  }

  if left == right { return none }
  for turn in 0..date_count {
    invariant every start: Date {
      if turn_of(start) < turn { not differ(left, right, start) }
    }

    day = day_at(turn)
    if end_from(left, day) != end_from(right, day) { return Date.from_day_number(day) }
  }

  none
}

fn day_at(turn: Turn) -> DayNumber {
  day = cycle_start + turn
  if day <= last_day { day } else { day - date_count }
}

// Returns none if the steps end off the calendar.
fn end_from(steps: [Step], day: DayNumber) -> DayNumber? { DayNumber.of(follow(steps, day)) }

spec fn turn_of(date: Date) -> Int {
  day = time.epoch_day(date)
  if day >= cycle_start { day - cycle_start } else { day - cycle_start + date_count }
}
