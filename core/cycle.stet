// Answers questions about every date by trying one 400-year cycle. Steps without holidays move a
// date by as many days as they move the same date of any other cycle, so each day stands for 25
// dates.

import time { Date, DayNumber }
import ./calendar { cycle_days, first_day, last_day }
import ./delay {
  Delay, Delays, covers, differ, exact_delay, familiar_start, has_result, has_room, occurs, widened,
}
import ./meaning { exact_follow }
import ./move { follow }
import ./step { DayOffset, Step, has_holidays }

// Any cycle would do, and this one gives the examples that are preferred.
const cycle_start = familiar_start
const cycle_end = cycle_start + cycle_days

type CycleDay = Int where cycle_start <= it < cycle_end

// Returns none if the steps take every date off the calendar.
pub fn delays(steps: [Step]) -> Delays? {
  proved require not has_holidays(steps)

  claim never panics
  claim terminates
  claim if result is some(found) {
    occurs(steps, found.shortest) and occurs(steps, found.longest)
  }

  claim every start: Date {
    if has_result(steps, start) { covers(result, exact_delay(steps, start)) }
  }

  var found: Delays? = none
  for day in cycle_start..cycle_end {
    // Both delays are real ones, and they enclose the delay of every date that's been tried.
    invariant if found is some(ends) {
      occurs(steps, ends.shortest) and occurs(steps, ends.longest)
    }

    invariant every start: Date {
      if cycle_day(start) < day and has_result(steps, start) {
        covers(found, exact_delay(steps, start))
      }
    }

    delay = delay_on(steps, day) else continue
    found = widened(found, delay)
  }

  found
}

// Returns the delay of the dates that a day stands for, or none if none of them has a result.
fn delay_on(steps: [Step], day: CycleDay) -> Delay? {
  proved require not has_holidays(steps)

  claim never panics
  claim terminates
  claim if result is some(delay) { occurs(steps, delay) }
  claim every start: Date {
    if cycle_day(start) == day and has_result(steps, start) {
      result is some(delay) and delay.days == exact_delay(steps, start)
    }
  }

  days = days_moved(steps, day)
  start = try date_with_room(day, days)
  Delay { days: Int(days), start }
}

// Returns a date for which two lists of steps give different results, if there is one.
pub fn find_difference(left: [Step], right: [Step]) -> Date? {
  proved require not has_holidays(left) and not has_holidays(right)

  claim never panics
  claim terminates
  claim if result is some(start) { differ(left, right, start) }
  claim if result is none {
    every start: Date { not differ(left, right, start) }
  }

  if left == right { return none }
  for day in cycle_start..cycle_end {
    invariant every start: Date {
      if cycle_day(start) < day { not differ(left, right, start) }
    }

    if difference_on(left, right, day) is some(start) { return start }
  }

  none
}

fn difference_on(left: [Step], right: [Step], day: CycleDay) -> Date? {
  proved require not has_holidays(left) and not has_holidays(right)

  claim never panics
  claim terminates
  claim if result is some(start) { differ(left, right, start) }
  claim if result is none {
    every start: Date {
      if cycle_day(start) == day { not differ(left, right, start) }
    }
  }

  left_days = days_moved(left, day)
  right_days = days_moved(right, day)
  if left_days == right_days { return none }

  // If both results were off the calendar, the caller would see no difference.
  date_with_room(day, left_days) else date_with_room(day, right_days)
}

fn days_moved(steps: [Step], day: CycleDay) -> i128 {
  proved require not has_holidays(steps)

  claim never panics
  claim terminates
  claim every start: Date {
    if cycle_day(start) == day { exact_delay(steps, start) == result }
  } by {
    delay_repeats(steps, start)
  }

  follow(steps, day) - day
}

// Of the dates that a day stands for, returns the nearest that can move by `days` and still be a
// Date. That's the day itself, unless it has to move by thousands of years.
fn date_with_room(day: CycleDay, days: i128) -> Date? {
  claim never panics
  claim terminates
  claim if result is some(start) { cycle_day(start) == day and has_room(start, days) }
  claim if result is none {
    every start: Date { not (cycle_day(start) == day and has_room(start, days)) }
  }

  // No two Dates are further apart than a day offset.
  end = day + try DayOffset.of(days)
  cycles = if end < first_day {
    (first_day - end).ceil_div(cycle_days)
  } else if end > last_day {
    (last_day - end).floor_div(cycle_days)
  } else {
    0
  }

  start = try DayNumber.of(day + cycles * cycle_days)
  Date.from_day_number(start)
}

// The day that stands for a date.
spec fn cycle_day(date: Date) -> Int {
  cycle_start + (time.epoch_day(date) - cycle_start).floor_mod(cycle_days)
}

proof fn delay_repeats(steps: [Step], start: Date) {
  require not has_holidays(steps)

  claim exact_delay(steps, start) == exact_follow(steps, cycle_day(start)) - cycle_day(start)

  cycles = (time.epoch_day(start) - cycle_start).floor_div(cycle_days)
  meaning.follow_repeats(steps, cycle_day(start), cycles)
}
