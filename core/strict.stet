// Finds out whether a result rests only on the years that its calendars list.

part proofs/strict

import time { DayNumber }
import ./meaning { AnyDay, exact_follow, exact_move }
import ./move { moved }
import ./step { Step, calendar_of }
import ./wide { longest_move }
import ./working { exact_lists }

// Whether each working-day step starts and lands in the listed years of its own calendar.
pub fn stays_listed(steps: [Step], start: DayNumber) -> Bool {
  claim never panics
  claim terminates
  claim result == exact_stays_listed(steps, start)

  var day: i128 = start
  for at, step in steps {
    invariant day == exact_follow(steps[..at], start) and exact_stays_listed(steps[..at], start)
    invariant (day - start).abs() <= at * longest_move

    landed = moved(step, day)
    if calendar_of(step) is some(workdays)
        and not (workdays.lists(day) and workdays.lists(landed)) {
      return false
    }

    day = landed
  }

  true
}

// The claims above are written in terms of these definitions.

pub spec fn exact_stays_listed(steps: [Step], start: Int) -> Bool {
  last = steps.last() else return true
  others = steps[..steps.size - 1]
  exact_stays_listed(others, start) and is_listed_move(last, exact_follow(others, start))
}

pub spec fn is_listed_move(step: Step, day: Int) -> Bool {
  workdays = calendar_of(step) else return true
  exact_lists(workdays, day) and exact_lists(workdays, exact_move(step, day))
}

pub spec fn are_refused_alike(left: [Step], right: [Step]) -> Bool {
  every day: AnyDay {
    exact_stays_listed(left, day.number) == exact_stays_listed(right, day.number)
  }
}

// Such steps are never refused.
pub spec fn has_no_calendar(steps: [Step]) -> Bool {
  every step in steps { calendar_of(step) is none }
}
