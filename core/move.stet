// Where each step takes a day of the endless calendar.

import time { DayNumber }
import ./calendar { Month }
import ./meaning { exact_follow, exact_months_later, exact_move }
import ./step { MonthOffset, Period, Step, Weekday, a_monday }
import ./wide { StepDay, divided, farthest, longest_move, step_limit }
import ./working { WorkingCalendar }

// Returns the day that the steps lead to, when each starts from the result of the one before.
pub fn follow(steps: [Step], start: DayNumber) -> i128 {
  claim never panics
  claim terminates
  claim result == exact_follow(steps, start)
  claim -farthest <= result <= farthest  // This leaves callers room for their own sums.

  var day: i128 = start
  for at, step in steps {
    invariant day == exact_follow(steps[..at], start)
    invariant -at * longest_move <= day - start <= at * longest_move

    day = moved(step, day)
  }

  day
}

// Returns the day that one step leads to. It's inline, and has no StepDay to test, since a call or
// a test takes nearly as long as a weekday move.
pub inline fn moved(step: Step, day: i128) -> i128 {
  proved require -step_limit <= day <= step_limit

  claim never panics
  claim terminates
  claim result == exact_move(step, day)
  claim day - longest_move <= result <= day + longest_move

  match step {
    :days(count) => day + count
    :months(count) => same_day_in(Month.of(day), day, count)
    :start_of(period) => period_start(period, day, 0)
    :end_of(period) => period_start(period, day, period.months) - 1
    :next(weekday) => first_from(day, 1, weekday)
    :on_or_after(weekday) => first_from(day, 0, weekday)
    :previous(weekday) => first_from(day, -7, weekday)
    :on_or_before(weekday) => first_from(day, -6, weekday)
    :working_days(count, workdays) => workdays.counted(day, count)
    :following(workdays) => workdays.following(day)
    :preceding(workdays) => workdays.preceding(day)
    :modified_following(workdays) => modified_following(day, workdays)
    :months_end_to_end(count, workdays) => end_to_end(day, count, workdays)
  }
}

// Returns the same day of another month, or its last if it's too short. `day` is in `month`.
inline fn same_day_in(month: Month, day: StepDay, count: MonthOffset) -> i128 {
  min(month.start(count) + (day - month.start()), month.start(count + 1) - 1)
}

// Returns the first day of the period that a day is in, or of a month that's `months` later.
fn period_start(period: Period, day: StepDay, months: MonthOffset) -> i128 {
  month = Month.of(day)
  month.start(months - month.in_year() % period.months)
}

// Returns the first day that falls on this weekday, and is at least `days` after `day`.
inline fn first_from(day: i128, days: Int, weekday: Weekday) -> i128 {
  (_, wait) = divided(a_monday + Int(weekday) - days - day, 7)
  day + (days + wait)
}

fn modified_following(day: StepDay, workdays: WorkingCalendar) -> i128 {
  claim never panics
  claim terminates
  claim result == exact_move(:modified_following(workdays), day)
  claim day - longest_move <= result <= day + longest_move

  following = workdays.following(day)
  proof meaning.following_is_in_month(workdays, day)
  is_in_month = following == day or following < Month.of(day).start(1)
  if is_in_month { following } else { workdays.preceding(day) }
}

fn end_to_end(day: StepDay, count: MonthOffset, workdays: WorkingCalendar) -> i128 {
  claim never panics
  claim terminates
  claim result == exact_move(:months_end_to_end(count, workdays), day)
  claim day - longest_move <= result <= day + longest_move

  month = Month.of(day)
  last = month.start(count + 1) - 1
  proof {
    meaning.month_reached(:months(count), day)
    meaning.modified_following_stops_at_month_end(workdays, exact_months_later(day, count))
  }

  if day != workdays.preceding(month.start(1) - 1) {
    following = workdays.following(same_day_in(month, day, count))
    if following <= last { return following }
  }

  // This is also where modified following turns back to.
  workdays.preceding(last)
}
