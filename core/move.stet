// Where each step takes a day of the endless calendar.

import time { DayNumber }
import ./calendar { Month }
import ./meaning { exact_follow, exact_months_later, exact_move }
import ./step { MonthOffset, Period, Step, Weekday, a_monday }
import ./wide { MoveDays, StepDay, divided, farthest, longest_move, step_limit }
import ./working { WorkingCalendar }

// Returns the day that the steps lead to, when each starts from the result of the one before.
pub fn follow(steps: [Step], start: DayNumber) -> i128 {
  claim never panics
  claim terminates
  claim result == exact_follow(steps, start)
  claim -farthest <= result <= farthest  // This leaves callers room for their own sums.

  var day: i128 = start
  for at, step in steps {
    // The day is where the steps so far lead, and it stays in range since each has a limit.
    invariant day == exact_follow(steps[..at], start)
    invariant -at * longest_move <= day - start <= at * longest_move

    day += days_to_move(step, day)  // A call of `moved` would take as long as a weekday move.
  }

  day
}

// Returns the day that one step leads to.
pub fn moved(step: Step, day: StepDay) -> i128 { day + days_to_move(step, day) }

// Returns how many days after `day` the step lands, which is negative if it's earlier.
inline fn days_to_move(step: Step, day: i128) -> MoveDays {
  proved require -step_limit <= day <= step_limit  // A StepDay would be tested at every step.

  claim never panics
  claim terminates
  claim day + result == exact_move(step, day)

  end = match step {
    :days(count) => return count
    :next(weekday) => return days_until(weekday, day, 1)
    :on_or_after(weekday) => return days_until(weekday, day, 0)
    :previous(weekday) => return days_until(weekday, day, -7)
    :on_or_before(weekday) => return days_until(weekday, day, -6)
    :months(count) => same_day_in(Month.of(day), day, count)
    :start_of(period) => start_of(period, day)
    :end_of(period) => end_of(period, day)
    :working_days(count, workdays) => workdays.counted(day, count)
    :following(workdays) => workdays.following(day)
    :preceding(workdays) => workdays.preceding(day)
    :modified_following(workdays) => modified_following(day, workdays)
    :months_end_to_end(count, workdays) => end_to_end(day, count, workdays)
  }

  Int(end - day)
}

// Returns the same day of another month, or its last if it's too short. `day` is in `month`.
inline fn same_day_in(month: Month, day: StepDay, count: MonthOffset) -> i128 {
  min(month.start(count) + (day - month.start()), month.start(count + 1) - 1)
}

fn start_of(period: Period, day: StepDay) -> i128 {
  month = Month.of(day)
  month.start(-(month.in_year() % period.months))
}

fn end_of(period: Period, day: StepDay) -> i128 {
  month = Month.of(day)
  month.start(period.months - month.in_year() % period.months) - 1
}

// Returns the fewest days, from `least` up, that take the day to this weekday.
inline fn days_until(weekday: Weekday, day: i128, least: Int) -> Int {
  (_, wait) = divided(a_monday + Int(weekday) - least - day, 7)
  least + wait
}

fn modified_following(day: StepDay, workdays: WorkingCalendar) -> i128 {
  claim never panics
  claim terminates
  claim result == exact_move(:modified_following(workdays), day)
  claim day - longest_move <= result <= day + longest_move

  following = workdays.following(day)
  proof meaning.following_is_in_month(workdays, day)
  is_in_month = following == day or following < Month.of(day).start(1)
  if is_in_month { following } else { workdays.preceding(day) }
}

fn end_to_end(day: StepDay, count: MonthOffset, workdays: WorkingCalendar) -> i128 {
  claim never panics
  claim terminates
  claim result == exact_move(:months_end_to_end(count, workdays), day)
  claim day - longest_move <= result <= day + longest_move

  month = Month.of(day)
  last = month.start(count + 1) - 1
  proof {
    meaning.month_reached(:months(count), day)
    meaning.modified_following_stops_at_month_end(workdays, exact_months_later(day, count))
  }

  if day != workdays.preceding(month.start(1) - 1) {
    following = workdays.following(same_day_in(month, day, count))
    if following <= last { return following }
  }

  // This is also where modified following turns back to.
  workdays.preceding(last)
}
