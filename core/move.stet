// Where each step takes a day of the endless calendar.

import time { DayNumber }
import ./calendar { Month }
import ./meaning { exact_follow, exact_months_later, exact_move }
import ./step { DayOffset, MonthOffset, Period, Step, Weekday, a_monday }
import ./wide { StepDay, divided, farthest, longest_move, step_limit }
import ./working { WorkingCalendar }

// Returns the day that the steps lead to, when each starts from the result of the one before.
pub fn follow(steps: [Step], start: DayNumber) -> i128 {
  claim never panics
  claim terminates
  claim result == exact_follow(steps, start)
  claim -farthest <= result <= farthest  // This leaves callers room for their own sums.

  var day: i128 = start
  for at, step in steps {
    invariant day == exact_follow(steps[..at], start)
    invariant (day - start).abs() <= at * longest_move

    day = moved(step, day)
  }

  day
}

// Returns the day that one step leads to. It's inline, and has no StepDay to test in a development
// build, since either would add a quarter to the time of a weekday move.
pub inline fn moved(step: Step, day: i128) -> i128 {
  proved require -step_limit <= day <= step_limit

  claim never panics
  claim terminates
  claim result == exact_move(step, day)
  claim (result - day).abs() <= longest_move

  match step {
    :days(count) => day + count
    :months(count) => same_day_in(Month.of(day), day, count)
    :start_of(period) => period_start(period, day, 0)
    :end_of(period) => period_start(period, day, period.months) - 1
    :next(weekday) => first_from(day + 1, weekday)
    :on_or_after(weekday) => first_from(day, weekday)
    :previous(weekday) => first_from(day - 7, weekday)
    :on_or_before(weekday) => first_from(day - 6, weekday)
    :working_days(count, workdays) => count_from(day, count, workdays)
    :following(workdays) => count_from(day, 0, workdays)
    :preceding(workdays) => count_from(day + 1, -1, workdays)
    :modified_following(workdays) => modified_following(day, workdays)
    :months_end_to_end(count, workdays) => end_to_end(day, count, workdays)
  }
}

// Returns the same day of another month, or its last if it's too short. `day` is in `month`.
inline fn same_day_in(month: Month, day: StepDay, count: MonthOffset) -> i128 {
  min(month.start(count) + (day - month.start()), month.start(count + 1) - 1)
}

// Returns the first day of the period that a day is in, or of a month that's `months` later.
fn period_start(period: Period, day: StepDay, months: MonthOffset) -> i128 {
  month = Month.of(day)
  month.start(months - month.in_year() % period.months)
}

// Returns the first day that falls on this weekday, and isn't before `earliest`.
inline fn first_from(earliest: i128, weekday: Weekday) -> i128 {
  (_, wait) = divided(a_monday + Int(weekday) - earliest, 7)
  earliest + wait
}

fn modified_following(day: StepDay, workdays: WorkingCalendar) -> i128 {
  following = count_from(day, 0, workdays)
  proof meaning.following_is_in_month(workdays, day)
  is_in_month = following == day or following < Month.of(day).start(1)
  if is_in_month { following } else { count_from(day + 1, -1, workdays) }
}

fn end_to_end(day: StepDay, count: MonthOffset, workdays: WorkingCalendar) -> i128 {
  claim never panics
  claim terminates
  claim result == exact_move(:months_end_to_end(count, workdays), day)
  claim (result - day).abs() <= longest_move

  month = Month.of(day)
  end = month.start(count + 1)
  proof {
    meaning.month_reached(:months(count), day)
    meaning.modified_following_stops_at_month_end(workdays, exact_months_later(day, count))
  }

  if day != count_from(month.start(1), -1, workdays) {
    following = count_from(same_day_in(month, day, count), 0, workdays)
    if following < end { return following }
  }

  // This is also where modified following turns back to.
  count_from(end, -1, workdays)
}

fn count_from(day: i128, count: DayOffset, workdays: WorkingCalendar) -> i128 {
  day + workdays.distance(day, count)
}
