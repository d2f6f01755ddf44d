// Where each step takes a day of the endless calendar.

import time { DayNumber }
import ./calendar { NearDay, cycle_days, month_of, month_start }
import ./meaning { exact_follow, exact_months_later, exact_move }
import ./step { DayOffset, MonthOffset, Period, Step, Weekday, a_monday }
import ./working { WorkingCalendar }

// Returns the day that the steps lead to, when each starts from the result of the one before.
//
// Enough steps could go further than an Int can count. So a day that leaves a Date's range is
// brought back by whole cycles, which make no difference to months or weekdays, and those are added
// again at the end.
pub fn follow(steps: [Step], start: DayNumber) -> i128 {
  claim never panics
  claim terminates
  claim result == exact_follow(steps, start)
  claim -(1 << 80) <= result <= 1 << 80  // This leaves callers room for their own sums.

  var day: DayNumber = start, cycles = 0
  for at, step in steps {
    // The real day is this many cycles from the one that's kept.
    invariant day + cycles * cycle_days == exact_follow(steps[..at], start)

    // This is why the count of cycles fits.
    invariant -512 * at <= cycles <= 512 * at

    reached = move(step, day, cycles)
    if DayNumber.of(reached) is some(in_range) {
      day = in_range
    } else {
      elapsed = reached - calendar.first_day
      cycles += elapsed.floor_div(cycle_days)
      day = calendar.first_day + elapsed.floor_mod(cycle_days)
    }
  }

  i128(cycles) * cycle_days + day
}

// No step moves a day further than this, which is 459 cycles.
pub const longest_move = 1 << 26

type Distance = Int where -longest_move <= it <= longest_move
type FarDay = i128 where -(1 << 78) <= it <= 1 << 78

// Returns the day that one step leads to, from a day that may be far off the calendar.
pub fn moved(step: Step, day: FarDay) -> i128 { day + distance(step, day) }

fn distance(step: Step, day: FarDay) -> Distance {
  claim never panics
  claim terminates
  claim day + result == exact_move(step, day)

  if DayNumber.of(day) is some(in_range) { return move(step, in_range, 0) - in_range }
  cycles = Int((day - calendar.first_day).floor_div(cycle_days))
  in_range = Int(day - i128(cycles) * cycle_days)
  move(step, in_range, cycles) - in_range
}

// A list has at most 2^48 steps, so this is room enough to follow them forward or backward.
type Cycles = Int where -(1 << 61) <= it <= 1 << 61

// Both `day` and the result are this many cycles short of the real days.
fn move(step: Step, day: DayNumber, cycles: Cycles) -> Int {
  claim never panics
  claim terminates
  claim result + cycles * cycle_days == exact_move(step, day + cycles * cycle_days)
  claim -425 * cycle_days <= result <= 425 * cycle_days

  proof meaning.move_repeats(step, day, cycles)
  match step {
    :days(count) => day + count
    :months(count) => same_day_in(month_of(day), day, count)
    :start_of(period) => month_start(first_month(period, day))
    :end_of(period) => month_start(first_month(period, day) + period.months) - 1
    :next(weekday) => first_from(day + 1, weekday)
    :on_or_after(weekday) => first_from(day, weekday)
    :previous(weekday) => first_from(day - 7, weekday)
    :on_or_before(weekday) => first_from(day - 6, weekday)
    :working_days(count, workdays) => count_from(day, cycles, count, workdays)
    :following(workdays) => count_from(day, cycles, 0, workdays)
    :preceding(workdays) => count_from(day + 1, cycles, -1, workdays)
    :modified_following(workdays) => {
      following = count_from(day, cycles, 0, workdays)
      proof meaning.following_is_in_month(workdays, day, cycles)
      is_in_month = following == day or following < month_start(month_of(day) + 1)
      if is_in_month { following } else { count_from(day + 1, cycles, -1, workdays) }
    }
    :months_end_to_end(count, workdays) => end_to_end(day, cycles, count, workdays)
  }
}

// Returns the same day of another month, or its last if it's too short. `day` is in `month`.
inline fn same_day_in(month: Int, day: DayNumber, count: MonthOffset) -> Int {
  same_day = month_start(month + count) + day - month_start(month)
  min(same_day, month_start(month + count + 1) - 1)
}

fn end_to_end(
  day: DayNumber,
  cycles: Cycles,
  count: MonthOffset,
  workdays: WorkingCalendar,
) -> Int {
  claim never panics
  claim terminates
  claim result + cycles * cycle_days
    == exact_move(:months_end_to_end(count, workdays), day + cycles * cycle_days)
  claim -425 * cycle_days <= result <= 425 * cycle_days

  month = month_of(day)
  end = month_start(month + count + 1)
  proof {
    calendar.month_of_repeats(day, cycles)
    calendar.month_start_repeats(month + 1, cycles)
    calendar.month_start_repeats(month + count + 1, cycles)
    meaning.move_repeats(:months(count), day, cycles)
    meaning.month_reached(:months(count), day + cycles * cycle_days)
    meaning.modified_following_stops_at_month_end(
      workdays,
      exact_months_later(day + cycles * cycle_days, count),
    )
  }

  if day != count_from(month_start(month + 1), cycles, -1, workdays) {
    following = count_from(same_day_in(month, day, count), cycles, 0, workdays)
    if following < end { return following }
  }

  // This is also where modified following turns back to.
  count_from(end, cycles, -1, workdays)
}

// Holidays don't come again in the next cycle, so working days are counted from the real day.
fn count_from(day: NearDay, cycles: Cycles, count: DayOffset, workdays: WorkingCalendar) -> Int {
  day + workdays.distance(i128(cycles) * cycle_days + day, count)
}

// Returns the first month of the period that a day is in.
fn first_month(period: Period, day: DayNumber) -> Int {
  month = month_of(day)
  month - month.floor_mod(period.months)
}

// Returns the first day that falls on this weekday, and isn't before `earliest`.
fn first_from(earliest: NearDay, weekday: Weekday) -> Int {
  earliest + (a_monday + Int(weekday) - earliest).floor_mod(7)
}
