// The steps that a rule is made of, and where each one takes a day of the endless calendar.

part proofs/step

import time { DayNumber }
import ./calendar { NearDay, cycle_days, exact_month_of, exact_month_start, month_of, month_start }
import ./working { WorkingCalendar, exact_counted, exact_following, exact_preceding }

// An offset can reach from any Date to any other.
pub type DayOffset = Int where -3_652_424 <= it <= 3_652_424
pub type MonthOffset = Int where -119_999 <= it <= 119_999

// The code counts days from Monday by the order of these rows.
pub table Weekday | title: Str {
  monday          | "Monday"
  tuesday         | "Tuesday"
  wednesday       | "Wednesday"
  thursday        | "Thursday"
  friday          | "Friday"
  saturday        | "Saturday"
  sunday          | "Sunday"
}

// Quarters begin in January, April, July and October.
pub table Period | months: Int {
  month          | 1
  quarter        | 3
  year           | 12
}

pub type Step =
  | days(DayOffset)        // Later by this many days, or earlier if it's negative.
  | months(MonthOffset)    // To the same day of another month, or its last day if it's too short.
  | start_of(Period)       // To the first day of the period that the date is in.
  | end_of(Period)         // To the last day of that period.
  | next(Weekday)          // 1 to 7 days later.
  | on_or_after(Weekday)   // 0 to 6 days later.
  | previous(Weekday)      // 1 to 7 days earlier.
  | on_or_before(Weekday)  // 0 to 6 days earlier.
  // To the nth working day after the date, or before it if n is negative. Zero is `following`.
  | working_days(DayOffset, WorkingCalendar)
  | following(WorkingCalendar)           // To the first working day on or after the date.
  | preceding(WorkingCalendar)           // To the last working day on or before it.
  | modified_following(WorkingCalendar)  // `following`, or `preceding` if that leaves the month.
  // From a month's last working day, to the last one on or before the end of another month. From
  // any other date, `months` and then `modified_following`.
  | months_end_to_end(MonthOffset, WorkingCalendar)

Step is Shown {
  fn text(self) -> Text {
    match self {
      :days(count) => offset_text(count, "day", "days")
      :months(count) => offset_text(count, "month", "months")
      :start_of(period) => "start of {period.name}"
      :end_of(period) => "end of {period.name}"
      :next(weekday) => "next {weekday.title}"
      :on_or_after(weekday) => "{weekday.title} on or after"
      :previous(weekday) => "previous {weekday.title}"
      :on_or_before(weekday) => "{weekday.title} on or before"
      :working_days(count, workdays) => {
        "{offset_text(count, "working day", "working days")} ({workdays.name()})"
      }
      :following(workdays) => "working day on or after ({workdays.name()})"
      :preceding(workdays) => "working day on or before ({workdays.name()})"
      :modified_following(workdays) => "modified following ({workdays.name()})"
      :months_end_to_end(count, workdays) => {
        "{offset_text(count, "month", "months")}, end to end ({workdays.name()})"
      }
    }
  }
}

fn offset_text(count: DayOffset, one: Str, many: Str) -> Text {
  "{count.abs().with_noun(one, many)} {if count < 0 { "earlier" } else { "later" }}"
}

// Returns none for a step that doesn't go by working days.
pub fn calendar_of(step: Step) -> read WorkingCalendar? {
  match step {
    :working_days(_, workdays) | :following(workdays) => workdays
    :preceding(workdays) | :modified_following(workdays) => workdays
    :months_end_to_end(_, workdays) => workdays
    :days(_) | :months(_) | :start_of(_) | :end_of(_) => none
    :next(_) | :on_or_after(_) | :previous(_) | :on_or_before(_) => none
  }
}

pub fn has_holidays(steps: [Step]) -> Bool { steps.any(has_a_holiday) }

fn has_a_holiday(step: Step) -> Bool {
  calendar_of(step) is some(workdays) and workdays.has_holidays()
}

// With no months end to end, a later start never leads to an earlier result.
pub spec fn keeps_order(steps: [Step]) -> Bool {
  every step in steps { step is not :months_end_to_end(_, _) }
}

// January 5, 1970.
pub const a_monday = 4

// Returns the day that the steps lead to, when each starts from the result of the one before.
//
// Enough steps could go further than an Int can count. So a day that leaves a Date's range is
// brought back by whole cycles, which make no difference to months or weekdays, and those are added
// again at the end.
pub fn follow(steps: [Step], start: DayNumber) -> i128 {
  claim never panics
  claim terminates
  claim result == exact_follow(steps, start)
  claim -(1 << 80) <= result <= 1 << 80  // This leaves callers room for their own sums.

  var day: DayNumber = start, cycles = 0
  for at, step in steps {
    // The real day is this many cycles from the one that's kept.
    invariant day + cycles * cycle_days == exact_follow(steps[..at], start)

    // This is why the count of cycles fits.
    invariant -512 * at <= cycles <= 512 * at

    reached = move(step, day, cycles)
    if DayNumber.of(reached) is some(in_range) {
      day = in_range
    } else {
      elapsed = reached - calendar.first_day
      cycles += elapsed.floor_div(cycle_days)
      day = calendar.first_day + elapsed.floor_mod(cycle_days)
    }
  }

  i128(cycles) * cycle_days + day
}

// No step moves a day further than this, which is 459 cycles.
pub const longest_move = 1 << 26

type Distance = Int where -longest_move <= it <= longest_move
type FarDay = i128 where -(1 << 78) <= it <= 1 << 78

// Returns the day that one step leads to, from a day that may be far off the calendar.
pub fn moved(step: Step, day: FarDay) -> i128 { day + distance(step, day) }

fn distance(step: Step, day: FarDay) -> Distance {
  claim never panics
  claim terminates
  claim day + result == exact_move(step, day)

  if DayNumber.of(day) is some(in_range) { return move(step, in_range, 0) - in_range }
  cycles = Int((day - calendar.first_day).floor_div(cycle_days))
  in_range = Int(day - i128(cycles) * cycle_days)
  move(step, in_range, cycles) - in_range
}

// A list has at most 2^48 steps, so this is room enough to follow them forward or backward.
type Cycles = Int where -(1 << 61) <= it <= 1 << 61

// Both `day` and the result are this many cycles short of the real days.
fn move(step: Step, day: DayNumber, cycles: Cycles) -> Int {
  claim never panics
  claim terminates
  claim result + cycles * cycle_days == exact_move(step, day + cycles * cycle_days)
  claim -425 * cycle_days <= result <= 425 * cycle_days

  proof move_repeats(step, day, cycles)
  match step {
    :days(count) => day + count
    :months(count) => same_day_in(month_of(day), day, count)
    :start_of(period) => month_start(first_month(period, day))
    :end_of(period) => month_start(first_month(period, day) + period.months) - 1
    :next(weekday) => first_from(day + 1, weekday)
    :on_or_after(weekday) => first_from(day, weekday)
    :previous(weekday) => first_from(day - 7, weekday)
    :on_or_before(weekday) => first_from(day - 6, weekday)
    :working_days(count, workdays) => count_from(day, cycles, count, workdays)
    :following(workdays) => count_from(day, cycles, 0, workdays)
    :preceding(workdays) => count_from(day + 1, cycles, -1, workdays)
    :modified_following(workdays) => {
      following = count_from(day, cycles, 0, workdays)
      proof following_is_in_month(workdays, day, cycles)
      is_in_month = following == day or following < month_start(month_of(day) + 1)
      if is_in_month { following } else { count_from(day + 1, cycles, -1, workdays) }
    }
    :months_end_to_end(count, workdays) => end_to_end(day, cycles, count, workdays)
  }
}

// Returns the same day of another month, or its last if it's too short. `day` is in `month`.
inline fn same_day_in(month: Int, day: DayNumber, count: MonthOffset) -> Int {
  same_day = month_start(month + count) + day - month_start(month)
  min(same_day, month_start(month + count + 1) - 1)
}

fn end_to_end(
  day: DayNumber,
  cycles: Cycles,
  count: MonthOffset,
  workdays: WorkingCalendar,
) -> Int {
  claim never panics
  claim terminates
  claim result + cycles * cycle_days
    == exact_move(:months_end_to_end(count, workdays), day + cycles * cycle_days)
  claim -425 * cycle_days <= result <= 425 * cycle_days

  month = month_of(day)
  end = month_start(month + count + 1)
  proof {
    calendar.month_of_repeats(day, cycles)
    calendar.month_start_repeats(month + 1, cycles)
    calendar.month_start_repeats(month + count + 1, cycles)
    move_repeats(:months(count), day, cycles)
    month_reached(:months(count), day + cycles * cycle_days)
    modified_following_stops_at_month_end(
      workdays,
      exact_months_later(day + cycles * cycle_days, count),
    )
  }

  if day != count_from(month_start(month + 1), cycles, -1, workdays) {
    following = count_from(same_day_in(month, day, count), cycles, 0, workdays)
    if following < end { return following }
  }

  // This is also where modified following turns back to.
  count_from(end, cycles, -1, workdays)
}

// Holidays don't come again in the next cycle, so working days are counted from the real day.
fn count_from(day: NearDay, cycles: Cycles, count: DayOffset, workdays: WorkingCalendar) -> Int {
  day + workdays.distance(i128(cycles) * cycle_days + day, count)
}

// Returns the first month of the period that a day is in.
fn first_month(period: Period, day: DayNumber) -> Int {
  month = month_of(day)
  month - month.floor_mod(period.months)
}

// Returns the first day that falls on this weekday, and isn't before `earliest`.
fn first_from(earliest: NearDay, weekday: Weekday) -> Int {
  earliest + (a_monday + Int(weekday) - earliest).floor_mod(7)
}

// Claims use the exact_ functions, whose numbers can't overflow.

pub spec fn exact_follow(steps: [Step], start: Int) -> Int {
  last = steps.last() else return start
  exact_move(last, exact_follow(steps[..steps.size - 1], start))
}

pub spec fn exact_move(step: Step, day: Int) -> Int {
  month = exact_month_of(day)
  match step {
    :days(count) => day + count
    :months(count) => exact_months_later(day, count)
    :start_of(period) => exact_month_start(exact_first_month(period, month))
    :end_of(period) => exact_month_start(exact_first_month(period, month) + period.months) - 1
    :next(weekday) => day + 7 - days_since(weekday, day)
    :on_or_after(weekday) => day + 6 - days_since(weekday, day - 1)
    :previous(weekday) => day - 1 - days_since(weekday, day - 1)
    :on_or_before(weekday) => day - days_since(weekday, day)
    :working_days(count, workdays) => exact_counted(workdays, day, count)
    :following(workdays) => exact_following(workdays, day)
    :preceding(workdays) => exact_preceding(workdays, day)
    :modified_following(workdays) => exact_modified_following(workdays, day)
    :months_end_to_end(count, workdays) => {
      if day == exact_last_working_day(workdays, month) {
        exact_last_working_day(workdays, month + count)
      } else {
        exact_modified_following(workdays, exact_months_later(day, count))
      }
    }
  }
}

pub spec fn exact_months_later(day: Int, count: Int) -> Int {
  month = exact_month_of(day)
  length = exact_month_start(month + count + 1) - exact_month_start(month + count)
  exact_month_start(month + count) + min(day - exact_month_start(month), length - 1)
}

pub spec fn exact_modified_following(workdays: WorkingCalendar, day: Int) -> Int {
  following = exact_following(workdays, day)
  is_in_month = exact_month_of(following) == exact_month_of(day)
  if is_in_month { following } else { exact_preceding(workdays, day) }
}

// This is in an earlier month if the month has no working day.
pub spec fn exact_last_working_day(workdays: WorkingCalendar, month: Int) -> Int {
  exact_preceding(workdays, exact_month_start(month + 1) - 1)
}

pub spec fn exact_first_month(period: Period, month: Int) -> Int {
  match period {
    :month => month
    :quarter => month.floor_div(3) * 3
    :year => month.floor_div(12) * 12
  }
}

// This is 0 if the day falls on that weekday.
pub spec fn days_since(weekday: Weekday, day: Int) -> Int {
  (day - a_monday - Int(weekday)).floor_mod(7)
}

// In a claim, `every day: Int` would only cover 64 bits.
pub spec data AnyDay { number: Int }

pub spec fn agree(left: [Step], right: [Step]) -> Bool {
  every day: AnyDay {
    exact_follow(left, day.number) == exact_follow(right, day.number)
  }
}
