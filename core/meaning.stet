// What each step means, for use in claims. These functions never run, and their numbers can't
// overflow. They're kept apart from the code in move.stet, which is proved to match them.

part proofs/meaning

import ./calendar { cycle_days, exact_month_of, exact_month_start }
import ./step {
  MonthOffset, Period, Step, Weekday, a_monday, calendar_of, has_a_holiday, has_holidays,
}
import ./working { WorkingCalendar, exact_counted, exact_following, exact_preceding }

pub spec fn exact_follow(steps: [Step], start: Int) -> Int {
  last = steps.last() else return start
  exact_move(last, exact_follow(steps[..steps.size - 1], start))
}

pub spec fn exact_move(step: Step, day: Int) -> Int {
  month = exact_month_of(day)
  match step {
    :days(count) => day + count
    :months(count) => exact_months_later(day, count)
    :start_of(period) => exact_month_start(exact_first_month(period, month))
    :end_of(period) => exact_month_start(exact_first_month(period, month) + period.months) - 1
    :next(weekday) => day + 7 - days_since(weekday, day)
    :on_or_after(weekday) => day + 6 - days_since(weekday, day - 1)
    :previous(weekday) => day - 1 - days_since(weekday, day - 1)
    :on_or_before(weekday) => day - days_since(weekday, day)
    :working_days(count, workdays) => exact_counted(workdays, day, count)
    :following(workdays) => exact_following(workdays, day)
    :preceding(workdays) => exact_preceding(workdays, day)
    :modified_following(workdays) => exact_modified_following(workdays, day)
    :months_end_to_end(count, workdays) => {
      if day == exact_last_working_day(workdays, month) {
        exact_last_working_day(workdays, month + count)
      } else {
        exact_modified_following(workdays, exact_months_later(day, count))
      }
    }
  }
}

pub spec fn exact_months_later(day: Int, count: Int) -> Int {
  month = exact_month_of(day)
  length = exact_month_start(month + count + 1) - exact_month_start(month + count)
  exact_month_start(month + count) + min(day - exact_month_start(month), length - 1)
}

pub spec fn exact_modified_following(workdays: WorkingCalendar, day: Int) -> Int {
  following = exact_following(workdays, day)
  is_in_month = exact_month_of(following) == exact_month_of(day)
  if is_in_month { following } else { exact_preceding(workdays, day) }
}

// This is in an earlier month if the month has no working day.
pub spec fn exact_last_working_day(workdays: WorkingCalendar, month: Int) -> Int {
  exact_preceding(workdays, exact_month_start(month + 1) - 1)
}

pub spec fn exact_first_month(period: Period, month: Int) -> Int {
  match period {
    :month => month
    :quarter => month.floor_div(3) * 3
    :year => month.floor_div(12) * 12
  }
}

// This is 0 if the day falls on that weekday.
pub spec fn days_since(weekday: Weekday, day: Int) -> Int {
  (day - a_monday - Int(weekday)).floor_mod(7)
}

// In a claim, `every day: Int` would only cover 64 bits.
pub spec data AnyDay { number: Int }

pub spec fn agree(left: [Step], right: [Step]) -> Bool {
  every day: AnyDay {
    exact_follow(left, day.number) == exact_follow(right, day.number)
  }
}

// With no months end to end, a later start never leads to an earlier result.
pub spec fn keeps_order(steps: [Step]) -> Bool {
  every step in steps { step is not :months_end_to_end(_, _) }
}
