// The Gregorian calendar, continued without end in both directions, so that a rule can pass outside
// the years of a time.Date on the way to its result.
//
// A day is a count from January 1, 1970, as in Date.day_number. A month is a count from January of
// the year 0. Anything outside the first 400 years is looked up at its place in that first cycle.

part proofs/calendar

import time { Date, DayNumber }

// Dates and weekdays both repeat after 400 years, since that's a whole number of weeks.
pub const cycle_days = 146_097
pub const cycle_months = 4800

// The range of a time.Date, from 0000-01-01 to 9999-12-31.
pub const first_day = -719_528
pub const last_day = 2_932_896
pub const date_count = last_day - first_day + 1

// The days and months that one step can reach from a Date. They're the 10,000 years of a Date, as
// many again on each side, and a cycle to spare.
pub type NearDay = Int where first_day - 26 * cycle_days <= it <= last_day + 26 * cycle_days
pub type NearMonth = Int where -26 * cycle_months <= it < 51 * cycle_months

// Returns the month that a day is in.
pub fn month_of(day: DayNumber) -> NearMonth {
  claim never panics
  claim terminates
  claim result == exact_month_of(day) by { date_is_on_the_calendar(Date.from_day_number(day)) }

  date = Date.from_day_number(day)
  date.year * 12 + date.month - 1
}

pub fn year_of(day: DayNumber) -> Int { month_of(day).floor_div(12) }

// Returns the first day of a month.
pub fn month_start(month: NearMonth) -> NearDay {
  claim never panics
  claim terminates
  claim result == exact_month_start(month)

  in_cycle = month.floor_mod(cycle_months)
  month.floor_div(cycle_months) * cycle_days + first_cycle.starts[in_cycle]
}

// Looking up a month's first day is much faster than working it out.
const first_cycle = Cycle.new()

type InCycle = Int where first_day <= it < first_day + cycle_days

type Cycle { starts: List<InCycle> } where starts.size == cycle_months
  claim every month, start in @starts { start == exact_month_start(month) }

fn Cycle.new() -> Cycle {
  Cycle {
    starts: List.filled_by(cycle_months, month => {
      Date { year: month / 12, month: month % 12 + 1, day: 1 }.day_number()
    }),
  }
}

// Claims use the exact_ functions, whose numbers can't overflow.

pub spec fn exact_month_of(day: Int) -> Int {
  opaque

  elapsed = day - first_day
  date = time.date_of_epoch_day(first_day + elapsed.floor_mod(cycle_days))
  elapsed.floor_div(cycle_days) * cycle_months + date.year * 12 + date.month - 1
}

pub spec fn exact_year_of(day: Int) -> Int { exact_month_of(day).floor_div(12) }

pub spec fn exact_month_start(month: Int) -> Int {
  opaque

  in_cycle = month.floor_mod(cycle_months)
  first = Date { year: in_cycle / 12, month: in_cycle % 12 + 1, day: 1 }
  month.floor_div(cycle_months) * cycle_days + time.epoch_day(first)
}
