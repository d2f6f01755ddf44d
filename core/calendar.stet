// The Gregorian calendar, continued without end in both directions, so that a rule can pass outside
// the years of a time.Date on the way to its result.
//
// A day is a count from January 1, 1970, as in Date.day_number. In claims, a month is a count from
// January of the year 0. Any month is looked up at its place in the first cycle of 400 years.

part proofs/calendar

import time { Date, DayNumber }
import ./wide { StepDay, divided }

// Dates and weekdays both repeat after 400 years, since that's a whole number of weeks.
pub const cycle_days = 146_097
pub const cycle_months = 4800

// The range of a time.Date, from 0000-01-01 to 9999-12-31.
pub const first_day = -719_528
pub const last_day = 2_932_896
pub const date_count = last_day - first_day + 1

type FirstCycleDay = Int where first_day <= it < first_day + cycle_days
type FirstCycleMonth = Int where 0 <= it < cycle_months

// Enough for the largest month offset, and the month after that.
type MonthsLater = Int where -120_000 <= it <= 120_000

// Cycles are counted from the one that starts in the year 0.
pub type Month { cycle: Int, in_cycle: FirstCycleMonth }

// Returns the month that a day is in.
pub inline fn Month.of(day: StepDay) -> Month {
  claim never panics
  claim terminates
  claim result.number() == exact_month_of(day)

  (cycle, elapsed) = divided(day - first_day, cycle_days)
  Month { cycle: Int(cycle), in_cycle: month_in_first_cycle(first_day + elapsed) }
}

// Returns the first day of the month that's this many after it.
pub inline fn Month.start(self, later: MonthsLater = 0) -> i128 {
  claim never panics
  claim terminates
  claim result == exact_month_start(@number() + later)

  month = @in_cycle + later
  in_first_cycle = month_starts.days[month.floor_mod(cycle_months)]
  i128(@cycle) * cycle_days + (month.floor_div(cycle_months) * cycle_days + in_first_cycle)
}

// This is 0 for January.
pub fn Month.in_year(self) -> Int { @in_cycle % 12 }

// No month starts half a month away from where it would if they were all equally long. So the
// nearest of those starts is that of the day's month or the next.
fn month_in_first_cycle(day: FirstCycleDay) -> FirstCycleMonth {
  claim never panics
  claim terminates
  claim result == exact_month_of(day)

  nearest = ((day - first_day) * cycle_months + cycle_days / 2) / cycle_days
  proof {
    day_is_in_its_month(day)
    months_are_nearly_even(exact_month_of(day))
  }

  nearest - Int(day < month_starts.days[nearest])
}

pub fn year_of(day: DayNumber) -> Int {
  month = Month.of(day)
  month.cycle * 400 + month.in_cycle / 12
}

// The first day of each month of the first cycle, and of the month after those. Looking one up is
// much faster than working it out.
const month_starts = MonthStarts.new()

type MonthStarts { days: List<StartDay> } where days.size == cycle_months + 1
  claim every month, start in @days { start == exact_month_start(month) }

type StartDay = Int where first_day <= it <= first_day + cycle_days

fn MonthStarts.new() -> MonthStarts {
  MonthStarts {
    days: List.filled_by(cycle_months + 1, month => {
      Date { year: month / 12, month: month % 12 + 1, day: 1 }.day_number()
    }),
  }
}

// Claims use the exact_ functions, whose numbers can't overflow.

pub spec fn Month.number(self) -> Int { @cycle * cycle_months + @in_cycle }

pub spec fn exact_month_of(day: Int) -> Int {
  opaque

  elapsed = day - first_day
  date = time.date_of_epoch_day(first_day + elapsed.floor_mod(cycle_days))
  elapsed.floor_div(cycle_days) * cycle_months + date.year * 12 + date.month - 1
}

pub spec fn exact_year_of(day: Int) -> Int { exact_month_of(day).floor_div(12) }

pub spec fn exact_month_start(month: Int) -> Int {
  opaque

  in_cycle = month.floor_mod(cycle_months)
  first = Date { year: in_cycle / 12, month: in_cycle % 12 + 1, day: 1 }
  month.floor_div(cycle_months) * cycle_days + time.epoch_day(first)
}
