// Working calendars, which say on which days of the endless calendar people work.
//
// The working days are numbered in order, as a Workweek's open days are, but with the holidays left
// out. So a move by any count is one addition. A binary search counts the holidays before its
// start, and it takes a second one only if it passes a holiday.

part proofs/working

import time { Date, DayNumber }
import ./ascending { count_below, count_below_from_guess, exact_below, never_falls, rises }
import ./calendar { date_count, exact_year_of, year_of }
import ./meaning { AnyDay }
import ./step { DayOffset, Weekday }
import ./wide { CountDay, StepDay, count_limit, longest_count }
import ./workweek { Workweek }

// Each working-day step holds a copy of its calendar, so the copies share their holidays.
pub type WorkingCalendar { contents: Frozen<Contents> }

// Without this, callers couldn't compare steps.
WorkingCalendar is Equal

// The holidays are in order, and leave out repeats and any that fall on the weekend. So two
// calendars with the same working days differ only in their names.
type Contents {
  name: Text,
  week: Workweek,
  holidays: List<Int>,
  resumes: List<Int>,  // For each holiday, the number of the first working day after it.
}
  claim rises(@holidays) and @holidays.size <= date_count
  claim every day in @holidays { calendar.first_day <= day <= calendar.last_day }
  claim every day in @holidays { @week.exact_is_open(day) }
  claim never_falls(@resumes) and @resumes.size == @holidays.size
  claim every at in 0..@holidays.size { @resumes[at] == @week.exact_number(@holidays[at]) - at }

Contents is Equal

// Returns none if the weekend has all seven days. Order and repeats don't matter. The name is
// printed and counts for `==`, but never changes a date, or whether two rules are the same.
pub fn WorkingCalendar.of(name: Str, weekend: [Weekday], holidays: [Date]) -> WorkingCalendar? {
  claim never panics
  claim terminates
  claim (result is none) == every weekday in Weekday.all { weekend.has(weekday) }
  claim if result is some(workdays) {
    every date: Date {
      exact_is_working(workdays, time.epoch_day(date))
        == not (weekend.has(Weekday.all[date.weekday() - 1]) or holidays.has(date))
    }
  }

  claim if result is some(workdays) and workdays.has_holidays() {
    any date in holidays { not weekend.has(Weekday.all[date.weekday() - 1]) }
  }

  week = try Workweek.of(weekend)
  days = closed_days(week, holidays)
  proof if days.size > 0 { time.date_round_trip_from_day(days[0]) }
  resumes = List.filled_by(days.size, at => Int(week.number_from(days[at])) - at)
  prove every j in 0..days.size {
    every i in 0..j { resumes[i] <= resumes[j] }
  } by {
    resumes_are_in_order(week, days, i, j)
  }

  WorkingCalendar { contents: Frozen.of(Contents { name, week, holidays: days, resumes }) }
}

// Lists the open days that the holidays close, in order and once each.
fn closed_days(week: Workweek, holidays: [Date]) -> List<Int> {
  claim never panics
  claim terminates
  claim rises(result) and result.size <= date_count
  claim every day in result {
    calendar.first_day <= day <= calendar.last_day and week.exact_is_open(day)
  }

  claim every date: Date {
    result.has(time.epoch_day(date))
      == (holidays.has(date) and week.exact_is_open(time.epoch_day(date)))
  }

  var days = List<Int>()
  for at, holiday in holidays {
    invariant every day in days {
      calendar.first_day <= day <= calendar.last_day and week.exact_is_open(day)
    }

    invariant every date: Date {
      days.has(time.epoch_day(date))
        == (holidays[..at].has(date) and week.exact_is_open(time.epoch_day(date)))
    }

    if week.is_open(holiday.day_number()) { days.push(holiday.day_number()) }
  }

  days.sort()
  days.dedup()
  proof if days.size > 0 { ascending.rises_by_at_least_one(days, 0, days.size - 1) }
  days
}

pub fn WorkingCalendar.name(self) -> Str { @contents.name }

// Whether any of its holidays closes a day that the weekend leaves open.
internal fn WorkingCalendar.has_holidays(self) -> Bool { not @contents.holidays.is_empty() }

// Whether a day is in the years from the first holiday's to the last's, or there are no holidays.
internal fn WorkingCalendar.lists(self, day: i128) -> Bool {
  claim never panics
  claim terminates
  claim result == exact_lists(self, day)

  holidays = @contents.holidays
  if holidays.is_empty() { return true }

  proof calendar.dates_fill_whole_months(day)

  year = year_of(DayNumber.of(day) else return false)
  year_of(holidays[0]) <= year <= year_of(holidays[holidays.size - 1])
}

// Whether two calendars have the same weekend and the same holidays, whatever their names. It isn't
// a method, since a `pub` one would be open to the package's users.
pub fn has_same_days(one: WorkingCalendar, other: WorkingCalendar) -> Bool {
  claim never panics
  claim terminates
  claim if result {
    every day: AnyDay {
      exact_number(one, day.number) == exact_number(other, day.number)
        and exact_day(one, day.number) == exact_day(other, day.number)
        and exact_lists(one, day.number) == exact_lists(other, day.number)
    }
  }

  prove if one.contents.week == other.contents.week
      and one.contents.holidays == other.contents.holidays {
    one.contents.resumes == other.contents.resumes
  }

  one.contents.week == other.contents.week and one.contents.holidays == other.contents.holidays
}

// Whether the date is neither on the weekend nor a holiday.
pub fn WorkingCalendar.is_working_day(self, date: Date) -> Bool {
  claim never panics
  claim terminates
  claim result == exact_is_working(self, time.epoch_day(date))

  @works_on(date.day_number())
}

fn WorkingCalendar.works_on(self, day: DayNumber) -> Bool {
  claim never panics
  claim terminates
  claim result == exact_is_working(self, day)

  holidays = @contents.holidays
  @contents.week.is_open(day) and holidays.get(count_below(holidays, day)) != day
}

// Returns the first working day on or after this day.
internal fn WorkingCalendar.following(self, day: CountDay) -> i128 {
  claim never panics
  claim terminates
  claim result == exact_following(self, day)
  claim -longest_count <= result - day <= longest_count

  if @is_working_date(day) { day } else { @offset_from(day, 0) }
}

// Returns the last working day on or before this day. That's the one before the first working day
// after it.
internal fn WorkingCalendar.preceding(self, day: CountDay) -> i128 {
  claim never panics
  claim terminates
  claim result == exact_preceding(self, day)
  claim -longest_count <= result - day <= longest_count

  if @is_working_date(day) { day } else { @offset_from(day + 1, -1) }
}

// Returns the working day that's `count` working days away. The day itself isn't counted.
internal fn WorkingCalendar.counted(self, day: StepDay, count: DayOffset) -> i128 {
  claim never panics
  claim terminates
  claim result == exact_counted(self, day, count)
  claim -longest_count <= result - day <= longest_count

  if count > 0 { return @offset_from(day + 1, count - 1) }
  match count {
    0 => @following(day)
    -1 => @preceding(day - 1)
    else => @offset_from(day, count)
  }
}

// Following and preceding mostly start on a working day, and this finds that out in less time than
// `offset_from` would. It's false off the calendar, where they take the long way.
fn WorkingCalendar.is_working_date(self, day: i128) -> Bool {
  claim never panics
  claim terminates
  claim if result {
    exact_following(self, day) == day and exact_preceding(self, day) == day
  }

  proof each_working_day_counts(self, day)
  proof a_number_has_one_day(self, exact_number(self, day), day)
  DayNumber.of(day) is some(in_range) and @works_on(in_range)
}

// Finds the first working day on or after this day, and returns the one whose number is `offset`
// more than that one's.
fn WorkingCalendar.offset_from(self, day: i128, offset: DayOffset) -> i128 {
  require -count_limit <= day <= count_limit + 1  // Preceding starts a day later.

  claim never panics
  claim terminates
  claim result == exact_day(self, exact_number(self, day) + offset)
  claim -longest_count < result - day < longest_count

  before = count_below(@contents.holidays, day)
  number = @contents.week.number_from(day) - before + offset

  // Most moves pass no holiday.
  passed = count_below_from_guess(@contents.resumes, number + 1, before)
  proof a_move_has_a_limit(self, number, day)
  @contents.week.day_numbered(number + passed)
}

// Claims use the exact_ functions, whose numbers can't overflow.

pub spec fn exact_is_working(workdays: WorkingCalendar, day: Int) -> Bool {
  workdays.contents.week.exact_is_open(day) and not workdays.contents.holidays.has(day)
}

pub spec fn exact_lists(workdays: WorkingCalendar, day: Int) -> Bool {
  holidays = workdays.contents.holidays
  holidays.size == 0
    or exact_year_of(holidays[0])
      <= exact_year_of(day)
      <= exact_year_of(holidays[holidays.size - 1])
}

// The same in terms of what a calendar is built from, where holidays on the weekend don't count.
pub spec fn is_listed_year(weekend: [Weekday], holidays: [Date], year: Int) -> Bool {
  (every date in holidays { is_on(weekend, date) })
    or ((any date in holidays { not is_on(weekend, date) and date.year <= year })
      and (any date in holidays { not is_on(weekend, date) and date.year >= year }))
}

spec fn is_on(weekend: [Weekday], date: Date) -> Bool {
  weekend.has(Weekday.all[date.weekday() - 1])
}

pub spec fn exact_counted(workdays: WorkingCalendar, day: Int, count: Int) -> Int {
  if count > 0 {
    return exact_day(workdays, exact_number(workdays, day + 1) + count - 1)
  }

  exact_day(workdays, exact_number(workdays, day) + count)
}

pub spec fn exact_following(workdays: WorkingCalendar, day: Int) -> Int {
  exact_day(workdays, exact_number(workdays, day))
}

pub spec fn exact_preceding(workdays: WorkingCalendar, day: Int) -> Int {
  exact_day(workdays, exact_number(workdays, day + 1) - 1)
}

pub spec fn exact_number(workdays: WorkingCalendar, day: Int) -> Int {
  opaque

  workdays.contents.week.exact_number(day) - exact_below(workdays.contents.holidays, day)
}

pub spec fn exact_day(workdays: WorkingCalendar, number: Int) -> Int {
  opaque

  workdays.contents.week.exact_day(number + exact_below(workdays.contents.resumes, number + 1))
}
