// Working calendars, which say on which days of the endless calendar people work.
//
// The working days are numbered in order, as a Workweek's open days are, but with the holidays left
// out. So a move by any count is one addition, between two binary searches.

import time { Date }
import ./ascending { count_below, exact_below }
import ./step { DayOffset, Weekday }
import ./workweek { Workweek }

// Every step has a calendar of its own, so copies share their holidays.
pub type WorkingCalendar { contents: Frozen<Contents> }

// Without this, callers couldn't compare steps.
WorkingCalendar is Equal

// The holidays are in order, and leave out repeats and any that fall on the weekend. So two
// calendars with the same working days differ only in their names.
type Contents {
  name: Text,
  week: Workweek,
  holidays: List<Int>,
  resumes: List<Int>,  // For each holiday, the number of the first working day after it.
}

Contents is Equal

// Returns none if the weekend has all seven days. Order and repeats don't matter, and the name is
// only for printing.
pub fn WorkingCalendar.of(name: Str, weekend: [Weekday], holidays: [Date]) -> WorkingCalendar? {
  week = try Workweek.of(weekend)
  var days = holidays.map(date => Int(date.day_number())).filter(day => week.is_open(day))
  days.sort()
  days.dedup()
  resumes = List.filled_by(days.size, at => Int(week.number_from(days[at])) - at)
  WorkingCalendar { contents: Frozen.of(Contents { name, week, holidays: days, resumes }) }
}

pub fn WorkingCalendar.name(self) -> Str { @contents.name }

// Whether any of its holidays closes a day that the weekend leaves open.
internal fn WorkingCalendar.has_holidays(self) -> Bool { not @contents.holidays.is_empty() }

internal fn WorkingCalendar.has_same_days(self, other: WorkingCalendar) -> Bool {
  @contents.week == other.contents.week and @contents.holidays == other.contents.holidays
}

// Whether the date is neither on the weekend nor a holiday.
pub fn WorkingCalendar.is_working_day(self, date: Date) -> Bool {
  day = date.day_number()
  holidays = @contents.holidays
  @contents.week.is_open(day) and holidays.get(count_below(holidays, day)) != day
}

// Returns how many days later it is after `count` working days, not counting the day itself. A
// count of zero goes to the first working day on or after it.
internal fn WorkingCalendar.distance(self, day: i128, count: DayOffset) -> Int {
  number = if count > 0 { @number_from(day + 1) + count - 1 } else { @number_from(day) + count }
  Int(@day_numbered(number) - day)
}

// Returns the number of the first working day on or after this one.
fn WorkingCalendar.number_from(self, day: i128) -> i128 {
  @contents.week.number_from(day) - count_below(@contents.holidays, day)
}

// Returns the working day that has this number.
fn WorkingCalendar.day_numbered(self, number: i128) -> i128 {
  @contents.week.day_numbered(number + count_below(@contents.resumes, number + 1))
}

// Claims use the exact_ functions, whose numbers can't overflow.

internal spec fn WorkingCalendar.exact_counted(self, day: Int, count: Int) -> Int {
  @exact_day(
    if count > 0 { @exact_number(day + 1) + count - 1 } else { @exact_number(day) + count }
  )
}

internal spec fn WorkingCalendar.exact_following(self, day: Int) -> Int {
  @exact_day(@exact_number(day))
}

internal spec fn WorkingCalendar.exact_preceding(self, day: Int) -> Int {
  @exact_day(@exact_number(day + 1) - 1)
}

internal spec fn WorkingCalendar.exact_number(self, day: Int) -> Int {
  opaque

  @contents.week.exact_number(day) - exact_below(@contents.holidays, day)
}

internal spec fn WorkingCalendar.exact_day(self, number: Int) -> Int {
  opaque

  @contents.week.exact_day(number + exact_below(@contents.resumes, number + 1))
}
