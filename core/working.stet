// Working calendars, which say on which days of the endless calendar people work.

import time { Date }
import ./step { Weekday }
import ./workweek { Workweek }

// Every step has a calendar of its own, so copies share their holidays.
pub type WorkingCalendar { contents: Frozen<Contents> }

// Without this, callers couldn't compare steps.
WorkingCalendar is Equal

// The holidays are in order, and leave out repeats and any that fall on the weekend. So two
// calendars with the same working days differ only in their names.
type Contents { name: Text, week: Workweek, holidays: List<Int> }

Contents is Equal

// Returns none if the weekend has all seven days. Order and repeats don't matter, and the name is
// only for printing.
pub fn WorkingCalendar.of(name: Str, weekend: [Weekday], holidays: [Date]) -> WorkingCalendar? {
  week = try Workweek.of(weekend)
  var days = holidays.map(date => Int(date.day_number())).filter(day => week.is_open(day))
  days.sort()
  days.dedup()
  WorkingCalendar { contents: Frozen.of(Contents { name, week, holidays: days }) }
}

pub fn WorkingCalendar.name(self) -> Str { @contents.name }

// Whether the date is neither on the weekend nor a holiday.
pub fn WorkingCalendar.is_working_day(self, date: Date) -> Bool {
  day = date.day_number()
  holidays = @contents.holidays
  @contents.week.is_open(day) and holidays.get(holidays.partition_point(it => it < day)) != day
}
