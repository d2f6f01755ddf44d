// The calendars that the tests give their examples on.

import daterules { MonthOffset, Step, WorkingCalendar }
import time { Date }
import ../test/support/build { new_calendar, usual_weekend }
import ./helpers { date }

// A calendar with a weekend of Saturday and Sunday.
pub fn closed_on(name: Str, holidays: [Str]) -> WorkingCalendar {
  new_calendar(name, usual_weekend, holidays.map(text => date(text)))
}

pub fn plain() -> WorkingCalendar { closed_on("Plain", []) }

pub fn cairo() -> WorkingCalendar { new_calendar("Cairo", [:friday, :saturday], []) }

pub fn london() -> WorkingCalendar { london_with([]) }

pub fn london_with(added: [Str]) -> WorkingCalendar {
  new_calendar("London", usual_weekend, added.map(text => date(text)) + london_holidays())
}

pub fn london_holidays() -> List<Date> {
  ["01-01", "03-26", "03-29", "05-03", "05-31", "08-30", "12-27", "12-28"].map(
    day => date("2027-{day}")
  )
}

// Every January 1 from 2000 to 2100 is a holiday.
pub fn new_years() -> WorkingCalendar {
  holidays = List.filled_by(101, at => Date { year: 2000 + at, month: 1, day: 1 })
  new_calendar("New Years", usual_weekend, holidays)
}

// This many months end to end in London.
pub fn end_to_end(count: MonthOffset) -> Step { :months_end_to_end(count, london()) }
