// The days that a weekend leaves open, in every week of the endless calendar.
//
// The open days are numbered in order, from 0 for the first one on or after `a_monday`.

part proofs/workweek

import time { DayNumber }
import ./ascending { count_below, exact_below, rises }
import ./step { Weekday, a_monday }
import ./wide { WeekNumber, divided }

// Each open weekday is kept as its number of days after Monday.
pub type Workweek { days: List<Int> } where 1 <= days.size <= 7
  claim every day in @days { 0 <= day < 7 }
  claim rises(@days)

Workweek is Equal

// Returns none if the weekend is the whole week.
pub fn Workweek.of(weekend: [Weekday]) -> Workweek? {
  claim never panics
  claim terminates
  claim (result is none) == every weekday in Weekday.all { weekend.has(weekday) }
  claim if result is some(week) {
    every day: Int {
      week.exact_is_open(day) == not weekend.has(Weekday.all[(day - a_monday).floor_mod(7)])
    }
  }

  var days = List<Int>()
  for day in 0..7 {
    invariant days.size <= day and rises(days) and every open in days { 0 <= open < day }

    if not weekend.has(Weekday.all[day]) { days.push(day) }
  }

  if days.is_empty() { none } else { Workweek { days } }
}

pub fn Workweek.is_open(self, day: DayNumber) -> Bool {
  claim never panics
  claim terminates
  claim result == @exact_is_open(day)

  @days.has((day - a_monday).floor_mod(7))
}

// Returns the number of the first open day on or after this one.
pub fn Workweek.number_from(self, day: WeekNumber) -> i128 {
  claim never panics
  claim terminates
  claim result == @exact_number(day)
  claim result.abs() <= day.abs() + 18  // So it's at most a few weeks further out.

  (weeks, in_week) = divided(day - a_monday, 7)
  weeks * @days.size + count_below(@days, in_week)
}

// Returns the open day that has this number.
pub fn Workweek.day_numbered(self, number: WeekNumber) -> i128 {
  claim never panics
  claim terminates
  claim result == @exact_day(number)

  (weeks, in_week) = divided(number, @days.size)
  a_monday + weeks * 7 + @days[in_week]
}

// Claims use the exact_ functions, whose numbers can't overflow.

pub spec fn Workweek.exact_is_open(self, day: Int) -> Bool {
  @days.has((day - a_monday).floor_mod(7))
}

pub spec fn Workweek.exact_number(self, day: Int) -> Int {
  opaque

  (day - a_monday).floor_div(7) * @days.size + exact_below(@days, (day - a_monday).floor_mod(7))
}

pub spec fn Workweek.exact_day(self, number: Int) -> Int {
  opaque

  a_monday + number.floor_div(@days.size) * 7 + @days[number.floor_mod(@days.size)]
}
