// The days that a weekend leaves open, in every week of the endless calendar.

import ./step { Weekday, a_monday }

// Each open weekday is kept as its number of days after Monday.
pub type Workweek { days: List<Int> }
  claim 1 <= @days.size <= 7
  claim every day in @days { 0 <= day < 7 }
  claim every j in 0..@days.size {
    every i in 0..j { @days[i] < @days[j] }
  }

Workweek is Equal

// Returns none if the weekend is the whole week.
pub fn Workweek.of(weekend: [Weekday]) -> Workweek? {
  var days = List<Int>()
  for day in 0..7 {
    if not weekend.has(Weekday.all[day]) { days.push(day) }
  }

  if days.is_empty() { none } else { Workweek { days } }
}

pub fn Workweek.is_open(self, day: Int) -> Bool { @days.has((day - a_monday).floor_mod(7)) }
