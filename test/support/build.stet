// Builds calendars and rules, for the scripts and the .tests files alike.

import daterules { Rule, Step, Weekday, WorkingCalendar }
import time { Date }

pub const usual_weekend: List<Weekday> = [:saturday, :sunday]

pub fn new_calendar(name: Str, weekend: [Weekday], holidays: [Date]) -> WorkingCalendar {
  WorkingCalendar.of(name, weekend, holidays) else panic("{name} has no working days")
}

pub fn repeated(steps: [Step], times: Size) -> Rule {
  var all = List<Step>()
  for _ in 0..times { all.extend(steps) }
  Rule(all)
}
