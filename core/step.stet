// The steps that a rule is made of. move.stet applies them, and meaning.stet says what they mean.

part step_text

import ./working { WorkingCalendar }

// An offset can reach from any Date to any other.
pub type DayOffset = Int where -3_652_424 <= it <= 3_652_424
pub type MonthOffset = Int where -119_999 <= it <= 119_999

// The code counts days from Monday by the order of these rows.
pub table Weekday | title: Str {
  monday          | "Monday"
  tuesday         | "Tuesday"
  wednesday       | "Wednesday"
  thursday        | "Thursday"
  friday          | "Friday"
  saturday        | "Saturday"
  sunday          | "Sunday"
}

// Quarters begin in January, April, July and October.
pub table Period | months: Int {
  month          | 1
  quarter        | 3
  year           | 12
}

pub type Step =
  | days(DayOffset)        // Later by this many days, or earlier if it's negative.
  | months(MonthOffset)    // To the same day of another month, or its last day if it's too short.
  | start_of(Period)       // To the first day of the period that the date is in.
  | end_of(Period)         // To the last day of that period.
  | next(Weekday)          // 1 to 7 days later.
  | on_or_after(Weekday)   // 0 to 6 days later.
  | previous(Weekday)      // 1 to 7 days earlier.
  | on_or_before(Weekday)  // 0 to 6 days earlier.
  // To the nth working day after the date, or before it if n is negative. Zero is `following`.
  | working_days(DayOffset, WorkingCalendar)
  | following(WorkingCalendar)           // To the first working day on or after the date.
  | preceding(WorkingCalendar)           // To the last working day on or before it.
  | modified_following(WorkingCalendar)  // `following`, or `preceding` if that leaves the month.
  // From a month's last working day, to the last one on or before the end of another month. From
  // any other date, `months` and then `modified_following`.
  | months_end_to_end(MonthOffset, WorkingCalendar)

// Returns none for a step that doesn't go by working days.
pub fn calendar_of(step: Step) -> read WorkingCalendar? {
  match step {
    :working_days(_, workdays) | :following(workdays) => workdays
    :preceding(workdays) | :modified_following(workdays) => workdays
    :months_end_to_end(_, workdays) => workdays
    :days(_) | :months(_) | :start_of(_) | :end_of(_) => none
    :next(_) | :on_or_after(_) | :previous(_) | :on_or_before(_) => none
  }
}

pub fn has_holidays(steps: [Step]) -> Bool { steps.any(has_a_holiday) }

pub fn has_a_holiday(step: Step) -> Bool {
  calendar_of(step) is some(workdays) and workdays.has_holidays()
}

// January 5, 1970.
pub const a_monday = 4
