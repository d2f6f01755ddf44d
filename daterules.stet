// Date adjustments, such as "thirty days after month end, moved to the next Monday", as values.

pub module

// A claim is only about the calls that return. These have it proved that every call does, anywhere
// in the package. A function with claims says so too, which is what `stet prove`'s summary goes by.
must not panic
must terminate

// No claim may be left to tests, or miss a case.
must be proved

import time { Date }
import ./core/backward
import ./core/calendar { first_day, last_day }
import ./core/cycle
import ./core/delay
import ./core/scan
import ./core/simplify
import ./core/meaning { exact_follow }
import ./core/move { follow }
import ./core/step { has_holidays }
import ./core/strict
import ./core/working

pub type Step = step.Step
pub type Period = step.Period
pub type Weekday = step.Weekday
pub type DayOffset = step.DayOffset
pub type MonthOffset = step.MonthOffset
pub type WorkingCalendar = working.WorkingCalendar
pub type Delay = delay.Delay
pub type Delays = delay.Delays

// A function from dates to dates, which takes its steps from first to last.
//
// The field is private so that callers get no `==`, which would compare how two rules are written
// and not the dates that they give. They use `is_same_as`.
pub type Rule { steps: List<Step> }

// A rule prints as "end of month, then 30 days later, then next Monday".
Rule is Shown {
  fn text(self) -> Text {
    if @steps.is_empty() { "the same day" } else { @steps.map(step => "{step}").join(", then ") }
  }
}

// With no steps, the rule leaves every date as it is.
pub fn Rule.new(take steps: List<Step>) -> Rule {
  claim never panics
  claim terminates
  claim result.steps == old steps

  Rule { steps }
}

pub fn Rule.steps(self) -> [Step] { @steps }

// Returns the date that the rule leads to, or none if that's outside the years 0 to 9999. Only the
// result has to be in those years, and not the dates on the way to it.
pub fn Rule.apply(self, start: Date) -> Date? {
  claim never panics
  claim terminates
  claim result == @outcome(start)

  day = follow(@steps, start.day_number())
  Date.from_day_number(try time.DayNumber.of(day))
}

// Returns what `apply` does, or none if a working-day step starts or lands outside its calendar's
// listed years. Those run from the year of its first holiday to the year of its last, and a
// calendar without holidays lists every year.
pub fn Rule.apply_strictly(self, start: Date) -> Date? {
  claim never panics
  claim terminates
  claim result == @strict_outcome(start)

  if strict.stays_listed(@steps, start.day_number()) { @apply(start) } else { none }
}

// Returns the rule that applies this one, and then `later` to its result.
pub fn Rule.then(self, later: Rule) -> Rule {
  claim never panics
  claim terminates
  claim result.steps == @steps + later.steps

  Rule { steps: @steps + later.steps }
}

// Returns a rule that gives the same dates, with steps merged or dropped where that makes it
// shorter. Two rules that are the same may still be written differently afterward.
pub fn Rule.simplified(self) -> Rule {
  claim never panics
  claim terminates
  claim every start: Date { result.outcome(start) == @outcome(start) }
  claim every start: Date { result.strict_outcome(start) == @strict_outcome(start) }
  claim result.steps.size <= @steps.size

  // The same goes off the calendar, where a chain may go.
  claim meaning.agree(result.steps, @steps) and strict.are_refused_alike(result.steps, @steps)

  Rule { steps: simplify.simplified(@steps) }
}

// Runs the rule backward, and lists every date that leads to the target, which may be none. The
// earliest is first, and they're consecutive unless the rule has months end to end.
pub fn Rule.starts_for(self, target: Date) -> List<Date> {
  claim never panics
  claim terminates
  claim every start: Date { result.has(start) == (@outcome(start) == target) }
  claim every i in 1..result.size { time.days_between(result[i - 1], result[i]) >= 1 }
  claim if meaning.keeps_order(@steps) {
    every i in 1..result.size { time.days_between(result[i - 1], result[i]) == 1 }
  }

  backward.starts_for(@steps, target.day_number())
}

// Returns the fewest and the most days from any start to its result, each with a start that has
// that delay. It returns none only if the rule takes every date outside the years 0 to 9999.
pub fn Rule.delays(self) -> Delays? {
  claim never panics
  claim terminates
  claim if result is some(found) { @has_delay(found.shortest) and @has_delay(found.longest) }
  claim every start: Date {
    if @outcome(start) is some(end) {
      result is some(found)
        and found.shortest.days <= time.days_between(start, end) <= found.longest.days
    }
  }

  if has_holidays(@steps) { scan.delays(@steps) } else { cycle.delays(@steps) }
}

// Returns the delays of the starts from `first` to `last`, including both, wherever their results
// land. Each comes with the earliest of those starts that has it. It returns none if none of them
// has a result, as when `first` is after `last`.
pub fn Rule.delays_between(self, first: Date, last: Date) -> Delays? {
  claim never panics
  claim terminates
  claim if result is some(found) {
    @has_delay(found.shortest)
      and is_between(found.shortest.start, first, last)
      and @has_delay(found.longest)
      and is_between(found.longest.start, first, last)
  }

  claim every start: Date {
    if is_between(start, first, last) and @outcome(start) is some(end) {
      days = time.days_between(start, end)
      result is some(found)
        and found.shortest.days <= days <= found.longest.days
        and (days > found.shortest.days or is_between(found.shortest.start, first, start))
        and (days < found.longest.days or is_between(found.longest.start, first, start))
    }
  }

  scan.delays_between(@steps, first.day_number(), last.day_number())
}

// Returns a date for which the two rules give different results, or none if they agree on every
// date.
pub fn Rule.find_difference(self, other: Rule) -> Date? {
  claim never panics
  claim terminates
  claim if result is some(start) { @outcome(start) != other.outcome(start) }
  claim if result is none {
    every start: Date { @outcome(start) == other.outcome(start) }
  }

  if has_holidays(@steps) or has_holidays(other.steps) {
    scan.find_difference(@steps, other.steps)
  } else {
    cycle.find_difference(@steps, other.steps)
  }
}

// Returns the earliest start from `first` to `last`, including both, for which the two rules give
// different results. It returns none if they agree on all of those, as when `first` is after
// `last`.
pub fn Rule.find_difference_between(self, other: Rule, first: Date, last: Date) -> Date? {
  claim never panics
  claim terminates
  claim if result is some(start) {
    is_between(start, first, last) and @outcome(start) != other.outcome(start)
  }

  claim every start: Date {
    if is_between(start, first, last) and @outcome(start) != other.outcome(start) {
      result is some(found) and is_between(found, first, start)
    }
  }

  scan.find_difference_between(@steps, other.steps, first.day_number(), last.day_number())
}

// Whether the two rules agree on every date, however they're written.
pub fn Rule.is_same_as(self, other: Rule) -> Bool {
  claim never panics
  claim terminates
  claim result == every start: Date { @outcome(start) == other.outcome(start) }

  @find_difference(other) is none
}

// What `apply` returns, for use in claims.
pub spec fn Rule.outcome(self, start: Date) -> Date? {
  day = exact_follow(@steps, time.epoch_day(start))
  if first_day <= day <= last_day { time.date_of_epoch_day(day) } else { none }
}

// What `apply_strictly` returns, likewise.
pub spec fn Rule.strict_outcome(self, start: Date) -> Date? {
  if strict.exact_stays_listed(@steps, time.epoch_day(start)) { @outcome(start) } else { none }
}

spec fn Rule.has_delay(self, delay: Delay) -> Bool {
  @outcome(delay.start) is some(end) and time.days_between(delay.start, end) == delay.days
}

spec fn is_between(date: Date, first: Date, last: Date) -> Bool {
  time.epoch_day(first) <= time.epoch_day(date) <= time.epoch_day(last)
}
