import daterules { Period, Rule, Step, Weekday }
import time { Date }

pub fn date(text: Str) -> Date { Date.parse(text) else panic("{text} isn't a date") }

// Steps with offsets of any size. There are few, since a test may take them from 146,097 days.
pub type FewSteps = List<Step> where it.size <= 8

// Steps with offsets that are small enough to walk, and to cancel each other often.
pub type SmallDays = Int where -70 <= it <= 70
pub type SmallMonths = Int where -14 <= it <= 14

pub type SmallStep =
  | days(SmallDays)
  | months(SmallMonths)
  | start_of(Period)
  | end_of(Period)
  | next(Weekday)
  | on_or_after(Weekday)
  | previous(Weekday)
  | on_or_before(Weekday)

pub type SmallSteps = List<SmallStep> where it.size <= 6

pub fn rule_of(steps: [SmallStep]) -> Rule {
  Rule(steps.map(step => match step {
    :days(count) => Step.days(count)
    :months(count) => Step.months(count)
    :start_of(period) => Step.start_of(period)
    :end_of(period) => Step.end_of(period)
    :next(weekday) => Step.next(weekday)
    :on_or_after(weekday) => Step.on_or_after(weekday)
    :previous(weekday) => Step.previous(weekday)
    :on_or_before(weekday) => Step.on_or_before(weekday)
  }))
}
