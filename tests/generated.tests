// The types that tests take as parameters, and the rules that their generated values stand for.

import daterules { Period, Rule, Step, Weekday, WorkingCalendar }
import time { Date }
import ../test/support/build { new_calendar }
import ./helpers { date }

// Steps with offsets of any size. There are few, since a test may take them from 146,097 days.
pub type FewSteps = List<Step> where it.size <= 8

// Steps with offsets that are small enough to walk, and to cancel each other often.
pub type SmallDays = Int where -70 <= it <= 70
pub type SmallMonths = Int where -14 <= it <= 14

pub type SmallStep =
  | days(SmallDays)
  | months(SmallMonths)
  | start_of(Period)
  | end_of(Period)
  | next(Weekday)
  | on_or_after(Weekday)
  | previous(Weekday)
  | on_or_before(Weekday)

pub type SmallSteps = List<SmallStep> where it.size <= 6

pub fn rule_of(steps: [SmallStep]) -> Rule {
  Rule(steps.map(step => match step {
    :days(count) => Step.days(count)
    :months(count) => Step.months(count)
    :start_of(period) => Step.start_of(period)
    :end_of(period) => Step.end_of(period)
    :next(weekday) => Step.next(weekday)
    :on_or_after(weekday) => Step.on_or_after(weekday)
    :previous(weekday) => Step.previous(weekday)
    :on_or_before(weekday) => Step.on_or_before(weekday)
  }))
}

// A rule on two calendars, whose holidays come in runs around one date so that its steps meet them.
pub data Trial { place: Place, first: Closures, second: Closures, steps: TrialSteps }

pub type Place = first_year | last_year | around_2000 | anywhere(Date)
pub data Closures { works_on: Weekday, weekend: List<Weekday>, runs: List<Run> }
pub data Run { from: SmallDays, length: RunLength }
pub type RunLength = Int where 1 <= it <= 40

pub type TrialSteps = List<TrialStep> where it.size <= 4

// A count of working days, which is enough to pass a few weekends and runs of holidays.
pub type SmallCount = Int where -14 <= it <= 14

pub type TrialStep =
  | other(SmallStep)
  | working_days(SmallCount, Bool)  // The Bool chooses the second calendar.
  | following(Bool)
  | preceding(Bool)
  | modified_following(Bool)
  | months_end_to_end(SmallMonths, Bool)

pub fn Trial.rule(self) -> Rule { @rule_with([]) }

// Each calendar also gets those of the added holidays that are outside its listed years.
pub fn Trial.rule_with(self, added: [Run]) -> Rule {
  calendars = [@calendar(@first, added), @calendar(@second, added)]
  Rule(@steps.map(step => match step {
    :other(small) => rule_of([small]).steps()[0]
    :working_days(count, which) => Step.working_days(count, calendars[Int(which)])
    :following(which) => Step.following(calendars[Int(which)])
    :preceding(which) => Step.preceding(calendars[Int(which)])
    :modified_following(which) => Step.modified_following(calendars[Int(which)])
    :months_end_to_end(count, which) => Step.months_end_to_end(count, calendars[Int(which)])
  }))
}

pub fn Trial.starts(self) -> List<Date> { @dates(Run { from: -20, length: 40 }) }

// Whether one of the rule's two calendars lists a year.
pub fn Trial.lists(self, calendar: WorkingCalendar, year: Int) -> Bool {
  @is_listed(if calendar == @calendar(@first, []) { @first } else { @second }, year)
}

fn Trial.is_listed(self, closures: Closures, year: Int) -> Bool {
  weekend = closures.days_off()
  holidays = @holidays(closures.runs).filter(day => not weekend.has(Weekday.all[day.weekday() - 1]))
  holidays.is_empty()
    or (holidays.any(day => day.year <= year) and holidays.any(day => day.year >= year))
}

fn Trial.calendar(self, closures: Closures, added: [Run]) -> WorkingCalendar {
  outside = @holidays(added).filter(day => not @is_listed(closures, day.year))
  new_calendar("Trial", closures.days_off(), @holidays(closures.runs) + outside)
}

fn Closures.days_off(self) -> List<Weekday> { @weekend.filter(day => day != @works_on) }

fn Trial.holidays(self, runs: [Run]) -> List<Date> { runs.flat_map(run => @dates(run)) }

fn Trial.dates(self, run: Run) -> List<Date> {
  middle = match @place {
    :first_year => date("0000-01-01")
    :last_year => date("9999-12-31")
    :around_2000 => date("2000-01-01")
    :anywhere(day) => day
  }

  List.filled_by(run.length, at => at).filter_map(at => middle.plus_days(run.from + at))
}
