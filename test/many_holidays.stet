// Times the calls that try every date, with 1,000 holidays and counts both large and small, and
// runs the others on a very long rule with the same calendar.
import daterules { DayOffset, MonthOffset, Rule, Step, Weekday, WorkingCalendar }
import random
import time { Date }
import ./support/build { new_calendar, usual_weekend }
import ./support/verify { verify, verify_in_time, verify_ratio }

// Comparing takes about 25 of these, and it missed its limit at 50. See `verify_with_room`.
const most_calls = 42

// The holidays are Mondays, about ten years apart.
fn with_holidays(name: Str, weekend: [Weekday]) -> WorkingCalendar {
  first = Date { year: 0, month: 1, day: 3 }
  holidays = List.filled_by(1000, at => first.plus_days(at * 3654) else panic("that's a date"))
  new_calendar(name, weekend, holidays)
}

// Whatever the count, this ends on the last working day on or before its start.
fn there_and_back(count: DayOffset, workdays: WorkingCalendar) -> Rule {
  Rule([
    :working_days(count, workdays),
    :working_days(-count, workdays),
    :modified_following(workdays),
  ])
}

// Unlike a count, these steps have to find a month.
fn by_months(workdays: WorkingCalendar) -> Rule {
  Rule([:modified_following(workdays), :months(1), :modified_following(workdays)])
}

// A comparison that keeps to its time here may not on a busy machine, so this also measures it in
// calls of `is_working_day` for each date.
fn verify_with_room(
  what: Str,
  workdays: WorkingCalendar,
  dates: [Date],
  holds: concurrent fn() -> Bool,
) {
  verify_ratio(
    what,
    most_calls,
    baseline: () => dates.count(date => workdays.is_working_day(date)) > 0,
    measured: holds,
  )
}

// Picks 1,000 different weekdays.
fn scattered_over(dates: [Date]) -> List<Date> {
  var rng = random.new(2027), weekdays = dates.filter(date => date.weekday() <= 5)
  rng.shuffle(edit weekdays)
  copy weekdays[..1000]
}

// This is the slowest kind of step, since it also has to find the month's last working day.
fn roll_over(counts: [MonthOffset], workdays: WorkingCalendar) -> Rule {
  Rule(counts.map(count => Step.months_end_to_end(count, workdays)))
}

fn compare_among_scattered_holidays() {
  dates = Date { year: 0, month: 1, day: 1 }.through(Date { year: 9999, month: 12, day: 31 })
  holidays = scattered_over(dates)
  ours = new_calendar("Ours", usual_weekend, holidays)
  rule = roll_over([1, 3, -6], ours)
  renamed = new_calendar("Renamed", usual_weekend, holidays)
  verify_with_room("renamed", ours, dates, () => rule.is_same_as(roll_over([1, 3, -6], renamed)))

  // The year 1999 is the last to be tried, and no later start reaches back as far as this.
  theirs =
    new_calendar("Theirs", usual_weekend, holidays + [Date { year: 1999, month: 10, day: 15 }])
  verify_with_room("one holiday apart", ours, dates, () => {
    rule.find_difference(roll_over([1, 3, -6], theirs))?.year == 1999
  })

  // The same goes for any counts and weekend. These are small, so that each step stays among the
  // holidays and has to search them. `main` tries the largest.
  var rng = random.new(1999)
  for days_off in [0, 2, 4] {
    var weekdays = copy Weekday.all
    rng.shuffle(edit weekdays)
    counts = List.filled_by(3, _ => MonthOffset(rng.below(241) - 120))
    one = new_calendar("One", weekdays[..days_off], holidays)
    other = new_calendar("Other", weekdays[..days_off], holidays)
    verify_with_room("{counts} with {days_off} days off", ours, dates, () => {
      roll_over(counts, one).is_same_as(roll_over(counts, other))
    })
  }
}

fn main() {
  compare_among_scattered_holidays()

  usual = with_holidays("Usual", usual_weekend)
  mondays = with_holidays("Mondays", Weekday.all[1..])

  for (workdays, longest_gap) in [(usual, 3), (mondays, 13)] {
    far = there_and_back(3_652_424, workdays)
    verify_in_time("delays", () => far.delays()?.shortest.days == -longest_gap)
    verify_in_time("is_same_as", () => far.is_same_as(there_and_back(1, workdays)))
  }

  // The names differ, so the rules aren't seen to be the same by their spelling.
  renamed = with_holidays("Renamed", Weekday.all[1..])
  verify_in_time("months", () => by_months(mondays).is_same_as(by_months(renamed)))

  largest: List<MonthOffset> = [119_999, -119_999, 1]
  verify_in_time("end to end", () => {
    roll_over(largest, mondays).is_same_as(roll_over(largest, renamed))
  })

  friday = Date { year: 2027, month: 1, day: 8 }
  loan = Rule(List.filled(360, Step.months_end_to_end(1, usual)))
  a_year_on = Date { year: 2028, month: 1, day: 7 }
  verify_in_time("loan", () => loan.delays_between(friday, a_year_on) is not none, limit: 1s)

  million = Rule(List.filled(1_000_000, Step.working_days(1, usual)))
  target = Rule([:working_days(1_000_000, usual)]).apply(friday) else panic("that's a date")
  verify("apply", million.apply(friday) == target)
  verify("starts_for", million.starts_for(target).first() == friday)
  verify("simplified", million.simplified().steps() == [:working_days(1_000_000, usual)])
}
