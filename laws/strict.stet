// Which dates `apply_strictly` refuses, and why the others can be trusted.

part of proved

// This law and the next two say which dates are refused.
pub proof fn a_strict_step_starts_and_lands_in_listed_years(
  only: Step,
  name: Str,
  weekend: [Weekday],
  holidays: [Date],
  start: Date,
) {
  require WorkingCalendar.of(name, weekend, holidays) is some(workdays)
    and only is :working_days(_, own)
      | :months_end_to_end(_, own)
      | :following(own)
      | :preceding(own)
      | :modified_following(own)
    and own == workdays

  spec usual = Rule([only]).apply(start)
  spec is_listed = usual is some(end)
    and is_listed_year(weekend, holidays, start.year)
    and is_listed_year(weekend, holidays, end.year)

  claim Rule([only]).apply_strictly(start) == if is_listed { usual } else { none }

  if usual is some(end) {
    one_step_reaches(only, start, end)
    calendar.date_is_on_the_calendar(start)
    calendar.date_is_on_the_calendar(end)
    working.holidays_give_the_listed_years(name, weekend, holidays, time.epoch_day(start))
    working.holidays_give_the_listed_years(name, weekend, holidays, time.epoch_day(end))
  }
}

pub proof fn a_rule_without_holidays_is_never_refused(rule: Rule, start: Date) {
  require not has_holidays(rule.steps())

  claim rule.apply_strictly(start) == rule.apply(start)

  strict.only_holidays_refuse(rule.steps(), time.epoch_day(start))
}

pub proof fn a_strict_chain_is_its_parts_in_turn(first: Rule, second: Rule, start: Date) {
  claim if first.apply(start) is some(middle) {
    first.then(second).apply_strictly(start)
      == if first.apply_strictly(start) is none { none } else { second.apply_strictly(middle) }
  }

  a_chain_is_its_parts_in_turn(first, second, start)
  strict.stays_listed_in_turn(first.steps(), second.steps(), time.epoch_day(start))
}

// Whether the other steps are these, but for what their calendars have outside these listed years.
spec fn match_where_listed(steps: [Step], others: [Step]) -> Bool {
  steps.size == others.size and every at in 0..steps.size { matches(steps[at], others[at]) }
}

spec fn matches(step: Step, other: Step) -> Bool {
  workdays = calendar_of(step) else return other == step
  calendar_of(other) is some(extended)
    and other == on_calendar(step, extended)
    and agree_where_listed(workdays, extended)
}

// The same step on another calendar.
spec fn on_calendar(step: Step, workdays: WorkingCalendar) -> Step {
  match step {
    :working_days(count, _) => :working_days(count, workdays)
    :following(_) => :following(workdays)
    :preceding(_) => :preceding(workdays)
    :modified_following(_) => :modified_following(workdays)
    :months_end_to_end(count, _) => :months_end_to_end(count, workdays)
    else => step
  }
}

// Whether the other calendar has the same working days in this one's listed years.
spec fn agree_where_listed(workdays: WorkingCalendar, other: WorkingCalendar) -> Bool {
  every day: meaning.AnyDay {
    if exact_lists(workdays, day.number) {
      exact_is_working(workdays, day.number) == exact_is_working(other, day.number)
    }
  }
}

// A strict date is the usual date, even after each step's calendar has gained or lost any days
// outside its listed years.
pub proof fn a_strict_date_stays_right(rule: Rule, extended: Rule, start: Date) {
  require match_where_listed(rule.steps(), extended.steps())

  claim if rule.apply_strictly(start) is some(end) {
    rule.apply(start) == end and extended.apply(start) == end
  }

  unlisted_years_change_nothing(rule.steps(), extended.steps(), time.epoch_day(start))
}

// So the law above covers any holidays that are added before or after the listed years.
pub proof fn added_holidays_leave_the_listed_years_alone(
  name: Str,
  weekend: [Weekday],
  holidays: [Date],
  added: [Date],
  all: [Date],
) {
  require all == holidays + added
  require every date in added { not is_listed_year(weekend, holidays, date.year) }

  claim if WorkingCalendar.of(name, weekend, holidays) is some(workdays) {
    WorkingCalendar.of(name, weekend, all) is some(extended)
      and agree_where_listed(workdays, extended)
  }

  if WorkingCalendar.of(name, weekend, holidays) is some(workdays)
      and WorkingCalendar.of(name, weekend, all) is some(extended) {
    // With something to add, the calendar has holidays, and so its listed days are all Dates.
    if added.size > 0 {
      prove not is_listed_year(weekend, holidays, added[0].year)
      prove every day: meaning.AnyDay {
        if exact_lists(workdays, day.number) {
          exact_is_working(workdays, day.number) == exact_is_working(extended, day.number)
        }
      } by {
        date = time.date_of_epoch_day(day.number)
        working.holidays_give_the_listed_years(name, weekend, holidays, day.number)
        calendar.dates_fill_whole_months(day.number)
        calendar.date_is_on_the_calendar(date)
      }
    }
  }
}
