// Laws about the package's public calls. This file is only here for its proofs.

// The same line in daterules.stet doesn't reach this file, since nothing imports it.
must be proved

import time { Date }
import ./core/calendar
import ./core/meaning
import ./core/step { has_holidays }
import ./core/strict
import ./core/working { exact_number, is_listed_year }
import ./daterules { DayOffset, MonthOffset, Period, Rule, Step, Weekday, WorkingCalendar }

// The first laws say what each step does in the time package's terms, so that they share nothing
// with the definitions that the other claims are written in.

pub proof fn a_day_offset_adds_days(count: DayOffset, start: Date) {
  claim Rule([:days(count)]).apply(start) == start.plus_days(count)
}

pub proof fn a_month_offset_adds_months(count: MonthOffset, start: Date) {
  claim Rule([:months(count)]).apply(start) == start.plus_months(count)

  spec month = start.year * 12 + start.month - 1 + count
  spec end = meaning.exact_move(:months(count), time.epoch_day(start))
  calendar.date_is_on_the_calendar(start)
  calendar.month_has_its_length(month)
  calendar.day_is_in_one_month(end, month)
  calendar.day_is_in_one_month(end, month + 1)
  calendar.dates_fill_whole_months(end)
  if start.plus_months(count) is some(expected) { calendar.date_is_on_the_calendar(expected) }
}

spec fn first_month(period: Period, date: Date) -> time.Month {
  match period {
    :month => date.month
    :quarter => [1, 1, 1, 4, 4, 4, 7, 7, 7, 10, 10, 10][date.month - 1]
    :year => 1
  }
}

spec fn last_month(period: Period, date: Date) -> time.Month {
  match period {
    :month => date.month
    :quarter => [3, 3, 3, 6, 6, 6, 9, 9, 9, 12, 12, 12][date.month - 1]
    :year => 12
  }
}

pub proof fn a_period_starts_on_its_first_day(period: Period, start: Date) {
  spec expected = Date { year: start.year, month: first_month(period, start), day: 1 }

  claim Rule([:start_of(period)]).apply(start) == expected

  calendar.date_is_on_the_calendar(start)
  calendar.date_is_on_the_calendar(expected)
  one_step_gives(:start_of(period), start, expected)
}

pub proof fn a_period_ends_on_its_last_day(period: Period, start: Date) {
  spec month = last_month(period, start)
  spec expected = Date { year: start.year, month, day: time.month_length(start.year, month) }

  claim Rule([:end_of(period)]).apply(start) == expected

  calendar.date_is_on_the_calendar(start)
  calendar.date_is_on_the_calendar(expected)
  calendar.month_has_its_length(start.year * 12 + month - 1)
  prove meaning.exact_first_month(period, start.year * 12 + start.month - 1) + period.months
    == start.year * 12 + month
  one_step_gives(:end_of(period), start, expected)
}

proof fn one_step_gives(only: Step, start: Date, end: Date) {
  require meaning.exact_move(only, time.epoch_day(start)) == time.epoch_day(end)

  claim Rule([only]).apply(start) == end

  time.epoch_day_round_trip(end)
}

// What `Date.weekday` returns on each weekday. This goes by name, since the code goes by the order
// of the Weekday table, and a law that did too would hold in any order.
spec fn number_of(weekday: Weekday) -> Int {
  match weekday {
    :monday => 1
    :tuesday => 2
    :wednesday => 3
    :thursday => 4
    :friday => 5
    :saturday => 6
    :sunday => 7
  }
}

// Any seven days in a row have each weekday once, so this settles which date a move gives.
pub proof fn a_weekday_move_finds_its_weekday(weekday: Weekday, start: Date, days: Int) {
  require start.plus_days(days) is some(end) and end.weekday() == number_of(weekday)

  spec end = start.plus_days(days)
  claim if 1 <= days <= 7 { Rule([:next(weekday)]).apply(start) == end }
  claim if 0 <= days <= 6 { Rule([:on_or_after(weekday)]).apply(start) == end }
  claim if -7 <= days <= -1 { Rule([:previous(weekday)]).apply(start) == end }
  claim if -6 <= days <= 0 { Rule([:on_or_before(weekday)]).apply(start) == end }

  if end is some(date) {
    if 1 <= days <= 7 { one_step_gives(:next(weekday), start, date) }
    if 0 <= days <= 6 { one_step_gives(:on_or_after(weekday), start, date) }
    if -7 <= days <= -1 { one_step_gives(:previous(weekday), start, date) }
    if -6 <= days <= 0 { one_step_gives(:on_or_before(weekday), start, date) }
  }
}

// The law above leaves out a move that would leave the calendar. This one shows that it can't give
// some other date instead.
pub proof fn a_weekday_move_finds_nothing_else(weekday: Weekday, start: Date, end: Date) {
  spec is_that_weekday = end.weekday() == number_of(weekday)
  spec days = time.days_between(start, end)

  claim if Rule([:next(weekday)]).apply(start) == end { is_that_weekday and 1 <= days <= 7 }
  claim if Rule([:on_or_after(weekday)]).apply(start) == end { is_that_weekday and 0 <= days <= 6 }
  claim if Rule([:previous(weekday)]).apply(start) == end { is_that_weekday and -7 <= days <= -1 }
  claim if Rule([:on_or_before(weekday)]).apply(start) == end {
    is_that_weekday and -6 <= days <= 0
  }

  one_step_gave(:next(weekday), start, end)
  one_step_gave(:on_or_after(weekday), start, end)
  one_step_gave(:previous(weekday), start, end)
  one_step_gave(:on_or_before(weekday), start, end)
}

proof fn one_step_gave(only: Step, start: Date, end: Date) {
  spec reached = meaning.exact_move(only, time.epoch_day(start))

  claim if Rule([only]).apply(start) == end { reached == time.epoch_day(end) }
}

pub proof fn only_a_weekend_of_seven_days_is_refused(
  name: Str,
  weekend: [Weekday],
  holidays: [Date],
) {
  claim (WorkingCalendar.of(name, weekend, holidays) is none)
    == every weekday: Weekday { weekend.has(weekday) }
}

pub proof fn a_working_day_is_neither_weekend_nor_holiday(
  name: Str,
  weekend: [Weekday],
  holidays: [Date],
  date: Date,
) {
  spec is_on_weekend = any weekday in weekend { number_of(weekday) == date.weekday() }

  claim if WorkingCalendar.of(name, weekend, holidays) is some(workdays) {
    workdays.is_working_day(date) == not (is_on_weekend or holidays.has(date))
  }
}

// This holds wherever the steps before it went, on the calendar or off it.
pub proof fn a_working_day_step_lands_on_one(
  earlier: Rule,
  count: DayOffset,
  months: MonthOffset,
  workdays: WorkingCalendar,
  last: Step,
  start: Date,
) {
  require last == :working_days(count, workdays)
    or last == :following(workdays)
    or last == :preceding(workdays)
    or last == :modified_following(workdays)
    or last == :months_end_to_end(months, workdays)

  claim if earlier.then(Rule([last])).apply(start) is some(end) { workdays.is_working_day(end) }

  spec middle = meaning.exact_follow(earlier.steps(), time.epoch_day(start))
  meaning.lands_on_a_working_day(last, middle)
}

// Counts the working days from one day number up to another, which is left out.
spec fn working_days_in(workdays: WorkingCalendar, from: Int, to: Int) -> Int {
  decreases max(to - from, 0)

  if to <= from { return 0 }
  working_days_in(workdays, from, to - 1)
    + Int(workdays.is_working_day(time.date_of_epoch_day(to - 1)))
}

// This law and the next two say both that the step gives such a date, and that it gives no other.
pub proof fn a_count_passes_that_many_working_days(
  count: DayOffset,
  workdays: WorkingCalendar,
  start: Date,
  end: Date,
) {
  spec from = time.epoch_day(start)
  spec to = time.epoch_day(end)
  spec is_result = Rule([:working_days(count, workdays)]).apply(start) == end

  claim if count > 0 {
    is_result
      == (workdays.is_working_day(end) and working_days_in(workdays, from + 1, to + 1) == count)
  }

  claim if count < 0 {
    is_result == (workdays.is_working_day(end) and working_days_in(workdays, to, from) == -count)
  }

  one_step_reaches(:working_days(count, workdays), start, end)
  working.each_working_day_counts(workdays, to)
  working.a_number_has_one_day(workdays, exact_number(workdays, from + 1) + count - 1, to)
  working.a_number_has_one_day(workdays, exact_number(workdays, from) + count, to)
  numbers_count_working_days(workdays, from + 1, to + 1)
  numbers_count_working_days(workdays, to, from)  // For a negative count.
}

pub proof fn following_finds_the_first_working_day(
  workdays: WorkingCalendar,
  start: Date,
  end: Date,
) {
  spec from = time.epoch_day(start)
  spec to = time.epoch_day(end)

  claim (Rule([:following(workdays)]).apply(start) == end)
    == (workdays.is_working_day(end) and from <= to and working_days_in(workdays, from, to) == 0)
  claim Rule([:working_days(0, workdays)]).apply(start) == Rule([:following(workdays)]).apply(start)

  one_step_reaches(:following(workdays), start, end)
  working.no_working_day_is_skipped(workdays, from, from)
  working.a_number_has_one_day(workdays, exact_number(workdays, from), to)
  working.numbers_are_in_order(workdays, from, to)
  numbers_count_working_days(workdays, from, to)
}

pub proof fn preceding_finds_the_last_working_day(
  workdays: WorkingCalendar,
  start: Date,
  end: Date,
) {
  spec from = time.epoch_day(start)
  spec to = time.epoch_day(end)

  claim (Rule([:preceding(workdays)]).apply(start) == end)
    == (workdays.is_working_day(end)
      and to <= from
      and working_days_in(workdays, to + 1, from + 1) == 0)

  one_step_reaches(:preceding(workdays), start, end)
  working.each_working_day_counts(workdays, to)
  working.no_working_day_is_skipped(workdays, from, from)
  working.a_number_has_one_day(workdays, exact_number(workdays, from + 1) - 1, to)
  working.numbers_are_in_order(workdays, to + 1, from + 1)
  numbers_count_working_days(workdays, to + 1, from + 1)
}

pub proof fn modified_following_turns_back_at_month_end(workdays: WorkingCalendar, start: Date) {
  spec following = Rule([:following(workdays)]).apply(start)
  spec stays = following is some(end) and end.year == start.year and end.month == start.month

  claim Rule([:modified_following(workdays)]).apply(start)
    == if stays { following } else { Rule([:preceding(workdays)]).apply(start) }

  spec reached = working.exact_following(workdays, time.epoch_day(start))
  calendar.date_is_on_the_calendar(start)
  calendar.date_is_on_the_calendar(time.date_of_epoch_day(reached))
  calendar.dates_fill_whole_months(reached)
  time.date_round_trip_from_day(reached)
}

spec fn is_last_working_day(workdays: WorkingCalendar, date: Date) -> Bool {
  workdays.is_working_day(date) and every other: Date {
    if other.year == date.year and other.month == date.month and other.day > date.day {
      not workdays.is_working_day(other)
    }
  }
}

// This says what the step gives from every date, in terms of the steps above.
pub proof fn end_to_end_depends_on_the_last_working_day(
  count: MonthOffset,
  workdays: WorkingCalendar,
  start: Date,
) {
  spec end = Rule([:months_end_to_end(count, workdays)]).apply(start)

  claim if is_last_working_day(workdays, start) {
    end == Rule([:months(count), :end_of(:month), :preceding(workdays)]).apply(start)
  } else {
    end == Rule([:months(count), :modified_following(workdays)]).apply(start)
  }

  spec day = time.epoch_day(start)
  a_month_has_one_last_working_day(workdays, start)
  meaning.month_reached(:months(count), day)
  prove meaning.exact_follow([:months(count), :end_of(:month), :preceding(workdays)], day)
    == meaning.exact_last_working_day(workdays, calendar.exact_month_of(day) + count)
}

// A contract that starts on a month's last working day ends on one, and in the right month.
pub proof fn a_last_working_day_leads_to_another(
  count: MonthOffset,
  workdays: WorkingCalendar,
  start: Date,
  end: Date,
) {
  require is_last_working_day(workdays, start) and is_last_working_day(workdays, end)
  require (end.year - start.year) * 12 + end.month - start.month == count

  claim Rule([:months_end_to_end(count, workdays)]).apply(start) == end

  calendar.date_is_on_the_calendar(start)
  calendar.date_is_on_the_calendar(end)
  a_month_has_one_last_working_day(workdays, start)
  a_month_has_one_last_working_day(workdays, end)  // So it's the one that the step finds.
  one_step_gives(:months_end_to_end(count, workdays), start, end)
}

proof fn a_month_has_one_last_working_day(workdays: WorkingCalendar, date: Date) {
  spec day = time.epoch_day(date)
  spec month = calendar.exact_month_of(day)
  spec last = meaning.exact_last_working_day(workdays, month)

  claim is_last_working_day(workdays, date) == (day == last)

  spec end = calendar.exact_month_start(month + 1) - 1
  calendar.date_is_on_the_calendar(date)
  working.preceding_is_the_latest(workdays, end, day)
  if day == last {
    prove every other: Date {
      if other.year == date.year and other.month == date.month and other.day > date.day {
        not workdays.is_working_day(other)
      }
    } by {
      calendar.date_is_on_the_calendar(other)
      calendar.day_is_in_its_month(time.epoch_day(other))
      working.preceding_is_the_latest(workdays, end, time.epoch_day(other))
    }
  } else if day < last {
    spec other = time.date_of_epoch_day(last)
    calendar.day_is_in_one_month(last, month + 1)
    calendar.dates_fill_whole_months(last)
    calendar.date_is_on_the_calendar(other)
    prove workdays.is_working_day(other) and other.day > date.day  // So the date isn't the last.
  }
}

proof fn one_step_reaches(only: Step, start: Date, end: Date) {
  claim (Rule([only]).apply(start) == end)
    == (meaning.exact_move(only, time.epoch_day(start)) == time.epoch_day(end))

  if meaning.exact_move(only, time.epoch_day(start)) == time.epoch_day(end) {
    one_step_gives(only, start, end)
  }
}

proof fn numbers_count_working_days(workdays: WorkingCalendar, from: Int, to: Int) {
  require calendar.first_day <= from and to <= calendar.last_day + 1

  claim working_days_in(workdays, from, to)
    == max(exact_number(workdays, to) - exact_number(workdays, from), 0)
  decreases max(to - from, 0)

  working.numbers_are_in_order(workdays, to, from)
  if from < to {
    numbers_count_working_days(workdays, from, to - 1)
    working.numbers_are_in_order(workdays, from, to - 1)
    working.each_working_day_counts(workdays, to - 1)
  }
}

pub proof fn a_rule_keeps_its_steps(first: List<Step>, second: List<Step>) {
  claim Rule(first).steps() == first
  claim Rule(first).then(Rule(second)).steps() == first + second
}

pub proof fn a_chain_is_its_parts_in_turn(first: Rule, second: Rule, start: Date) {
  claim if first.apply(start) is some(middle) {
    first.then(second).apply(start) == second.apply(middle)
  }

  meaning.follow_in_turn(first.steps(), second.steps(), time.epoch_day(start))
}

// The date that's reached by applying each step as a rule of its own, or none if one gives no date.
spec fn one_at_a_time(steps: [Step], start: Date) -> Date? {
  last = steps.last() else return start
  reached = one_at_a_time(steps[..steps.size - 1], start) else return none
  Rule([last]).apply(reached)
}

pub proof fn a_rule_is_its_steps_in_turn(steps: List<Step>, start: Date) {
  claim if one_at_a_time(steps, start) is some(end) {
    Rule(steps).apply(start) == end and Rule(steps).simplified().apply(start) == end
  }

  if one_at_a_time(steps, start) is some(end) { steps_reach(steps, start) }
}

proof fn steps_reach(steps: [Step], start: Date) {
  claim if one_at_a_time(steps, start) is some(end) {
    meaning.exact_follow(steps, time.epoch_day(start)) == time.epoch_day(end)
  }

  if steps.last() is some(last) {
    spec others = steps[..steps.size - 1]
    steps_reach(others, start)
    if one_at_a_time(others, start) is some(middle) and one_at_a_time(steps, start) is some(end) {
      one_step_gave(last, middle, end)
    }
  }
}

// Unlike two rules that are only called the same, this needs no limit on how far a rule moves.
pub proof fn a_part_of_a_chain_can_be_simplified(
  middle: Rule,
  earlier: Rule,
  later: Rule,
  start: Date,
) {
  claim earlier.then(middle.simplified()).then(later).apply(start)
    == earlier.then(middle).then(later).apply(start)
  claim earlier.then(middle.simplified()).then(later).apply_strictly(start)
    == earlier.then(middle).then(later).apply_strictly(start)

  meaning.replace_within(
    earlier.steps(),
    middle.steps(),
    middle.simplified().steps(),
    later.steps(),
  )
  strict.replace_within(earlier.steps(), middle.steps(), middle.simplified().steps(), later.steps())
}

// The laws above stop where a step leaves the calendar. This one says that it's the same calendar
// out there: a rule without holidays gives the same date if it's applied whole 400-year cycles
// away.
pub proof fn steps_do_the_same_in_every_cycle(rule: Rule, cycles: Int, start: Date) {
  require -24 <= cycles <= 24 and not has_holidays(rule.steps())

  spec days = cycles * 146_097
  claim Rule([:days(days)]).then(rule).then(Rule([:days(-days)])).apply(start) == rule.apply(start)

  spec day = time.epoch_day(start)
  spec away: List<Step> = [:days(days)]
  meaning.follow_in_turn(away, rule.steps(), day)
  meaning.follow_repeats(rule.steps(), day, cycles)
}

// Comparing only sees the results that are Dates. That's enough for one rule to stand in for
// another in any chain, if neither has holidays and it moves no date by more than 9,600 years.
pub proof fn the_same_rules_stay_the_same_in_a_chain(
  one: Rule,
  other: Rule,
  earlier: Rule,
  later: Rule,
  start: Date,
) {
  require one.is_same_as(other) and stays_within_9600_years(one)
  require not has_holidays(one.steps()) and not has_holidays(other.steps())

  claim earlier.then(one).then(later).apply(start) == earlier.then(other).then(later).apply(start)

  spec day = time.epoch_day(start)
  agree_off_the_calendar(one, other, meaning.exact_follow(earlier.steps(), day))
  meaning.follow_in_turn(earlier.steps() + one.steps(), later.steps(), day)
  meaning.follow_in_turn(earlier.steps() + other.steps(), later.steps(), day)
}

// With holidays, that takes a chain that has a date before the rule and after it.
pub proof fn the_same_rules_stay_the_same_on_the_calendar(
  one: Rule,
  other: Rule,
  earlier: Rule,
  later: Rule,
  start: Date,
) {
  require one.is_same_as(other)
  require earlier.apply(start) is some(middle) and one.apply(middle) is not none

  claim earlier.then(one).then(later).apply(start) == earlier.then(other).then(later).apply(start)

  a_chain_is_its_parts_in_turn(earlier, one, start)  // Both chains reach the same date.
  a_chain_is_its_parts_in_turn(earlier, other, start)
}

spec fn stays_within_9600_years(rule: Rule) -> Bool {
  every date: Date {
    day = time.epoch_day(date)
    -24 * 146_097 <= meaning.exact_follow(rule.steps(), day) - day <= 24 * 146_097
  }
}

proof fn agree_off_the_calendar(one: Rule, other: Rule, day: Int) {
  require one.is_same_as(other) and stays_within_9600_years(one)
  require not has_holidays(one.steps()) and not has_holidays(other.steps())

  claim meaning.exact_follow(one.steps(), day) == meaning.exact_follow(other.steps(), day)

  // The same day has a result in the first cycle if the rule goes forward, and else in the last.
  spec to_first = -(day - calendar.first_day).floor_div(146_097)
  spec cycles = to_first + if meaning.exact_follow(one.steps(), day) >= day { 0 } else { 24 }
  spec near = day + cycles * 146_097
  spec date = time.date_of_epoch_day(near)
  time.date_round_trip_from_day(near)
  meaning.follow_repeats(one.steps(), day, cycles)
  meaning.follow_repeats(other.steps(), day, cycles)
  prove one.outcome(date) is not none and one.outcome(date) == other.outcome(date)
  time.date_round_trip_from_day(meaning.exact_follow(one.steps(), near))
  time.date_round_trip_from_day(meaning.exact_follow(other.steps(), near))
}

// This law and the next two say which dates are refused.
pub proof fn a_strict_step_starts_and_lands_in_listed_years(
  only: Step,
  name: Str,
  weekend: [Weekday],
  holidays: [Date],
  start: Date,
) {
  require WorkingCalendar.of(name, weekend, holidays) is some(workdays)
    and only is :working_days(_, own)
      | :months_end_to_end(_, own)
      | :following(own)
      | :preceding(own)
      | :modified_following(own)
    and own == workdays

  spec usual = Rule([only]).apply(start)
  spec is_listed = usual is some(end)
    and is_listed_year(weekend, holidays, start.year)
    and is_listed_year(weekend, holidays, end.year)

  claim Rule([only]).apply_strictly(start) == if is_listed { usual } else { none }

  if usual is some(end) {
    one_step_gave(only, start, end)
    calendar.date_is_on_the_calendar(start)
    calendar.date_is_on_the_calendar(end)
    working.holidays_give_the_listed_years(name, weekend, holidays, time.epoch_day(start))
    working.holidays_give_the_listed_years(name, weekend, holidays, time.epoch_day(end))
  }
}

pub proof fn a_rule_without_holidays_is_never_refused(rule: Rule, start: Date) {
  require not has_holidays(rule.steps())

  claim rule.apply_strictly(start) == rule.apply(start)

  strict.only_holidays_refuse(rule.steps(), time.epoch_day(start))
}

pub proof fn a_strict_chain_is_its_parts_in_turn(first: Rule, second: Rule, start: Date) {
  claim if first.apply(start) is some(middle) {
    first.then(second).apply_strictly(start)
      == if first.apply_strictly(start) is none { none } else { second.apply_strictly(middle) }
  }

  a_chain_is_its_parts_in_turn(first, second, start)
  strict.stays_listed_in_turn(first.steps(), second.steps(), time.epoch_day(start))
}

// A rule may have several calendars, and each step's may gain or lose any days outside its listed
// years.
pub proof fn a_strict_date_stays_right(rule: Rule, extended: Rule, start: Date) {
  require strict.match_where_listed(rule.steps(), extended.steps())

  claim if rule.apply_strictly(start) is some(end) {
    rule.apply(start) == end and extended.apply(start) == end
  }

  strict.unlisted_years_change_nothing(rule.steps(), extended.steps(), time.epoch_day(start))
}

// So the law above covers any holidays that are added before or after the listed years.
pub proof fn added_holidays_leave_the_listed_years_alone(
  name: Str,
  weekend: [Weekday],
  holidays: [Date],
  added: [Date],
  all: [Date],
) {
  require all == holidays + added
  require every date in added { not is_listed_year(weekend, holidays, date.year) }

  claim if WorkingCalendar.of(name, weekend, holidays) is some(workdays) {
    WorkingCalendar.of(name, weekend, all) is some(extended)
      and working.agree_where_listed(workdays, extended)
  }

  if WorkingCalendar.of(name, weekend, holidays) is some(workdays)
      and WorkingCalendar.of(name, weekend, all) is some(extended) {
    // With something to add, the calendar has holidays, and so its listed days are all Dates.
    if added.size > 0 {
      prove not is_listed_year(weekend, holidays, added[0].year)
      prove every day: meaning.AnyDay {
        if working.exact_lists(workdays, day.number) {
          working.exact_is_working(workdays, day.number)
            == working.exact_is_working(extended, day.number)
        }
      } by {
        date = time.date_of_epoch_day(day.number)
        working.holidays_give_the_listed_years(name, weekend, holidays, day.number)
        calendar.dates_fill_whole_months(day.number)
        calendar.date_is_on_the_calendar(date)
      }
    }
  }
}

pub proof fn a_name_changes_no_date(rule: Rule, renamed: Rule, start: Date) {
  require strict.match_but_for_names(rule.steps(), renamed.steps())

  claim renamed.apply(start) == rule.apply(start)
  claim renamed.apply_strictly(start) == rule.apply_strictly(start)
  claim renamed.is_same_as(rule)

  strict.names_change_nothing(rule.steps(), renamed.steps(), time.epoch_day(start))
  prove every date: Date { renamed.outcome(date) == rule.outcome(date) } by {
    strict.names_change_nothing(rule.steps(), renamed.steps(), time.epoch_day(date))
  }
}

// So the law above covers any two names.
pub proof fn a_name_changes_no_working_day(
  name: Str,
  other_name: Str,
  weekend: [Weekday],
  holidays: [Date],
) {
  claim if WorkingCalendar.of(name, weekend, holidays) is some(workdays) {
    WorkingCalendar.of(other_name, weekend, holidays) is some(renamed)
      and working.differ_only_in_name(workdays, renamed)
  }
}
