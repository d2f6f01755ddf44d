// What a working day is, and what each step that has a calendar gives.

part of proved

pub proof fn only_a_weekend_of_seven_days_is_refused(
  name: Str,
  weekend: [Weekday],
  holidays: [Date],
) {
  claim (WorkingCalendar.of(name, weekend, holidays) is none)
    == every weekday: Weekday { weekend.has(weekday) }
}

pub proof fn a_working_day_is_neither_weekend_nor_holiday(
  name: Str,
  weekend: [Weekday],
  holidays: [Date],
  date: Date,
) {
  spec is_on_weekend = any weekday in weekend { number_of(weekday) == date.weekday() }

  claim if WorkingCalendar.of(name, weekend, holidays) is some(workdays) {
    workdays.is_working_day(date) == not (is_on_weekend or holidays.has(date))
  }
}

// This holds wherever the steps before it went, on the calendar or off it.
pub proof fn a_working_day_step_lands_on_one(
  earlier: Rule,
  count: DayOffset,
  months: MonthOffset,
  workdays: WorkingCalendar,
  last: Step,
  start: Date,
) {
  require last == :working_days(count, workdays)
    or last == :following(workdays)
    or last == :preceding(workdays)
    or last == :modified_following(workdays)
    or last == :months_end_to_end(months, workdays)

  claim if earlier.then(Rule([last])).apply(start) is some(end) { workdays.is_working_day(end) }

  spec middle = meaning.exact_follow(earlier.steps(), time.epoch_day(start))
  meaning.lands_on_a_working_day(last, middle)
}

// Counts the working days from one day number up to another, which is left out.
spec fn working_days_in(workdays: WorkingCalendar, from: Int, to: Int) -> Int {
  decreases max(to - from, 0)

  if to <= from { return 0 }
  working_days_in(workdays, from, to - 1)
    + Int(workdays.is_working_day(time.date_of_epoch_day(to - 1)))
}

// This law and the next two say both that the step gives such a date, and that it gives no other.
pub proof fn a_count_passes_that_many_working_days(
  count: DayOffset,
  workdays: WorkingCalendar,
  start: Date,
  end: Date,
) {
  spec from = time.epoch_day(start)
  spec to = time.epoch_day(end)
  spec is_result = Rule([:working_days(count, workdays)]).apply(start) == end

  claim if count > 0 {
    is_result
      == (workdays.is_working_day(end) and working_days_in(workdays, from + 1, to + 1) == count)
  }

  claim if count < 0 {
    is_result == (workdays.is_working_day(end) and working_days_in(workdays, to, from) == -count)
  }

  one_step_reaches(:working_days(count, workdays), start, end)
  working.each_working_day_counts(workdays, to)
  working.a_number_has_one_day(workdays, exact_number(workdays, from + 1) + count - 1, to)
  working.a_number_has_one_day(workdays, exact_number(workdays, from) + count, to)
  numbers_count_working_days(workdays, from + 1, to + 1)
  numbers_count_working_days(workdays, to, from)  // For a negative count.
}

pub proof fn following_finds_the_first_working_day(
  workdays: WorkingCalendar,
  start: Date,
  end: Date,
) {
  spec from = time.epoch_day(start)
  spec to = time.epoch_day(end)

  claim (Rule([:following(workdays)]).apply(start) == end)
    == (workdays.is_working_day(end) and from <= to and working_days_in(workdays, from, to) == 0)
  claim Rule([:working_days(0, workdays)]).apply(start) == Rule([:following(workdays)]).apply(start)

  one_step_reaches(:following(workdays), start, end)
  working.no_working_day_is_skipped(workdays, from, from)
  working.a_number_has_one_day(workdays, exact_number(workdays, from), to)
  working.numbers_are_in_order(workdays, from, to)
  numbers_count_working_days(workdays, from, to)
}

pub proof fn preceding_finds_the_last_working_day(
  workdays: WorkingCalendar,
  start: Date,
  end: Date,
) {
  spec from = time.epoch_day(start)
  spec to = time.epoch_day(end)

  claim (Rule([:preceding(workdays)]).apply(start) == end)
    == (workdays.is_working_day(end)
      and to <= from
      and working_days_in(workdays, to + 1, from + 1) == 0)

  one_step_reaches(:preceding(workdays), start, end)
  working.each_working_day_counts(workdays, to)
  working.no_working_day_is_skipped(workdays, from, from)
  working.a_number_has_one_day(workdays, exact_number(workdays, from + 1) - 1, to)
  working.numbers_are_in_order(workdays, to + 1, from + 1)
  numbers_count_working_days(workdays, to + 1, from + 1)
}

pub proof fn modified_following_turns_back_at_month_end(workdays: WorkingCalendar, start: Date) {
  spec following = Rule([:following(workdays)]).apply(start)
  spec stays = following is some(end) and end.year == start.year and end.month == start.month

  claim Rule([:modified_following(workdays)]).apply(start)
    == if stays { following } else { Rule([:preceding(workdays)]).apply(start) }

  spec reached = working.exact_following(workdays, time.epoch_day(start))
  calendar.date_is_on_the_calendar(start)
  calendar.date_is_on_the_calendar(time.date_of_epoch_day(reached))
  calendar.dates_fill_whole_months(reached)
  time.date_round_trip_from_day(reached)
}

spec fn is_last_working_day(workdays: WorkingCalendar, date: Date) -> Bool {
  workdays.is_working_day(date) and every other: Date {
    if other.year == date.year and other.month == date.month and other.day > date.day {
      not workdays.is_working_day(other)
    }
  }
}

// This says what the step gives from every date, in terms of the steps above.
pub proof fn end_to_end_depends_on_the_last_working_day(
  count: MonthOffset,
  workdays: WorkingCalendar,
  start: Date,
) {
  spec end = Rule([:months_end_to_end(count, workdays)]).apply(start)

  claim if is_last_working_day(workdays, start) {
    end == Rule([:months(count), :end_of(:month), :preceding(workdays)]).apply(start)
  } else {
    end == Rule([:months(count), :modified_following(workdays)]).apply(start)
  }

  spec day = time.epoch_day(start)
  a_month_has_one_last_working_day(workdays, start)
  meaning.month_reached(:months(count), day)
  prove meaning.exact_follow([:months(count), :end_of(:month), :preceding(workdays)], day)
    == meaning.exact_last_working_day(workdays, calendar.exact_month_of(day) + count)
}

// A contract that starts on a month's last working day ends on one, and in the right month.
pub proof fn a_last_working_day_leads_to_another(
  count: MonthOffset,
  workdays: WorkingCalendar,
  start: Date,
  end: Date,
) {
  require is_last_working_day(workdays, start) and is_last_working_day(workdays, end)
  require (end.year - start.year) * 12 + end.month - start.month == count

  claim Rule([:months_end_to_end(count, workdays)]).apply(start) == end

  calendar.date_is_on_the_calendar(start)
  calendar.date_is_on_the_calendar(end)
  a_month_has_one_last_working_day(workdays, start)
  a_month_has_one_last_working_day(workdays, end)  // So it's the one that the step finds.
  one_step_reaches(:months_end_to_end(count, workdays), start, end)
}
