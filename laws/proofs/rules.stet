// Lemmas for the laws about steps, working days and chains.

part of proved

// Ties a rule of one step to the definition that the package's other claims are written in.
proof fn one_step_reaches(only: Step, start: Date, end: Date) {
  claim (Rule([only]).apply(start) == end)
    == (meaning.exact_move(only, time.epoch_day(start)) == time.epoch_day(end))

  time.epoch_day_round_trip(end)
}

proof fn numbers_count_working_days(workdays: WorkingCalendar, from: Int, to: Int) {
  require calendar.first_day <= from and to <= calendar.last_day + 1

  claim working_days_in(workdays, from, to)
    == max(exact_number(workdays, to) - exact_number(workdays, from), 0)
  decreases max(to - from, 0)

  working.numbers_are_in_order(workdays, to, from)
  if from < to {
    numbers_count_working_days(workdays, from, to - 1)
    working.numbers_are_in_order(workdays, from, to - 1)
    working.each_working_day_counts(workdays, to - 1)
  }
}

proof fn a_month_has_one_last_working_day(workdays: WorkingCalendar, date: Date) {
  spec day = time.epoch_day(date)
  spec month = calendar.exact_month_of(day)
  spec last = meaning.exact_last_working_day(workdays, month)

  claim is_last_working_day(workdays, date) == (day == last)

  spec end = calendar.exact_month_start(month + 1) - 1
  calendar.date_is_on_the_calendar(date)
  working.preceding_is_the_latest(workdays, end, day)
  if day == last {
    prove every other: Date {
      if other.year == date.year and other.month == date.month and other.day > date.day {
        not workdays.is_working_day(other)
      }
    } by {
      calendar.date_is_on_the_calendar(other)
      calendar.day_is_in_its_month(time.epoch_day(other))
      working.preceding_is_the_latest(workdays, end, time.epoch_day(other))
    }
  } else if day < last {
    spec other = time.date_of_epoch_day(last)
    calendar.day_is_in_one_month(last, month + 1)
    calendar.dates_fill_whole_months(last)
    calendar.date_is_on_the_calendar(other)
    prove workdays.is_working_day(other) and other.day > date.day  // So the date isn't the last.
  }
}

proof fn steps_reach(steps: [Step], start: Date) {
  claim if one_at_a_time(steps, start) is some(end) {
    meaning.exact_follow(steps, time.epoch_day(start)) == time.epoch_day(end)
  }

  if steps.last() is some(last) {
    spec others = steps[..steps.size - 1]
    steps_reach(others, start)
    if one_at_a_time(others, start) is some(middle) and one_at_a_time(steps, start) is some(end) {
      one_step_reaches(last, middle, end)
    }
  }
}

proof fn agree_off_the_calendar(one: Rule, other: Rule, day: Int) {
  require one.is_same_as(other) and stays_within_9600_years(one)
  require not has_holidays(one.steps()) and not has_holidays(other.steps())

  claim meaning.exact_follow(one.steps(), day) == meaning.exact_follow(other.steps(), day)

  // The same day has a result in the first cycle if the rule goes forward, and else in the last.
  spec to_first = -(day - calendar.first_day).floor_div(146_097)
  spec cycles = to_first + if meaning.exact_follow(one.steps(), day) >= day { 0 } else { 24 }
  spec near = day + cycles * 146_097
  spec date = time.date_of_epoch_day(near)
  time.date_round_trip_from_day(near)
  meaning.follow_repeats(one.steps(), day, cycles)
  meaning.follow_repeats(other.steps(), day, cycles)
  prove one.outcome(date) is not none and one.outcome(date) == other.outcome(date)
  time.date_round_trip_from_day(meaning.exact_follow(one.steps(), near))
  time.date_round_trip_from_day(meaning.exact_follow(other.steps(), near))
}
