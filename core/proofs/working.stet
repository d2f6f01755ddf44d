part of working

// These two lemmas are what makes the numbering right. The rest follow from them.

pub proof fn each_working_day_counts(workdays: WorkingCalendar, day: Int) {
  claim exact_number(workdays, day + 1)
    == exact_number(workdays, day) + Int(exact_is_working(workdays, day))

  workweek.each_open_day_counts(workdays.contents.week, day)

  // A holiday takes back what its open day added.
  ascending.each_is_counted_once(workdays.contents.holidays, day)
}

pub proof fn a_day_has_its_number(workdays: WorkingCalendar, number: Int) {
  spec day = exact_day(workdays, number)

  claim exact_is_working(workdays, day) and exact_number(workdays, day) == number

  spec week = workdays.contents.week
  spec holidays = workdays.contents.holidays
  spec passed = exact_below(workdays.contents.resumes, number + 1)
  ascending.lower_ones_come_first(workdays.contents.resumes, number + 1)
  workweek.a_day_has_its_number(week, number + passed)

  // The day is after the holidays that were passed, and before the others.
  if passed > 0 {
    workweek.numbers_are_in_order(week, day, holidays[passed - 1])
    prove holidays[passed - 1] < day
  }

  if passed < holidays.size { workweek.numbers_are_in_order(week, holidays[passed], day) }
}

pub proof fn numbers_are_in_order(workdays: WorkingCalendar, earlier: Int, later: Int) {
  claim if earlier <= later {
    exact_number(workdays, earlier) <= exact_number(workdays, later)
  }

  decreases max(later - earlier, 0)

  if earlier < later {
    numbers_are_in_order(workdays, earlier, later - 1)
    each_working_day_counts(workdays, later - 1)
  }
}

pub proof fn a_lower_number_is_earlier(workdays: WorkingCalendar, number: Int, day: Int) {
  claim (exact_day(workdays, number) < day) == (number < exact_number(workdays, day))

  spec numbered = exact_day(workdays, number)
  a_day_has_its_number(workdays, number)
  each_working_day_counts(workdays, numbered)
  numbers_are_in_order(workdays, numbered + 1, day)
  numbers_are_in_order(workdays, day, numbered)
}

pub proof fn a_number_has_one_day(workdays: WorkingCalendar, number: Int, day: Int) {
  claim (exact_day(workdays, number) == day)
    == (exact_is_working(workdays, day) and exact_number(workdays, day) == number)

  a_lower_number_is_earlier(workdays, number, day)
  a_lower_number_is_earlier(workdays, number, day + 1)
}

// Each move goes to a day that's a fixed count from the start's number.
pub proof fn moves_keep_order(workdays: WorkingCalendar, count: Int, earlier: Int, later: Int) {
  claim if earlier <= later {
    exact_day(workdays, exact_number(workdays, earlier) + count)
      <= exact_day(workdays, exact_number(workdays, later) + count)
  }

  numbers_are_in_order(workdays, earlier, later)
}

// If there's no working day from one day to a later one, both are followed by the same one.
pub proof fn no_working_day_is_skipped(workdays: WorkingCalendar, earlier: Int, later: Int) {
  require earlier <= later

  claim exact_preceding(workdays, earlier) <= earlier <= exact_following(workdays, earlier)
  claim exact_following(workdays, earlier) <= exact_preceding(workdays, later)
    or exact_following(workdays, earlier) == exact_following(workdays, later)

  spec number = exact_number(workdays, earlier)
  a_lower_number_is_earlier(workdays, number, earlier)
  a_lower_number_is_earlier(workdays, exact_number(workdays, earlier + 1) - 1, earlier + 1)
  numbers_are_in_order(workdays, earlier, later)
  each_working_day_counts(workdays, later)
  a_day_has_its_number(workdays, number)
  a_lower_number_is_earlier(
    workdays,
    exact_number(workdays, later + 1) - 1,
    exact_day(workdays, number),
  )
}

pub proof fn preceding_is_the_latest(workdays: WorkingCalendar, day: Int, other: Int) {
  spec preceding = exact_preceding(workdays, day)

  claim preceding <= day and exact_is_working(workdays, preceding)
  claim if other <= day and exact_is_working(workdays, other) { other <= preceding }

  spec number = exact_number(workdays, day + 1) - 1
  a_day_has_its_number(workdays, number)
  a_lower_number_is_earlier(workdays, number, day + 1)
  a_lower_number_is_earlier(workdays, number, other)
  numbers_are_in_order(workdays, other + 1, day + 1)
}

pub proof fn a_count_goes_its_way(workdays: WorkingCalendar, day: Int, count: Int) {
  claim (exact_counted(workdays, day, count) < day) == (count < 0)

  a_lower_number_is_earlier(workdays, exact_number(workdays, day) + count, day)
  a_lower_number_is_earlier(workdays, exact_number(workdays, day + 1) + count - 1, day + 1)
}

pub proof fn holidays_give_the_listed_years(
  name: Str,
  weekend: [Weekday],
  holidays: [Date],
  day: Int,
) {
  claim if WorkingCalendar.of(name, weekend, holidays) is some(workdays) {
    exact_lists(workdays, day) == is_listed_year(weekend, holidays, exact_year_of(day))
  }

  if WorkingCalendar.of(name, weekend, holidays) is some(workdays) {
    spec days = workdays.contents.holidays
    prove every date: Date {
      days.has(time.epoch_day(date)) == (holidays.has(date) and not is_on(weekend, date))
    }

    if days.size > 0 {
      spec first = time.date_of_epoch_day(days[0])
      spec last = time.date_of_epoch_day(days[days.size - 1])
      calendar.date_is_on_the_calendar(first)
      calendar.date_is_on_the_calendar(last)
      prove holidays.has(first) and not is_on(weekend, first)
      prove every date in holidays { is_on(weekend, date) or first.year <= date.year <= last.year }
    }
  }
}

pub proof fn listed_years_have_no_gaps(workdays: WorkingCalendar, one: Int, day: Int, other: Int) {
  claim if min(one, other) <= day <= max(one, other) {
    if exact_lists(workdays, one) and exact_lists(workdays, other) { exact_lists(workdays, day) }
  }

  calendar.months_follow_days(min(one, other), day)
  calendar.months_follow_days(day, max(one, other))
}

// A month that isn't listed has no holidays, so it has a working day.
pub proof fn an_unlisted_month_is_not_skipped(workdays: WorkingCalendar, month: Int) {
  spec end = calendar.exact_month_start(month + 1) - 1

  claim if exact_lists(workdays, exact_preceding(workdays, end)) { exact_lists(workdays, end) }

  spec week = workdays.contents.week
  spec holidays = workdays.contents.holidays
  spec number = week.exact_number(end - 6)
  spec open = week.exact_day(number)
  workweek.a_day_has_its_number(week, number)
  workweek.every_week_has_an_open_day(week, end - 6, open)
  workweek.each_open_day_counts(week, open)
  prove end - 6 <= open <= end  // The month's last week has an open day.

  preceding_is_the_latest(workdays, end, open)
  calendar.month_has_its_length(month)
  calendar.day_is_in_one_month(open, month)
  calendar.day_is_in_one_month(end, month + 1)
  calendar.months_follow_days(open, exact_preceding(workdays, end))
  calendar.months_follow_days(exact_preceding(workdays, end), end)
  if holidays.has(open) {
    calendar.months_follow_days(open, holidays[holidays.size - 1])
  }
}

pub proof fn moves_repeat(workdays: WorkingCalendar, count: Int, day: Int, weeks: Int) {
  require not workdays.has_holidays()

  claim exact_day(workdays, exact_number(workdays, day + weeks * 7) + count)
    == exact_day(workdays, exact_number(workdays, day) + count) + weeks * 7

  spec week = workdays.contents.week
  workweek.numbers_repeat(week, day, weeks)
  workweek.days_repeat(week, week.exact_number(day) + count, weeks)
}

// A working day takes at most a week, and so does each holiday.
proof fn a_move_has_a_limit(workdays: WorkingCalendar, number: Int, day: Int) {
  spec count = (number - exact_number(workdays, day)).abs()

  claim (exact_day(workdays, number) - day).abs() < 7 * (count + date_count + 1)

  spec reached = exact_day(workdays, number)
  a_day_has_its_number(workdays, number)
  workweek.every_week_has_an_open_day(workdays.contents.week, day, reached)  // A move forward.
  workweek.every_week_has_an_open_day(workdays.contents.week, reached, day)  // Or a move back.
}

// There are no more holidays between two others than open days.
proof fn resumes_are_in_order(week: Workweek, holidays: [Int], i: Int, j: Int) {
  require rises(holidays) and 0 <= i <= j < holidays.size
  require every day in holidays { week.exact_is_open(day) }

  claim week.exact_number(holidays[i]) - i <= week.exact_number(holidays[j]) - j
  decreases j - i

  if i < j {
    resumes_are_in_order(week, holidays, i, j - 1)
    workweek.each_open_day_counts(week, holidays[j - 1])
  }
}
