part of meaning

pub proof fn follow_in_turn(first: [Step], second: [Step], day: Int) {
  claim exact_follow(first + second, day) == exact_follow(second, exact_follow(first, day))

  if second.size > 0 { follow_in_turn(first, second[..second.size - 1], day) }
}

pub proof fn follow_keeps_order(steps: [Step], earlier: Int, later: Int) {
  require keeps_order(steps)

  claim if earlier <= later { exact_follow(steps, earlier) <= exact_follow(steps, later) }

  if steps.last() is some(last) {
    spec others = steps[..steps.size - 1]
    follow_keeps_order(others, earlier, later)
    move_keeps_order(last, exact_follow(others, earlier), exact_follow(others, later))
  }
}

pub proof fn move_keeps_order(step: Step, earlier: Int, later: Int) {
  require step is not :months_end_to_end(_, _)

  claim if earlier <= later { exact_move(step, earlier) <= exact_move(step, later) }

  spec first = exact_month_of(earlier)
  spec second = exact_month_of(later)
  calendar.day_is_in_its_month(earlier)
  calendar.day_is_in_its_month(later)
  calendar.day_is_in_one_month(later, first)
  match step {
    :months(count) => {
      calendar.months_are_in_order(first + count + 1, second + count)
      calendar.month_has_its_length(second + count)
    }
    :start_of(period) => {
      calendar.months_are_in_order(
        exact_first_month(period, first),
        exact_first_month(period, second),
      )
    }
    :end_of(period) => {
      calendar.months_are_in_order(
        exact_first_month(period, first) + period.months,
        exact_first_month(period, second) + period.months,
      )
    }
    :working_days(count, workdays) => {
      working.moves_keep_order(workdays, count, earlier, later)
      working.moves_keep_order(workdays, count - 1, earlier + 1, later + 1)
    }
    :following(workdays) => working.moves_keep_order(workdays, 0, earlier, later)
    :preceding(workdays) => working.moves_keep_order(workdays, -1, earlier + 1, later + 1)
    :modified_following(workdays) => modified_following_keeps_order(workdays, earlier, later)
    else => {}
  }
}

// In a run of closed days, the ones that go forward are the last ones.
proof fn modified_following_keeps_order(workdays: WorkingCalendar, earlier: Int, later: Int) {
  spec step = Step.modified_following(workdays)

  claim if earlier <= later { exact_move(step, earlier) <= exact_move(step, later) }

  if earlier <= later {
    working.no_working_day_is_skipped(workdays, earlier, later)
    working.no_working_day_is_skipped(workdays, later, later)
    calendar.months_follow_days(earlier, later)
    calendar.months_follow_days(later, exact_following(workdays, later))
  }
}

// The next working day is in the same month if it comes before the next month starts.
pub proof fn following_is_in_month(workdays: WorkingCalendar, day: Int) {
  spec month = exact_month_of(day)
  spec following = exact_following(workdays, day)

  claim (exact_month_of(following) == month) == (following < exact_month_start(month + 1))

  working.no_working_day_is_skipped(workdays, day, day)
  calendar.months_follow_days(day, following)
  calendar.day_is_in_one_month(following, month + 1)
}

// Where modified following turns back, it goes to the month's last working day.
pub proof fn modified_following_stops_at_month_end(workdays: WorkingCalendar, day: Int) {
  spec month = exact_month_of(day)
  spec following = exact_following(workdays, day)
  spec last = exact_last_working_day(workdays, month)

  claim exact_modified_following(workdays, day)
    == if following < exact_month_start(month + 1) { following } else { last }
  claim exact_modified_following(workdays, day) <= last

  spec end = exact_month_start(month + 1)
  following_is_in_month(workdays, day)
  calendar.day_is_in_its_month(day)
  working.numbers_are_in_order(workdays, day + 1, end)
  working.a_lower_number_is_earlier(workdays, working.exact_number(workdays, day), end)
  working.preceding_is_the_latest(workdays, end - 1, following)
  working.a_day_has_its_number(workdays, working.exact_number(workdays, day))
}

// Months end to end differs from a month offset and modified following only on a month's last
// working day. That goes at least as far as it would by those two, and no further than they take
// any day of a later month.
pub proof fn last_working_day_stays_in_turn(
  workdays: WorkingCalendar,
  count: MonthOffset,
  day: Int,
  later: Int,
) {
  spec month = exact_month_of(day)
  spec last = exact_last_working_day(workdays, month + count)

  claim exact_modified_following(workdays, exact_months_later(day, count)) <= last
  claim if later >= exact_month_start(month + 1) {
    last <= exact_modified_following(workdays, exact_months_later(later, count))
  }

  month_reached(:months(count), day)
  modified_following_stops_at_month_end(workdays, exact_months_later(day, count))

  spec end = exact_month_start(month + count + 1)
  spec reached = exact_months_later(later, count)
  month_reached(:months(count), later)
  calendar.day_is_in_one_month(later, month + 1)
  calendar.day_is_in_one_month(reached, month + count + 1)
  working.moves_keep_order(workdays, -1, end, reached + 1)
  working.no_working_day_is_skipped(workdays, reached, reached)
}

// Every working-day step lands on the day that has some number.
pub proof fn lands_on_a_working_day(step: Step, day: Int) {
  claim if calendar_of(step) is some(workdays) {
    working.exact_is_working(workdays, exact_move(step, day))
  }

  if calendar_of(step) is some(workdays) {
    spec count = if step is :working_days(written, _) { written } else { 0 }

    // `following` and the other counts start from the day itself.
    working.a_day_has_its_number(workdays, working.exact_number(workdays, day) + count)

    // A positive count and `preceding` start from the next day.
    working.a_day_has_its_number(workdays, working.exact_number(workdays, day + 1) + count - 1)
  }

  if step is :months_end_to_end(count, workdays) {
    spec same_day = exact_months_later(day, count)
    spec end = exact_month_start(exact_month_of(day) + count + 1)
    working.a_day_has_its_number(workdays, working.exact_number(workdays, same_day))

    // Or else it lands on the last working day before the next month.
    working.a_day_has_its_number(workdays, working.exact_number(workdays, end) - 1)
  }
}

// Without holidays, a start that's 400 years later leads to a result that's 400 years later.
pub proof fn follow_repeats(steps: [Step], day: Int, cycles: Int) {
  require not has_holidays(steps)

  spec shift = cycles * calendar.cycle_days

  claim exact_follow(steps, day + shift) == exact_follow(steps, day) + shift

  if steps.last() is some(last) {
    spec others = steps[..steps.size - 1]
    follow_repeats(others, day, cycles)
    move_repeats(last, exact_follow(others, day), cycles)
  }
}

proof fn move_repeats(step: Step, day: Int, cycles: Int) {
  spec shift = cycles * calendar.cycle_days

  claim if not has_a_holiday(step) {
    exact_move(step, day + shift) == exact_move(step, day) + shift
  }

  spec month = exact_month_of(day)
  calendar.month_of_repeats(day, cycles)
  match step {
    :months(count) => {
      calendar.month_start_repeats(month, cycles)
      calendar.month_start_repeats(month + count, cycles)
    }
    :start_of(period) => calendar.month_start_repeats(exact_first_month(period, month), cycles)
    :end_of(period) => {
      calendar.month_start_repeats(exact_first_month(period, month) + period.months, cycles)
    }
    :months_end_to_end(count, workdays) => {
      if not workdays.has_holidays() { end_to_end_repeats(workdays, count, day, cycles) }
    }
    else => {}
  }

  if calendar_of(step) is some(workdays) and not workdays.has_holidays() {
    spec count = if step is :working_days(written, _) { written } else { 0 }
    spec weeks = cycles * (cycle_days / 7)
    working.moves_repeat(workdays, count, day, weeks)
    working.moves_repeat(workdays, count - 1, day + 1, weeks)
  }
}

proof fn end_to_end_repeats(workdays: WorkingCalendar, count: MonthOffset, day: Int, cycles: Int) {
  require not workdays.has_holidays()

  spec step = Step.months_end_to_end(count, workdays)
  spec shift = cycles * cycle_days

  claim exact_move(step, day + shift) == exact_move(step, day) + shift

  spec month = exact_month_of(day)
  spec same_day = exact_months_later(day, count)
  spec weeks = cycles * (cycle_days / 7)
  calendar.month_of_repeats(day, cycles)
  calendar.month_start_repeats(month, cycles)
  calendar.month_start_repeats(month + 1, cycles)
  calendar.month_start_repeats(month + count, cycles)
  calendar.month_start_repeats(month + count + 1, cycles)

  working.moves_repeat(workdays, -1, exact_month_start(month + 1), weeks)
  working.moves_repeat(workdays, -1, exact_month_start(month + count + 1), weeks)
  working.moves_repeat(workdays, 0, same_day, weeks)
  working.moves_repeat(workdays, -1, same_day + 1, weeks)
  calendar.month_of_repeats(same_day, cycles)
  calendar.month_of_repeats(exact_following(workdays, same_day), cycles)
}

// Steps can be replaced by others that agree with them, wherever they stand.
pub proof fn replace_within(before: [Step], removed: [Step], added: [Step], after: [Step]) {
  require agree(added, removed)

  claim agree(before + added + after, before + removed + after)

  prove every day: AnyDay {
    exact_follow(before + added + after, day.number)
      == exact_follow(before + removed + after, day.number)
  } by {
    // Each side is its three parts in turn, and the middle parts agree.
    follow_in_turn(before, added, day.number)
    follow_in_turn(before, removed, day.number)

    // So the last part starts from the same day on both sides.
    follow_in_turn(before + added, after, day.number)
    follow_in_turn(before + removed, after, day.number)  // The other side, likewise.
  }
}

// Says which month a month offset or a boundary lands in.
pub proof fn month_reached(step: Step, day: Int) {
  spec month = exact_month_of(day)
  spec reached = exact_month_of(exact_move(step, day))

  claim if step is :months(count) { reached == month + count }
  claim if step is :start_of(period) { reached == exact_first_month(period, month) }
  claim if step is :end_of(period) {
    reached == exact_first_month(period, month) + period.months - 1
  }

  spec expected = match step {
    :months(count) => month + count
    :start_of(period) => exact_first_month(period, month)
    :end_of(period) => exact_first_month(period, month) + period.months - 1
    else => month
  }

  calendar.day_is_in_its_month(day)
  calendar.month_has_its_length(expected)
  calendar.day_is_in_one_month(exact_move(step, day), expected)
  calendar.day_is_in_one_month(exact_move(step, day), expected + 1)
}

// A month offset takes the 1st of a month to the 1st of another.
pub proof fn first_stays_first(count: MonthOffset, month: Int) {
  claim exact_move(:months(count), exact_month_start(month)) == exact_month_start(month + count)

  calendar.month_has_its_length(month)
  calendar.month_has_its_length(month + count)
  calendar.day_is_in_one_month(exact_month_start(month), month)
  calendar.day_is_in_one_month(exact_month_start(month), month + 1)
}
