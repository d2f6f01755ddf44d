// Why holidays outside the listed years can't change a strict date.

part of proved

import ../../core/calendar { exact_month_of, exact_month_start }
import ../../core/meaning {
  exact_follow, exact_last_working_day, exact_modified_following, exact_months_later, exact_move,
}
import ../../core/strict { exact_stays_listed, is_listed_move }
import ../../core/working { exact_counted, exact_following, exact_preceding }

proof fn unlisted_years_change_nothing(steps: [Step], others: [Step], start: Int) {
  require match_where_listed(steps, others)

  claim if exact_stays_listed(steps, start) {
    exact_follow(others, start) == exact_follow(steps, start)
  }

  if steps.last() is some(last) and exact_stays_listed(steps, start) {
    spec at = steps.size - 1
    unlisted_years_change_nothing(steps[..at], others[..at], start)
    if calendar_of(last) is some(workdays) and calendar_of(others[at]) is some(other) {
      a_listed_move_is_settled(last, workdays, other, exact_follow(steps[..at], start))
    }
  }
}

proof fn a_listed_move_is_settled(
  step: Step,
  workdays: WorkingCalendar,
  other: WorkingCalendar,
  day: Int,
) {
  require calendar_of(step) == workdays and agree_where_listed(workdays, other)
  require is_listed_move(step, day)

  claim exact_move(on_calendar(step, other), day) == exact_move(step, day)

  match step {
    :working_days(count, _) => listed_moves_are_alike(workdays, other, day, count)
    :modified_following(_) => modified_following_is_settled(workdays, other, day)
    :months_end_to_end(count, _) => end_to_end_is_settled(workdays, other, count, day)
    else => listed_moves_are_alike(workdays, other, day, 0)
  }
}

// It may look past the listed years, but only to find that the month has no more working days.
proof fn modified_following_is_settled(
  workdays: WorkingCalendar,
  other: WorkingCalendar,
  day: Int,
) {
  require agree_where_listed(workdays, other) and exact_lists(workdays, day)
  require exact_lists(workdays, exact_modified_following(workdays, day))

  claim exact_modified_following(other, day) == exact_modified_following(workdays, day)

  listed_moves_are_alike(workdays, other, day, 0)

  spec following = exact_following(other, day)
  if exact_month_of(following) == exact_month_of(day) {
    working.a_day_has_its_number(other, exact_number(other, day))
    listed_days_count_alike(workdays, other, day, following)
    working.a_number_has_one_day(workdays, exact_number(workdays, day), following)
  }
}

proof fn end_to_end_is_settled(
  workdays: WorkingCalendar,
  other: WorkingCalendar,
  count: MonthOffset,
  day: Int,
) {
  require agree_where_listed(workdays, other)
  require is_listed_move(:months_end_to_end(count, workdays), day)

  claim exact_move(:months_end_to_end(count, other), day)
    == exact_move(:months_end_to_end(count, workdays), day)

  spec month = exact_month_of(day)
  spec same_day = exact_months_later(day, count)
  spec end = exact_month_start(month + count + 1) - 1
  last_working_day_is_settled(workdays, other, day)

  // The month that it aims for is listed, since the step lands there or in a listed one before it.
  meaning.month_reached(:months(count), day)
  meaning.month_reached(:end_of(:month), same_day)
  meaning.modified_following_stops_at_month_end(workdays, same_day)
  meaning.following_is_in_month(workdays, same_day)
  working.an_unlisted_month_is_not_skipped(workdays, month + count)
  prove exact_lists(workdays, same_day) and exact_lists(workdays, end)

  if day == exact_last_working_day(workdays, month) {
    listed_moves_are_alike(workdays, other, end, 0)
  } else {
    modified_following_is_settled(workdays, other, same_day)
  }
}

proof fn last_working_day_is_settled(workdays: WorkingCalendar, other: WorkingCalendar, day: Int) {
  require agree_where_listed(workdays, other) and exact_lists(workdays, day)

  spec month = exact_month_of(day)

  claim (day == exact_last_working_day(other, month))
    == (day == exact_last_working_day(workdays, month))

  spec end = exact_month_start(month + 1) - 1
  meaning.month_reached(:end_of(:month), day)
  listed_moves_are_alike(workdays, other, end, 0)
  if day == exact_preceding(other, end) {
    calendar.day_is_in_its_month(day)
    working.preceding_is_the_latest(workdays, end, day)
    working.listed_years_have_no_gaps(workdays, day, exact_preceding(workdays, end), end)
  }
}

proof fn listed_days_count_alike(
  workdays: WorkingCalendar,
  other: WorkingCalendar,
  from: Int,
  to: Int,
) {
  require agree_where_listed(workdays, other)

  claim if exact_lists(workdays, from) and exact_lists(workdays, to) {
    exact_number(workdays, to) - exact_number(workdays, from)
      == exact_number(other, to) - exact_number(other, from)
  }

  decreases (to - from).abs()

  if from != to {
    spec nearer = if from < to { to - 1 } else { to + 1 }
    listed_days_count_alike(workdays, other, from, nearer)
    working.listed_years_have_no_gaps(workdays, from, nearer, to)
    working.each_working_day_counts(workdays, min(nearer, to))
  }
}

// A move that starts and lands in listed years lands on the same day of the other calendar.
proof fn listed_moves_are_alike(
  workdays: WorkingCalendar,
  other: WorkingCalendar,
  day: Int,
  count: Int,
) {
  require agree_where_listed(workdays, other) and exact_lists(workdays, day)

  spec counted = exact_counted(workdays, day, count)
  spec preceding = exact_preceding(workdays, day)

  claim if exact_lists(workdays, counted) { exact_counted(other, day, count) == counted }
  claim if exact_lists(workdays, preceding) { exact_preceding(other, day) == preceding }

  working.each_working_day_counts(workdays, day)
  working.each_working_day_counts(other, day)
  spec ahead = if count > 0 { count - 1 + Int(exact_is_working(workdays, day)) } else { count }
  listed_days_count_alike(workdays, other, day, counted)
  working.a_number_has_one_day(other, exact_number(other, day) + ahead, counted)

  listed_days_count_alike(workdays, other, day, preceding)
  working.a_number_has_one_day(other, exact_number(other, day + 1) - 1, preceding)  // Likewise.
}
