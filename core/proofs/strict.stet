part of strict

import ../calendar { exact_month_of, exact_month_start }
import ../meaning { exact_last_working_day, exact_modified_following, exact_months_later }
import ../step { MonthOffset }
import ../working { WorkingCalendar, agree_where_listed, exact_following, exact_preceding }

pub proof fn stays_listed_in_turn(first: [Step], second: [Step], day: Int) {
  claim exact_stays_listed(first + second, day)
    == (exact_stays_listed(first, day) and exact_stays_listed(second, exact_follow(first, day)))

  if second.size > 0 { stays_listed_in_turn(first, second[..second.size - 1], day) }
}

// Steps can be replaced by others that agree with them and are refused alike, wherever they stand.
pub proof fn replace_within(before: [Step], removed: [Step], added: [Step], after: [Step]) {
  require meaning.agree(added, removed) and are_refused_alike(added, removed)

  claim are_refused_alike(before + added + after, before + removed + after)

  prove every day: AnyDay {
    exact_stays_listed(before + added + after, day.number)
      == exact_stays_listed(before + removed + after, day.number)
  } by {
    meaning.follow_in_turn(before, added, day.number)
    meaning.follow_in_turn(before, removed, day.number)
    stays_listed_in_turn(before, added, day.number)
    stays_listed_in_turn(before, removed, day.number)
  }
}

pub proof fn only_holidays_refuse(steps: [Step], start: Int) {
  require not step.has_holidays(steps)

  claim exact_stays_listed(steps, start)

  if steps.size > 0 { only_holidays_refuse(steps[..steps.size - 1], start) }
}

// The same step on another calendar.
pub spec fn on_calendar(step: Step, workdays: WorkingCalendar) -> Step {
  match step {
    :working_days(count, _) => :working_days(count, workdays)
    :following(_) => :following(workdays)
    :preceding(_) => :preceding(workdays)
    :modified_following(_) => :modified_following(workdays)
    :months_end_to_end(count, _) => :months_end_to_end(count, workdays)
    else => step
  }
}

// Whether the other steps are these, but for what their calendars have outside these listed years.
pub spec fn match_where_listed(steps: [Step], others: [Step]) -> Bool {
  steps.size == others.size and every at in 0..steps.size { matches(steps[at], others[at]) }
}

spec fn matches(step: Step, other: Step) -> Bool {
  workdays = calendar_of(step) else return other == step
  calendar_of(other) is some(extended)
    and other == on_calendar(step, extended)
    and agree_where_listed(workdays, extended)
}

pub proof fn unlisted_years_change_nothing(steps: [Step], others: [Step], start: Int) {
  require match_where_listed(steps, others)

  claim if exact_stays_listed(steps, start) {
    exact_follow(others, start) == exact_follow(steps, start)
  }

  if steps.last() is some(last) and exact_stays_listed(steps, start) {
    spec at = steps.size - 1
    unlisted_years_change_nothing(steps[..at], others[..at], start)
    if calendar_of(last) is some(workdays) and calendar_of(others[at]) is some(other) {
      a_listed_move_is_settled(last, workdays, other, exact_follow(steps[..at], start))
    }
  }
}

proof fn a_listed_move_is_settled(
  step: Step,
  workdays: WorkingCalendar,
  other: WorkingCalendar,
  day: Int,
) {
  require calendar_of(step) == workdays and agree_where_listed(workdays, other)
  require is_listed_move(step, day)

  claim exact_move(on_calendar(step, other), day) == exact_move(step, day)

  match step {
    :working_days(count, _) => working.listed_moves_are_alike(workdays, other, day, count)
    :modified_following(_) => modified_following_is_settled(workdays, other, day)
    :months_end_to_end(count, _) => end_to_end_is_settled(workdays, other, count, day)
    else => working.listed_moves_are_alike(workdays, other, day, 0)
  }
}

// It may look past the listed years, but only to find that the month has no more working days.
proof fn modified_following_is_settled(
  workdays: WorkingCalendar,
  other: WorkingCalendar,
  day: Int,
) {
  require agree_where_listed(workdays, other) and exact_lists(workdays, day)
  require exact_lists(workdays, exact_modified_following(workdays, day))

  claim exact_modified_following(other, day) == exact_modified_following(workdays, day)

  working.listed_moves_are_alike(workdays, other, day, 0)

  spec following = exact_following(other, day)
  if exact_month_of(following) == exact_month_of(day) {
    working.a_day_has_its_number(other, working.exact_number(other, day))
    working.listed_days_count_alike(workdays, other, day, following)
    working.a_number_has_one_day(workdays, working.exact_number(workdays, day), following)
  }
}

proof fn end_to_end_is_settled(
  workdays: WorkingCalendar,
  other: WorkingCalendar,
  count: MonthOffset,
  day: Int,
) {
  require agree_where_listed(workdays, other)
  require is_listed_move(:months_end_to_end(count, workdays), day)

  claim exact_move(:months_end_to_end(count, other), day)
    == exact_move(:months_end_to_end(count, workdays), day)

  spec month = exact_month_of(day)
  spec same_day = exact_months_later(day, count)
  spec end = exact_month_start(month + count + 1) - 1
  last_working_day_is_settled(workdays, other, day)

  // The month that it aims for is listed, since the step lands there or in a listed one before it.
  meaning.month_reached(:months(count), day)
  meaning.month_reached(:end_of(:month), same_day)
  meaning.modified_following_stops_at_month_end(workdays, same_day)
  meaning.following_is_in_month(workdays, same_day)
  working.an_unlisted_month_is_not_skipped(workdays, month + count)
  prove exact_lists(workdays, same_day) and exact_lists(workdays, end)

  if day == exact_last_working_day(workdays, month) {
    working.listed_moves_are_alike(workdays, other, end, 0)
  } else {
    modified_following_is_settled(workdays, other, same_day)
  }
}

proof fn last_working_day_is_settled(workdays: WorkingCalendar, other: WorkingCalendar, day: Int) {
  require agree_where_listed(workdays, other) and exact_lists(workdays, day)

  spec month = exact_month_of(day)

  claim (day == exact_last_working_day(other, month))
    == (day == exact_last_working_day(workdays, month))

  spec end = exact_month_start(month + 1) - 1
  meaning.month_reached(:end_of(:month), day)
  working.listed_moves_are_alike(workdays, other, end, 0)
  if day == exact_preceding(other, end) {
    calendar.day_is_in_its_month(day)
    working.preceding_is_the_latest(workdays, end, day)
    working.listed_years_have_no_gaps(workdays, day, exact_preceding(workdays, end), end)
  }
}

// Whether the other steps are these, but for the names of their calendars.
pub spec fn match_but_for_names(steps: [Step], others: [Step]) -> Bool {
  steps.size == others.size and every at in 0..steps.size { is_renamed(steps[at], others[at]) }
}

spec fn is_renamed(step: Step, other: Step) -> Bool {
  workdays = calendar_of(step) else return other == step
  calendar_of(other) is some(renamed)
    and other == on_calendar(step, renamed)
    and working.differ_only_in_name(workdays, renamed)
}

pub proof fn names_change_nothing(steps: [Step], others: [Step], start: Int) {
  require match_but_for_names(steps, others)

  claim exact_follow(others, start) == exact_follow(steps, start)
  claim exact_stays_listed(others, start) == exact_stays_listed(steps, start)

  if steps.size > 0 {
    spec at = steps.size - 1
    names_change_nothing(steps[..at], others[..at], start)
    a_renamed_move_is_alike(steps[at], others[at], exact_follow(steps[..at], start))
  }
}

proof fn a_renamed_move_is_alike(step: Step, other: Step, day: Int) {
  require is_renamed(step, other)

  claim exact_move(other, day) == exact_move(step, day)
  claim is_listed_move(other, day) == is_listed_move(step, day)
}
