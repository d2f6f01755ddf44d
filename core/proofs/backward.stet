part of backward

import ../calendar { exact_month_of, exact_month_start }
import ../meaning {
  exact_modified_following, exact_months_later, follow_keeps_order, last_working_day_stays_in_turn,
  move_keeps_order,
}
import ../step { MonthOffset }
import ../working { WorkingCalendar, exact_preceding, preceding_is_the_latest }

proof fn first_step_comes_first(steps: [Step]) {
  require steps.size > 0

  claim every day: AnyDay {
    exact_follow(steps, day.number) == exact_follow(steps[1..], exact_move(steps[0], day.number))
  }
}

proof fn keeps_its_side(step: Step, first: Int, day: Int) {
  require step is not :months_end_to_end(_, _)

  claim if day < first { exact_move(step, day) <= exact_move(step, first - 1) }
  claim if day >= first { exact_move(step, day) >= exact_move(step, first) }

  move_keeps_order(step, day, first - 1)
  move_keeps_order(step, first, day)
}

// Months end to end reaches an edge from every day that a month offset and modified following do.
// The only other day that it may reach it from is the last working day before those.
proof fn only_one_earlier_day_reaches(
  count: MonthOffset,
  workdays: WorkingCalendar,
  edge: Int,
  first: Int,
) {
  require every day: AnyDay {
    (exact_modified_following(workdays, exact_months_later(day.number, count)) >= edge)
      == (day.number >= first)
  }

  spec step = Step.months_end_to_end(count, workdays)
  spec working_day = exact_preceding(workdays, first - 1)

  claim working_day < first by { preceding_is_the_latest(workdays, first - 1, first) }
  claim every day: AnyDay {
    (exact_move(step, day.number) >= edge)
      == (day.number >= first
        or (day.number == working_day and exact_move(step, working_day) >= edge))
  } by {
    end = exact_month_start(exact_month_of(day.number) + 1)
    last_working_day_stays_in_turn(workdays, count, day.number, first - 1)
    preceding_is_the_latest(workdays, first - 1, day.number)
    preceding_is_the_latest(workdays, end - 1, working_day)
  }
}

// The day after one start is no further on than the next start, so it leads to the target too.
proof fn starts_have_no_gaps(starts: [Date], steps: [Step], target: Int) {
  require keeps_order(steps) and lists_starts(starts, steps, target) and is_in_order(starts)

  claim every i in 1..starts.size {
    time.epoch_day(starts[i]) == time.epoch_day(starts[i - 1]) + 1
  } by {
    day = time.epoch_day(starts[i - 1]) + 1
    follow_keeps_order(steps, day - 1, day)
    follow_keeps_order(steps, day, time.epoch_day(starts[i]))
    time.date_round_trip_from_day(day)
    prove starts.has(time.date_of_epoch_day(day))
  }
}
