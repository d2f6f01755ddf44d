part of step

pub proof fn follow_in_turn(first: [Step], second: [Step], day: Int) {
  claim exact_follow(first + second, day) == exact_follow(second, exact_follow(first, day))

  if second.size > 0 { follow_in_turn(first, second[..second.size - 1], day) }
}

// A later start never leads to an earlier result.
pub proof fn follow_keeps_order(steps: [Step], earlier: Int, later: Int) {
  claim if earlier <= later { exact_follow(steps, earlier) <= exact_follow(steps, later) }

  if steps.last() is some(last) {
    spec others = steps[..steps.size - 1]
    follow_keeps_order(others, earlier, later)
    move_keeps_order(last, exact_follow(others, earlier), exact_follow(others, later))
  }
}

proof fn move_keeps_order(step: Step, earlier: Int, later: Int) {
  claim if earlier <= later { exact_move(step, earlier) <= exact_move(step, later) }

  spec first = exact_month_of(earlier)
  spec second = exact_month_of(later)
  calendar.day_is_in_its_month(earlier)
  calendar.day_is_in_its_month(later)
  calendar.day_is_in_one_month(later, first)
  match step {
    :months(count) => {
      calendar.months_are_in_order(first + count + 1, second + count)
      calendar.month_has_its_length(second + count)
    }
    :start_of(period) => {
      calendar.months_are_in_order(
        exact_first_month(period, first),
        exact_first_month(period, second),
      )
    }
    :end_of(period) => {
      calendar.months_are_in_order(
        exact_first_month(period, first) + period.months,
        exact_first_month(period, second) + period.months,
      )
    }
    else => {}
  }
}
