// Why a calendar's name can't change a date.

part of proved

proof fn names_change_nothing(steps: [Step], others: [Step], start: Int) {
  require match_but_for_names(steps, others)

  claim exact_follow(others, start) == exact_follow(steps, start)
  claim exact_stays_listed(others, start) == exact_stays_listed(steps, start)

  if steps.size > 0 {
    spec at = steps.size - 1
    names_change_nothing(steps[..at], others[..at], start)
    a_renamed_move_is_alike(steps[at], others[at], exact_follow(steps[..at], start))
  }
}

proof fn a_renamed_move_is_alike(step: Step, other: Step, day: Int) {
  require is_renamed(step, other)

  claim exact_move(other, day) == exact_move(step, day)
  claim is_listed_move(other, day) == is_listed_move(step, day)
}
