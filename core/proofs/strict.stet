part of strict

pub proof fn stays_listed_in_turn(first: [Step], second: [Step], day: Int) {
  claim exact_stays_listed(first + second, day)
    == (exact_stays_listed(first, day) and exact_stays_listed(second, exact_follow(first, day)))

  if second.size > 0 { stays_listed_in_turn(first, second[..second.size - 1], day) }
}

// Steps can be replaced by others that agree with them and are refused alike, wherever they stand.
pub proof fn replace_within(before: [Step], removed: [Step], added: [Step], after: [Step]) {
  require meaning.agree(added, removed) and are_refused_alike(added, removed)

  claim are_refused_alike(before + added + after, before + removed + after)

  prove every day: AnyDay {
    exact_stays_listed(before + added + after, day.number)
      == exact_stays_listed(before + removed + after, day.number)
  } by {
    meaning.follow_in_turn(before, added, day.number)
    meaning.follow_in_turn(before, removed, day.number)
    stays_listed_in_turn(before, added, day.number)
    stays_listed_in_turn(before, removed, day.number)
  }
}

pub proof fn only_holidays_refuse(steps: [Step], start: Int) {
  require not step.has_holidays(steps)

  claim exact_stays_listed(steps, start)

  if steps.size > 0 { only_holidays_refuse(steps[..steps.size - 1], start) }
}
