part of strict

pub proof fn stays_listed_in_turn(first: [Step], second: [Step], day: Int) {
  claim exact_stays_listed(first + second, day)
    == (exact_stays_listed(first, day) and exact_stays_listed(second, exact_follow(first, day)))

  if second.size > 0 {
    stays_listed_in_turn(first, second[..second.size - 1], day)
    step.follow_in_turn(first, second[..second.size - 1], day)
  }
}

// Steps can be replaced by others that agree with them and are refused alike, wherever they stand.
pub proof fn replace_within(before: [Step], removed: [Step], added: [Step], after: [Step]) {
  require step.agree(added, removed) and are_refused_alike(added, removed)

  claim are_refused_alike(before + added + after, before + removed + after)

  prove every day: AnyDay {
    exact_stays_listed(before + added + after, day.number)
      == exact_stays_listed(before + removed + after, day.number)
  } by {
    step.follow_in_turn(before, added, day.number)
    step.follow_in_turn(before, removed, day.number)
    stays_listed_in_turn(before, added, day.number)
    stays_listed_in_turn(before, removed, day.number)
    stays_listed_in_turn(before + added, after, day.number)
    stays_listed_in_turn(before + removed, after, day.number)
  }
}

pub spec fn has_no_calendar(steps: [Step]) -> Bool {
  every step in steps { calendar_of(step) is none }
}

pub proof fn only_a_calendar_refuses(steps: [Step]) {
  claim if has_no_calendar(steps) {
    every day: AnyDay { exact_stays_listed(steps, day.number) }
  }

  if steps.size > 0 { only_a_calendar_refuses(steps[..steps.size - 1]) }
}
