// What a rule of several steps gives, and when one rule can stand in for another.

part of proved

pub proof fn a_rule_keeps_its_steps(first: List<Step>, second: List<Step>) {
  claim Rule(first).steps() == first
  claim Rule(first).then(Rule(second)).steps() == first + second
}

pub proof fn a_chain_is_its_parts_in_turn(first: Rule, second: Rule, start: Date) {
  claim if first.apply(start) is some(middle) {
    first.then(second).apply(start) == second.apply(middle)
  }

  meaning.follow_in_turn(first.steps(), second.steps(), time.epoch_day(start))
}

// The date that's reached by applying each step as a rule of its own, or none if one gives no date.
spec fn one_at_a_time(steps: [Step], start: Date) -> Date? {
  last = steps.last() else return start
  reached = one_at_a_time(steps[..steps.size - 1], start) else return none
  Rule([last]).apply(reached)
}

pub proof fn a_rule_is_its_steps_in_turn(steps: List<Step>, start: Date) {
  claim if one_at_a_time(steps, start) is some(end) {
    Rule(steps).apply(start) == end and Rule(steps).simplified().apply(start) == end
  }

  if one_at_a_time(steps, start) is some(end) { steps_reach(steps, start) }
}

// Unlike two rules that are only called the same, this needs no limit on how far a rule moves.
pub proof fn a_part_of_a_chain_can_be_simplified(
  middle: Rule,
  earlier: Rule,
  later: Rule,
  start: Date,
) {
  claim earlier.then(middle.simplified()).then(later).apply(start)
    == earlier.then(middle).then(later).apply(start)
  claim earlier.then(middle.simplified()).then(later).apply_strictly(start)
    == earlier.then(middle).then(later).apply_strictly(start)

  meaning.replace_within(
    earlier.steps(),
    middle.steps(),
    middle.simplified().steps(),
    later.steps(),
  )
  strict.replace_within(earlier.steps(), middle.steps(), middle.simplified().steps(), later.steps())
}

// The laws above stop where a step leaves the calendar. This one says that it's the same calendar
// out there: a rule without holidays gives the same date if it's applied whole 400-year cycles
// away.
pub proof fn steps_do_the_same_in_every_cycle(rule: Rule, cycles: Int, start: Date) {
  require -24 <= cycles <= 24 and not has_holidays(rule.steps())

  spec days = cycles * 146_097
  claim Rule([:days(days)]).then(rule).then(Rule([:days(-days)])).apply(start) == rule.apply(start)

  spec day = time.epoch_day(start)
  spec away: List<Step> = [:days(days)]
  meaning.follow_in_turn(away, rule.steps(), day)
  meaning.follow_repeats(rule.steps(), day, cycles)
}

// Comparing only sees the results that are Dates. That's enough for one rule to stand in for
// another in any chain, if neither has holidays and it moves no date by more than 9,600 years.
pub proof fn the_same_rules_stay_the_same_in_a_chain(
  one: Rule,
  other: Rule,
  earlier: Rule,
  later: Rule,
  start: Date,
) {
  require one.is_same_as(other) and stays_within_9600_years(one)
  require not has_holidays(one.steps()) and not has_holidays(other.steps())

  claim earlier.then(one).then(later).apply(start) == earlier.then(other).then(later).apply(start)

  spec day = time.epoch_day(start)
  agree_off_the_calendar(one, other, meaning.exact_follow(earlier.steps(), day))
  meaning.follow_in_turn(earlier.steps() + one.steps(), later.steps(), day)
  meaning.follow_in_turn(earlier.steps() + other.steps(), later.steps(), day)
}

// With holidays, that takes a chain that has a date before the rule and after it.
pub proof fn the_same_rules_stay_the_same_on_the_calendar(
  one: Rule,
  other: Rule,
  earlier: Rule,
  later: Rule,
  start: Date,
) {
  require one.is_same_as(other)
  require earlier.apply(start) is some(middle) and one.apply(middle) is not none

  claim earlier.then(one).then(later).apply(start) == earlier.then(other).then(later).apply(start)

  a_chain_is_its_parts_in_turn(earlier, one, start)  // Both chains reach the same date.
  a_chain_is_its_parts_in_turn(earlier, other, start)
}

spec fn stays_within_9600_years(rule: Rule) -> Bool {
  every date: Date {
    day = time.epoch_day(date)
    -24 * 146_097 <= meaning.exact_follow(rule.steps(), day) - day <= 24 * 146_097
  }
}
