import daterules { Rule, Step }
import time { Date }
import ./generated { Trial }
import ./helpers { date }

test "the order of a chain matters" {
  month_end = Rule([:end_of(:month)])
  thirty_days = Rule([:days(30)])
  expect month_end.then(thirty_days).apply(date("2027-01-08")) == date("2027-03-02")
  expect thirty_days.then(month_end).apply(date("2027-01-08")) == date("2027-02-28")
}

// Compares each chain of the first few steps, until a step by itself gives no date.
fn chains_match_steps_in_turn(steps: [Step], start: Date) -> Bool {
  var chain = Rule([]), reached = start
  for step in steps {
    chain = chain.then(Rule([step]))
    reached = Rule([step]).apply(reached) else break
    if chain.apply(start) != reached { return false }
  }

  true
}

test "a chain gives the date of its steps applied in turn" (steps: List<Step>, start: Date) {
  expect chains_match_steps_in_turn(steps, start)
}

// The calendars that are generated for the test above have no holidays.
test "a chain with holidays gives the date of its steps applied in turn" (trial: Trial) {
  rule = trial.rule()
  for start in trial.starts() { expect chains_match_steps_in_turn(rule.steps(), start) }
}
