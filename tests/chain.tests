import daterules { Rule, Step }
import time { Date }
import ./helpers { Trial, date }

test "the order of a chain matters" {
  month_end = Rule([:end_of(:month)])
  thirty_days = Rule([:days(30)])
  expect month_end.then(thirty_days).apply(date("2027-01-08")) == date("2027-03-02")
  expect thirty_days.then(month_end).apply(date("2027-01-08")) == date("2027-02-28")
}

test "a chain gives the date of its steps applied in turn" (steps: List<Step>, start: Date) {
  var chain = Rule([]), reached = start
  for step in steps {
    chain = chain.then(Rule([step]))
    reached = Rule([step]).apply(reached) else break
    expect chain.apply(start) == reached
  }
}

// The calendars that are generated for the test above have no holidays.
test "a chain with holidays gives the date of its steps applied in turn" (trial: Trial) {
  rule = trial.rule()
  for start in trial.starts() {
    var chain = Rule([]), reached = start
    for step in rule.steps() {
      chain = chain.then(Rule([step]))
      reached = Rule([step]).apply(reached) else break
      expect chain.apply(start) == reached
    }
  }
}
