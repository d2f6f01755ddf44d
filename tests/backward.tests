import daterules { Rule, Step }
import time { Date }
import ./generated { SmallSteps, rule_of }
import ./helpers { date }
import ./model
import ./named_calendars { london }

test "several dates can lead to one target" {
  expect Rule([:months(1)]).starts_for(date("2027-02-28"))
    == date("2027-01-28").through(date("2027-01-31"))
  expect Rule([:end_of(:year)]).starts_for(date("2028-12-31")).size == 366

  due = Rule([:end_of(:month), :days(30), :on_or_after(:monday)])
  expect due.starts_for(date("2027-03-08")) == date("2027-01-01").through(date("2027-01-31"))
}

test "a whole month leads to the next one's last working day" {
  rule = Rule([:end_of(:month), :preceding(london()), :months_end_to_end(1, london())])
  expect rule.starts_for(date("2027-03-31")) == date("2027-02-01").through(date("2027-02-28"))
}

test "no date may lead to a target" {
  expect Rule([:months(1)]).starts_for(date("2027-03-30")).is_empty()
  expect Rule([:next(:friday)]).starts_for(date("2027-01-09")).is_empty()
}

test "running backward stops at the ends of the calendar" {
  first = date("0000-01-01")
  last = date("9999-12-31")
  expect Rule([]).starts_for(first) == [first] and Rule([]).starts_for(last) == [last]
  expect Rule([:days(1)]).starts_for(first).is_empty()
  expect Rule([:days(-1)]).starts_for(last).is_empty()
  expect Rule([:next(:monday)]).starts_for(date("0000-01-03")) == [first, date("0000-01-02")]
  expect Rule([:days(-3_652_424)]).starts_for(first) == [last]
}

test "running backward goes through days that are far off the calendar" {
  sign = each(1, -1)
  away = Rule(List.filled(1000, Step.months(sign * 115_200)))
  back = Rule(List.filled(1000, Step.days(-sign * 3_506_328)))
  expect away.then(Rule([:end_of(:month)])).then(back).starts_for(date("2028-02-29"))
    == date("2028-02-01").through(date("2028-02-29"))
  expect away.starts_for(date("2028-02-29")).is_empty()
}

test "running backward undoes offsets of any size" (steps: List<Step>, start: Date) {
  rule = Rule(steps)
  target = rule.apply(start) else return
  starts = rule.starts_for(target)
  expect starts.has(start) and starts.all(found => rule.apply(found) == target)
}

test "the model agrees on each start, and on the days either side" (
  steps: SmallSteps,
  start: Date,
) {
  rule = rule_of(steps)
  target = model.apply(rule, start) else return
  starts = rule.starts_for(target)
  expect starts.has(start)

  first = starts[0]
  last = starts[starts.size - 1]
  for candidate in (first.plus_days(-1) else first).through(last.plus_days(1) else last) {
    expect starts.has(candidate) == (model.apply(rule, candidate) == target)
  }
}
