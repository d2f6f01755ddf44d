import daterules { Rule, Step }
import time { Date }
import ./generated { SmallSteps, Trial, rule_of }
import ./helpers { date }
import ./model
import ./named_calendars { end_to_end, london, plain }

test "several dates can lead to one target" {
  expect Rule([:months(1)]).starts_for(date("2027-02-28"))
    == date("2027-01-28").through(date("2027-01-31"))
  expect Rule([:end_of(:year)]).starts_for(date("2028-12-31")).size == 366

  due = Rule([:end_of(:month), :days(30), :on_or_after(:monday)])
  expect due.starts_for(date("2027-03-08")) == date("2027-01-01").through(date("2027-01-31"))
}

test "a whole month leads to the next one's last working day" {
  rule = Rule([:end_of(:month), :preceding(london()), end_to_end(1)])
  expect rule.starts_for(date("2027-03-31")) == date("2027-02-01").through(date("2027-02-28"))
}

test "no date may lead to a target" {
  expect Rule([:months(1)]).starts_for(date("2027-03-30")).is_empty()
  expect Rule([:next(:friday)]).starts_for(date("2027-01-09")).is_empty()
}

test "running backward stops at the ends of the calendar" {
  first = date("0000-01-01")
  last = date("9999-12-31")
  expect Rule([]).starts_for(first) == [first] and Rule([]).starts_for(last) == [last]
  expect Rule([:days(1)]).starts_for(first).is_empty()
  expect Rule([:days(-1)]).starts_for(last).is_empty()
  expect Rule([:next(:monday)]).starts_for(date("0000-01-03")) == [first, date("0000-01-02")]
  expect Rule([:days(-3_652_424)]).starts_for(first) == [last]
}

test "running backward goes through days that are far off the calendar" {
  sign = each(1, -1)
  away = Rule(List.filled(1000, Step.months(sign * 115_200)))
  back = Rule(List.filled(1000, Step.days(-sign * 3_506_328)))
  expect away.then(Rule([:end_of(:month)])).then(back).starts_for(date("2028-02-29"))
    == date("2028-02-01").through(date("2028-02-29"))
  expect away.starts_for(date("2028-02-29")).is_empty()
}

test "running backward undoes offsets of any size" (steps: List<Step>, start: Date) {
  rule = Rule(steps)
  target = rule.apply(start) else return
  starts = rule.starts_for(target)
  expect starts.has(start) and starts.all(found => rule.apply(found) == target)
}

test "the model agrees on each start, and on the days either side" (
  steps: SmallSteps,
  start: Date,
) {
  rule = rule_of(steps)
  target = model.apply(rule, start) else return
  starts = rule.starts_for(target)
  expect starts.has(start)

  first = starts[0]
  last = starts[starts.size - 1]
  for candidate in (first.plus_days(-1) else first).through(last.plus_days(1) else last) {
    expect starts.has(candidate) == (model.apply(rule, candidate) == target)
  }
}

test "running backward finds the closed days that lead to a working one" {
  following = Rule([:following(london())])
  expect following.starts_for(date("2027-03-30")) == date("2027-03-26").through(date("2027-03-30"))
  expect following.starts_for(date("2027-03-29")).is_empty()
  expect Rule([:modified_following(london())]).starts_for(date("2027-05-28"))
    == date("2027-05-28").through(date("2027-05-31"))
}

fn listed_starts(target: Str, steps: List<Step>) -> Text {
  Rule(steps).starts_for(date(target)).map(start => "{start}").join(" ")
}

// Friday, May 28 goes further than Saturday, May 29.
test listed_starts {
  "2027-06-27", [end_to_end(1)]            => ""
  "2027-06-28", [end_to_end(1)]            => "2027-05-26 2027-05-27"
  "2027-06-29", [end_to_end(1)]            => "2027-05-29"
  "2027-06-30", [end_to_end(1)]            => "2027-05-28 2027-05-30 2027-05-31"
  "2027-03-30", [end_to_end(1)]            => "2027-02-27 2027-02-28"
  "2027-03-31", [end_to_end(1)]            => "2027-02-26"
  "2027-07-01", [end_to_end(1), :days(1)]  => "2027-05-28 2027-05-30 2027-05-31"
  "2027-06-30", [:days(-7), end_to_end(1)] => "2027-06-04 2027-06-06 2027-06-07"
}

test "starts with a gap are cut off at the ends of the calendar" {
  // Each moves the calendar's first or last day to Saturday, May 29.
  gap = date("2027-05-29")
  from_first = Step.days(time.days_between(date("0000-01-01"), gap))
  from_last = Step.days(time.days_between(date("9999-12-31"), gap))
  expect listed_starts("2027-06-30", [from_first, end_to_end(1)]) == "0000-01-02 0000-01-03"
  expect listed_starts("2027-06-30", [from_last, end_to_end(1)]) == "9999-12-30"
}

test "running backward finds every start through two steps end to end, with a move between" {
  between: Step = each(:days(0), :days(1), :days(-2), :days(30), :next(:saturday))
  rule = Rule([end_to_end(each(-1, 1, 3)), between, :months_end_to_end(each(-2, 1), plain())])
  nearby = date("2026-01-01").through(date("2028-12-31")).map(start => (start, rule.apply(start)))
  for target in date("2027-01-01").through(date("2027-12-31")) {
    expect rule.starts_for(target) == nearby.filter(pair => pair.1 == target).map(pair => pair.0)
  }
}

test "the model agrees on the starts among holidays, and on the days either side" (trial: Trial) {
  rule = trial.rule()
  for start in trial.starts() {
    target = model.apply(rule, start) else continue
    starts = rule.starts_for(target)
    expect starts.has(start)
    expect starts.all(found => rule.apply(found) == target)
    for outside in [starts[0].plus_days(-1), starts[starts.size - 1].plus_days(1)] {
      expect model.apply(rule, outside else continue) != target
    }
  }
}
