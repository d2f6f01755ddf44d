import daterules { Period, Rule, Step }
import time { Date }
import ./generated { SmallSteps, Trial, rule_of }
import ./helpers { date }
import ./model
import ./named_calendars { cairo, closed_on, end_to_end, london, plain }

fn simplified(steps: List<Step>) -> List<Step> { copy Rule(steps).simplified().steps() }

test simplified {
  []                                      => []
  [:days(0)]                              => []
  [:days(10), :days(20)]                  => [:days(30)]
  [:days(5), :months(1), :days(3), :days(-3)] => [:days(5), :months(1)]
  [:days(1), :on_or_after(:friday)]       => [:next(:friday)]
  [:days(-1), :next(:friday)]             => [:on_or_after(:friday)]
  [:days(-1), :on_or_before(:friday)]     => [:previous(:friday)]
  [:next(:friday), :days(-7)]             => [:on_or_before(:friday)]
  [:next(:friday), :on_or_after(:friday)] => [:next(:friday)]
  [:next(:monday), :next(:friday), :next(:friday)] => [:days(12), :on_or_after(:friday)]
  [:days(3_652_424), :days(1)]            => [:days(3_652_424), :days(1)]
  [:days(3_652_424), :days(1), :days(-2)] => [:days(3_652_423)]
}

test simplified {
  [:months(0)]                                        => []
  [:end_of(:month), :start_of(:quarter)]              => [:start_of(:quarter)]
  [:end_of(:year), :end_of(:month)]                   => [:end_of(:year)]
  [:start_of(:year), :start_of(:quarter)]             => [:start_of(:year)]
  [:end_of(:month), :months(1), :end_of(:month)]      => [:months(1), :end_of(:month)]
  [:start_of(:year), :months(6), :start_of(:quarter)] => [:start_of(:year), :months(6)]
  [:start_of(:month), :months(2), :months(-2)]        => [:start_of(:month)]
  [:months(1), :months(1), :months(1), :end_of(:month)] => [:months(3), :end_of(:month)]
  [:start_of(:quarter), :months(3), :days(-1)]        => [:end_of(:quarter)]
}

test "steps that only look as if they'd merge are kept" {
  steps: List<Step> = each(
    [:months(1), :months(1)],
    [:months(1), :months(-1)],
    [:end_of(:month), :months(1), :months(1)],
    [:start_of(:year), :end_of(:month)],
    [:end_of(:quarter), :months(1), :end_of(:quarter)],
    [:start_of(:month), :months(119_999), :months(1)],
  )

  expect simplified(steps) == steps
}

test "the model gives the same date after simplifying" (steps: SmallSteps, start: Date) {
  rule = rule_of(steps)
  expect model.apply(rule.simplified(), start) == model.apply(rule, start)
}

// Generated steps seldom fit one of the rewrites by months, so this tries every run of a few.
test "the model gives the same dates for every three month steps" {
  var choices: List<Step> = [:months(-1), :months(1), :months(3), :months(12), :days(-1)]
  for period in Period.all { choices.extend([:start_of(period), :end_of(period)]) }
  starts = ["2027-01-31", "2028-02-29", "2027-08-15", "2027-12-01"].map(text => date(text))

  rule = Rule([each(choices), each(choices), each(choices)])
  expect starts.all(start => model.apply(rule.simplified(), start) == model.apply(rule, start))
}

test "a rule that gives no date still does the same in a chain after simplifying" {
  away = Rule([:days(3_652_424), :days(5), :days(-3)])
  back = Rule([:days(-3_652_424)])
  expect away.delays() is none
  expect away.simplified().then(back).apply(date("2027-01-08")) == date("2027-01-10")
}

test "simplifying again changes nothing" (steps: List<Step>) {
  once = simplified(steps)
  expect simplified(once) == once
}

test "day offsets and weekday moves come down to two steps" (steps: SmallSteps) {
  hops = rule_of(steps).steps().filter(step => step is not :months(_) | :start_of(_) | :end_of(_))
  expect simplified(hops).size <= 2
}

test "counts in one direction are added, and the move after them is dropped" {
  steps: List<Step> = [
    :working_days(2, london()),
    :working_days(3, london()),
    :modified_following(london()),
  ]

  expect "{Rule(steps).simplified()}" == "5 working days later (London)"
  expect simplified([:working_days(-1, london()), :working_days(-3_652_423, london())])
    == [:working_days(-3_652_424, london())]
}

test "a move to a working day is dropped after any working-day step" {
  moves: List<Step> = [
    :following(london()),
    :preceding(london()),
    :modified_following(london()),
    :working_days(0, london()),
  ]

  counts: List<Step> = [:working_days(2, london()), :working_days(-2, london())]
  first = each(moves + counts + [:months_end_to_end(3, london()), :months_end_to_end(0, london())])
  expect simplified([first, each(moves)]) == [first]
}

test "calendars with the same working days are one, under the earlier name" {
  other = closed_on("Other", ["2027-01-09"])
  expect simplified([:working_days(1, plain()), :working_days(1, other), :preceding(other)])
    == [:working_days(2, plain())]
}

test "working-day steps that only look as if they'd merge are kept" {
  steps: List<Step> = each(
    [:working_days(1, london()), :working_days(-1, london())],
    [:working_days(0, london()), :working_days(1, london())],
    [:following(london()), :working_days(1, london())],
    [:working_days(3_652_424, london()), :working_days(1, london())],
    [:working_days(1, london()), :working_days(1, plain())],
    [:following(cairo()), :following(plain())],
    [:following(closed_on("London", [])), :following(london())],
    [:following(london()), :days(1), :following(london())],
    [:months_end_to_end(1, london()), :months_end_to_end(1, london())],
    [:months_end_to_end(1, london()), :months_end_to_end(-1, london())],
    [:months_end_to_end(1, london()), :working_days(1, london())],
    [:months_end_to_end(1, plain()), :modified_following(london())],
    [:following(london()), :months_end_to_end(1, london())],
    [:months(1), :months_end_to_end(1, london()), :end_of(:month)],
  )

  expect simplified(steps) == steps
}

test "the model gives the same dates among holidays after simplifying" (trial: Trial) {
  rule = trial.rule()
  shorter = rule.simplified()
  expect trial.starts().all(start => model.apply(shorter, start) == model.apply(rule, start))
  expect shorter.simplified().steps() == shorter.steps()
}

test "simplifying keeps months end to end apart, and drops the move after one" {
  expect Rule([end_to_end(1), end_to_end(1)]).simplified().apply(date("2027-01-28"))
    == date("2027-03-31")
  expect "{Rule([end_to_end(3), :modified_following(london())]).simplified()}"
    == "3 months later, end to end (London)"
}
