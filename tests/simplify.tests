import daterules { Rule, Step }
import time { Date }
import ./helpers { SmallSteps, rule_of }
import ./model

fn simplified(steps: List<Step>) -> List<Step> { copy Rule(steps).simplified().steps() }

test simplified {
  []                                      => []
  [:days(0)]                              => []
  [:days(10), :days(20)]                  => [:days(30)]
  [:days(5), :months(1), :days(3), :days(-3)] => [:days(5), :months(1)]
  [:days(1), :on_or_after(:friday)]       => [:next(:friday)]
  [:next(:friday), :days(-7)]             => [:on_or_before(:friday)]
  [:next(:friday), :on_or_after(:friday)] => [:next(:friday)]
  [:next(:monday), :next(:friday), :next(:friday)] => [:days(12), :on_or_after(:friday)]
  [:days(3_652_424), :days(1)]            => [:days(3_652_424), :days(1)]
  [:days(3_652_424), :days(1), :days(-2)] => [:days(3_652_423)]
}

test "the model gives the same date after simplifying" (steps: SmallSteps, start: Date) {
  rule = rule_of(steps)
  expect model.apply(rule.simplified(), start) == model.apply(rule, start)
}

test "simplifying again changes nothing" (steps: List<Step>) {
  once = simplified(steps)
  expect simplified(once) == once
}

test "day offsets and weekday moves come down to two steps" (steps: SmallSteps) {
  hops = rule_of(steps).steps().filter(step => step is not :months(_) | :start_of(_) | :end_of(_))
  expect simplified(hops).size <= 2
}
