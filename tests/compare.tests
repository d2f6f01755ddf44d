import daterules { Rule }
import time { Date }
import ./generated { FewSteps, SmallSteps, rule_of }
import ./helpers { date }
import ./model
import ./named_calendars { closed_on, end_to_end, london, plain }

test "rules are equal if they give the same dates, however they're written" {
  expect Rule([:days(1), :on_or_after(:friday)]).is_same_as(Rule([:next(:friday)]))
  expect Rule([:start_of(:month), :months(1), :days(-1)]).is_same_as(Rule([:end_of(:month)]))
  expect Rule([:months(4800)]).is_same_as(Rule([:days(146_097)]))
  expect not Rule([:next(:friday)]).is_same_as(Rule([:on_or_after(:friday)]))
}

test "two months isn't one month twice" {
  twice = Rule([:months(1), :months(1)])
  expect twice.find_difference(Rule([:months(2)])) == date("2000-01-30")
}

test "a difference that takes a century to show is found" {
  expect Rule([:months(48)]).find_difference(Rule([:days(1461)])) == date("2096-02-29")
}

test "rules that move by thousands of years differ on a date that shows it" {
  expect Rule([:days(3_652_424)]).find_difference(Rule([:days(3_652_423)])) == date("0000-01-01")

  // The first rule has no results at all, and the second has one.
  nowhere = Rule([:days(3_652_424), :days(1)])
  expect nowhere.find_difference(Rule([:days(-3_652_424)])) == date("9999-12-31")
  expect nowhere.is_same_as(Rule([:days(-3_652_424), :days(-1)]))
}

test "an example is moved by as few cycles as give the first rule a result" {
  far = Rule([:months(100_000)])  // 8,333 years and 4 months
  expect far.find_difference(Rule([])) == date("1600-01-01")
  expect Rule([]).find_difference(far) == date("2000-01-01")
  expect Rule([:months(-30_000)]).find_difference(Rule([])) == date("2800-01-01")
}

test "rules that give no date are the same, though a chain can tell them apart" {
  too_late = Rule([:days(3_652_424), :days(1)])
  too_early = Rule([:days(-3_652_424), :days(-1)])
  back = Rule([:days(-3_652_424)])
  expect too_late.is_same_as(too_early)
  expect too_late.then(back).find_difference(too_early.then(back)) == date("2000-01-01")
}

test "the model confirms each verdict" (first: SmallSteps, second: SmallSteps, starts: List<Date>) {
  set_time_limit(120s)
  left = rule_of(first)
  right = rule_of(second)
  if left.find_difference(right) is some(start) {
    expect model.apply(left, start) != model.apply(right, start)
    expect not left.is_same_as(right)
  } else {
    expect starts.all(start => model.apply(left, start) == model.apply(right, start))
    expect left.is_same_as(right)
  }
}

test "a difference shows whatever the offsets" (first: FewSteps, second: FewSteps) {
  set_time_limit(120s)
  left = Rule(first)
  right = Rule(second)
  start = left.find_difference(right) else return
  expect left.apply(start) != right.apply(start)
}

test "a month end to end differs from an offset and modified following, and zero months doesn't" {
  set_time_limit(120s)
  expect Rule([end_to_end(1)]).find_difference(Rule([:months(1), :modified_following(london())]))
    == date("2000-02-29")
  expect Rule([end_to_end(0)]).is_same_as(Rule([:modified_following(london())]))
}

test "the holidays of months end to end make a difference, in any year" {
  set_time_limit(120s)

  // With Friday, January 31 closed, the end of November goes to the Thursday.
  late = Rule([:months_end_to_end(2, closed_on("Late", ["9000-01-31"]))])
  expect late.find_difference(Rule([:months_end_to_end(2, plain())])) == date("8999-11-29")
}
