import daterules { DayOffset, MonthOffset, Rule, Step }
import time { Date }
import ./generated { SmallSteps, rule_of }
import ./helpers { date }
import ./model

fn moved(start: Str, step: Step) -> Text {
  if Rule([step]).apply(date(start)) is some(end) { "{end}" } else { "none" }
}

// January 8, 2027 is a Friday.
test moved {
  "2027-01-08", :days(30)                => "2027-02-07"
  "2027-01-08", :days(-8)                => "2026-12-31"
  "2027-01-31", :months(1)               => "2027-02-28"
  "2027-02-28", :months(1)               => "2027-03-28"
  "2028-03-31", :months(-1)              => "2028-02-29"
  "2096-02-29", :months(48)              => "2100-02-28"
  "2027-05-20", :start_of(:month)        => "2027-05-01"
  "2027-05-20", :start_of(:quarter)      => "2027-04-01"
  "2027-05-20", :start_of(:year)         => "2027-01-01"
  "2000-02-01", :end_of(:month)          => "2000-02-29"
  "2027-06-30", :end_of(:quarter)        => "2027-06-30"
  "2027-05-20", :end_of(:year)           => "2027-12-31"
  "2027-01-08", :next(:friday)           => "2027-01-15"
  "2027-01-08", :next(:saturday)         => "2027-01-09"
  "2027-01-08", :on_or_after(:friday)    => "2027-01-08"
  "2027-01-08", :on_or_after(:thursday)  => "2027-01-14"
  "2027-01-08", :previous(:friday)       => "2027-01-01"
  "2027-01-08", :previous(:thursday)     => "2027-01-07"
  "2027-01-08", :on_or_before(:friday)   => "2027-01-08"
  "2027-01-08", :on_or_before(:saturday) => "2027-01-02"
  "0000-01-01", :days(3_652_424)         => "9999-12-31"
  "9999-12-31", :months(-119_999)        => "0000-01-31"
  "9999-12-31", :end_of(:year)           => "9999-12-31"
  "9999-12-31", :days(1)                 => "none"
  "0000-01-31", :months(-1)              => "none"
}

// Each weekday, as a printed calendar has it.
test moved {
  "2027-01-08", :next(:monday)    => "2027-01-11"
  "2027-01-08", :next(:tuesday)   => "2027-01-12"
  "2027-01-08", :next(:wednesday) => "2027-01-13"
  "2027-01-08", :next(:thursday)  => "2027-01-14"
  "2027-01-10", :next(:friday)    => "2027-01-15"
  "2027-01-10", :next(:saturday)  => "2027-01-16"
  "2027-01-10", :next(:sunday)    => "2027-01-17"
}

test "thirty days after month end, moved to the next Monday" {
  due = Rule([:end_of(:month), :days(30), :on_or_after(:monday)])
  expect due.apply(date("2027-01-08")) == date("2027-03-08")
}

test "the README's third Wednesday is the one from the 15th to the 21st" (start: Date) {
  third = Rule([:start_of(:month), :on_or_after(:wednesday), :days(14)])
  wednesdays = start.with_day(15).through(start.with_day(21)).filter(day => day.weekday() == 3)
  expect third.apply(start) == wednesdays[0]
}

test "an offset can span the calendar, and no more" {
  first = date("0000-01-01")
  last = date("9999-12-31")
  days = time.days_between(first, last)
  months = first.months_until(last)

  sign = each(1, -1)
  expect DayOffset.of(sign * days) is not none and DayOffset.of(sign * (days + 1)) is none
  expect MonthOffset.of(sign * months) is not none and MonthOffset.of(sign * (months + 1)) is none
}

test "a rule may pass outside the calendar on its way" {
  expect Rule([:days(1), :previous(:friday)]).apply(date("9999-12-31")) == date("9999-12-31")
  expect Rule([:months(-1), :end_of(:year), :days(1)]).apply(date("0000-01-15"))
    == date("0000-01-01")

  // The days just outside are in a December and a January.
  expect Rule([:days(-1), :start_of(:month), :days(31)]).apply(date("0000-01-01"))
    == date("0000-01-01")
  expect Rule([:days(1), :end_of(:month), :days(-31)]).apply(date("9999-12-31"))
    == date("9999-12-31")
}

test "a rule gives the date that turning a calendar's pages does" (steps: SmallSteps, start: Date) {
  rule = rule_of(steps)
  expect rule.apply(start) == model.apply(rule, start)
}

test "steps do the same at any distance from the calendar" (steps: SmallSteps, start: Date) {
  // Each of these is 24 cycles of 400 years.
  (away, back) = each(
    (Step.months(115_200), Step.days(-3_506_328)),
    (Step.days(-3_506_328), Step.months(115_200)),
  )

  trips = each(1, 1000)
  rule = rule_of(steps)
  detour = Rule(List.filled(trips, away)).then(rule).then(Rule(List.filled(trips, back)))
  expect detour.apply(start) == model.apply(rule, start)
}

test "the longest offsets are right from either end of the calendar" {
  start = date(each("0000-01-01", "9999-12-31"))
  rule = Rule(
    each(
      [:days(3_652_424), :start_of(:quarter), :months(-119_999)],
      [:days(-3_652_424), :end_of(:quarter), :months(119_999)],
      [:months(119_999), :next(:monday), :days(-3_652_424)],
      [:months(-119_999), :previous(:monday), :days(3_652_424)],
    )
  )

  expect rule.apply(start) == model.apply(rule, start)
}
