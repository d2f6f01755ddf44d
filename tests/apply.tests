import daterules { DayOffset, MonthOffset, Rule, Step, Weekday }
import time { Date }
import ../test/support/build { new_calendar }
import ./generated { SmallSteps, Trial, rule_of }
import ./helpers { date, date_or_none }
import ./model
import ./named_calendars { cairo, closed_on, end_to_end, london, london_holidays, plain }

fn moved(start: Str, steps: List<Step>) -> Text { date_or_none(Rule(steps).apply(date(start))) }

// January 8, 2027 is a Friday.
test moved {
  "2027-01-08", [:days(30)]                => "2027-02-07"
  "2027-01-08", [:days(-8)]                => "2026-12-31"
  "2027-01-31", [:months(1)]               => "2027-02-28"
  "2027-02-28", [:months(1)]               => "2027-03-28"
  "2028-03-31", [:months(-1)]              => "2028-02-29"
  "2096-02-29", [:months(48)]              => "2100-02-28"
  "2027-05-20", [:start_of(:month)]        => "2027-05-01"
  "2027-05-20", [:start_of(:quarter)]      => "2027-04-01"
  "2027-05-20", [:start_of(:year)]         => "2027-01-01"
  "2000-02-01", [:end_of(:month)]          => "2000-02-29"
  "2027-06-30", [:end_of(:quarter)]        => "2027-06-30"
  "2027-05-20", [:end_of(:year)]           => "2027-12-31"
  "2027-01-08", [:next(:friday)]           => "2027-01-15"
  "2027-01-08", [:next(:saturday)]         => "2027-01-09"
  "2027-01-08", [:on_or_after(:friday)]    => "2027-01-08"
  "2027-01-08", [:on_or_after(:thursday)]  => "2027-01-14"
  "2027-01-08", [:previous(:friday)]       => "2027-01-01"
  "2027-01-08", [:previous(:thursday)]     => "2027-01-07"
  "2027-01-08", [:on_or_before(:friday)]   => "2027-01-08"
  "2027-01-08", [:on_or_before(:saturday)] => "2027-01-02"
  "0000-01-01", [:days(3_652_424)]         => "9999-12-31"
  "9999-12-31", [:months(-119_999)]        => "0000-01-31"
  "9999-12-31", [:end_of(:year)]           => "9999-12-31"
  "9999-12-31", [:days(1)]                 => "none"
  "0000-01-31", [:months(-1)]              => "none"
}

// Each weekday, as a printed calendar has it.
test moved {
  "2027-01-08", [:next(:monday)]    => "2027-01-11"
  "2027-01-08", [:next(:tuesday)]   => "2027-01-12"
  "2027-01-08", [:next(:wednesday)] => "2027-01-13"
  "2027-01-08", [:next(:thursday)]  => "2027-01-14"
  "2027-01-10", [:next(:friday)]    => "2027-01-15"
  "2027-01-10", [:next(:saturday)]  => "2027-01-16"
  "2027-01-10", [:next(:sunday)]    => "2027-01-17"
}

test "thirty days after month end, moved to the next Monday" {
  due = Rule([:end_of(:month), :days(30), :on_or_after(:monday)])
  expect due.apply(date("2027-01-08")) == date("2027-03-08")
}

test "the README's third Wednesday is the one from the 15th to the 21st" (start: Date) {
  third = Rule([:start_of(:month), :on_or_after(:wednesday), :days(14)])
  wednesdays = start.with_day(15).through(start.with_day(21)).filter(day => day.weekday() == 3)
  expect third.apply(start) == wednesdays[0]
}

test "an offset can span the calendar, and no more" {
  first = date("0000-01-01")
  last = date("9999-12-31")
  days = time.days_between(first, last)
  months = first.months_until(last)

  sign = each(1, -1)
  expect DayOffset.of(sign * days) is not none and DayOffset.of(sign * (days + 1)) is none
  expect MonthOffset.of(sign * months) is not none and MonthOffset.of(sign * (months + 1)) is none
}

test "a rule may pass outside the calendar on its way" {
  expect Rule([:days(1), :previous(:friday)]).apply(date("9999-12-31")) == date("9999-12-31")
  expect Rule([:months(-1), :end_of(:year), :days(1)]).apply(date("0000-01-15"))
    == date("0000-01-01")

  // The days just outside are in a December and a January.
  expect Rule([:days(-1), :start_of(:month), :days(31)]).apply(date("0000-01-01"))
    == date("0000-01-01")
  expect Rule([:days(1), :end_of(:month), :days(-31)]).apply(date("9999-12-31"))
    == date("9999-12-31")
}

test "a rule gives the date that turning a calendar's pages does" (steps: SmallSteps, start: Date) {
  rule = rule_of(steps)
  expect rule.apply(start) == model.apply(rule, start)
}

test "steps do the same at any distance from the calendar" (steps: SmallSteps, start: Date) {
  // Each of these is 24 cycles of 400 years.
  (away, back) = each(
    (Step.months(115_200), Step.days(-3_506_328)),
    (Step.days(-3_506_328), Step.months(115_200)),
  )

  trips = each(1, 1000)
  rule = rule_of(steps)
  detour = Rule(List.filled(trips, away)).then(rule).then(Rule(List.filled(trips, back)))
  expect detour.apply(start) == model.apply(rule, start)
}

test "the longest offsets are right from either end of the calendar" {
  start = date(each("0000-01-01", "9999-12-31"))
  rule = Rule(
    each(
      [:days(3_652_424), :start_of(:quarter), :months(-119_999)],
      [:days(-3_652_424), :end_of(:quarter), :months(119_999)],
      [:months(119_999), :next(:monday), :days(-3_652_424)],
      [:months(-119_999), :previous(:monday), :days(3_652_424)],
    )
  )

  expect rule.apply(start) == model.apply(rule, start)
}

// Easter closes London from Friday, March 26 to Monday, March 29.
test moved {
  "2027-03-25", [:working_days(2, london())]         => "2027-03-31"
  "2027-03-27", [:working_days(1, london())]         => "2027-03-30"
  "2027-03-27", [:working_days(0, london())]         => "2027-03-30"
  "2027-03-27", [:working_days(-1, london())]        => "2027-03-25"
  "2027-01-08", [:working_days(1_000_000, london())] => "5860-02-14"
  "2027-05-29", [:following(london())]               => "2027-06-01"
  "2027-05-29", [:preceding(london())]               => "2027-05-28"
  "2027-05-29", [:modified_following(london())]      => "2027-05-28"
  "2027-05-01", [:modified_following(london())]      => "2027-05-04"
  "2027-03-25", [:working_days(1, cairo())]          => "2027-03-28"
  "9999-12-31", [:working_days(1, london())]         => "none"
}

test moved {
  "2027-05-12", [:end_of(:month), :preceding(london())]                     => "2027-05-28"
  "2027-04-12", [:end_of(:month), :days(30), :modified_following(london())] => "2027-05-28"
  "2027-03-25", [:working_days(1, cairo()), :following(london())]           => "2027-03-30"
  "9999-12-31", [:working_days(1, london()), :working_days(-1, london())]   => "9999-12-31"
}

test "a day that's open in two places takes one calendar, and not a step on each" {
  // London is closed on this Sunday.
  expect moved("2027-01-08", [:following(london()), :following(cairo())]) == "2027-01-10"

  both = new_calendar("Both", [:friday, :saturday, :sunday], london_holidays())
  expect moved("2027-01-08", [:following(both)]) == "2027-01-11"
}

test "modified following doesn't take the same month of another year" {
  closed = new_calendar("Closed", [], date("2027-05-10").through(date("2028-05-09")))
  expect moved("2027-05-20", [:following(closed)]) == "2028-05-10"
  expect moved("2027-05-20", [:modified_following(closed)]) == "2027-05-09"
  expect moved("2027-09-20", [:modified_following(closed)]) == "2027-05-09"
  expect moved("2028-05-01", [:modified_following(closed)]) == "2028-05-10"
}

test "off the calendar the weekend goes on, with no holidays" {
  // A day that's just past the year 9999 has the same place in its cycle as one in the year 0.
  early = closed_on("Early", ["0000-01-03"])
  expect moved("9999-12-31", [:days(1), :following(early), :days(-3)]) == "9999-12-31"

  late = closed_on("Late", ["0399-12-31", "9999-12-31"])
  expect moved("0000-01-02", [:days(-1), :days(-1), :preceding(late), :days(1)]) == "0000-01-01"
  expect moved("9999-12-31", [:days(3), :working_days(-1, late)]) == "9999-12-30"
}

test "the largest counts are right with one working day a week" {
  mondays = new_calendar("Mondays", Weekday.all[1..], [date("2027-03-29"), date("0000-01-03")])
  sign = each(1, -1)
  back = List.filled(7, Step.days(-sign * 3_652_424))
  rule = Rule([:working_days(sign * 3_652_424, mondays)]).then(Rule(back))

  // Either way, it passes one holiday.
  expect rule.apply(date("2027-01-11")) == date("2027-01-11").plus_days(sign * 7)
}

test "with no weekend and no holidays, working days are days" (count: DayOffset, start: Date) {
  expect Rule([:working_days(count, new_calendar("Always", [], []))]).apply(start)
    == start.plus_days(count)
}

test "five working days from a Friday are a week" (count: DayOffset) {
  friday = date("2027-01-08")
  expect Rule([:working_days(count / 5 * 5, plain())]).apply(friday)
    == friday.plus_days(count / 5 * 7)
}

// London's last working days include Friday, February 26 and Friday, May 28.
test moved {
  "2027-02-26", [end_to_end(1)]                             => "2027-03-31"
  "2027-02-26", [end_to_end(3)]                             => "2027-05-28"
  "2027-02-25", [end_to_end(1)]                             => "2027-03-25"
  "2027-05-28", [end_to_end(1)]                             => "2027-06-30"
  "2027-05-28", [end_to_end(-1)]                            => "2027-04-30"
  "2027-05-28", [end_to_end(0)]                             => "2027-05-28"
  "2027-05-28", [:months_end_to_end(1, plain())]            => "2027-06-28"
  "2027-05-29", [end_to_end(1)]                             => "2027-06-29"
  "2027-04-29", [end_to_end(1)]                             => "2027-05-28"
  "2027-04-03", [end_to_end(1)]                             => "2027-05-04"
  "2027-02-24", [:working_days(2, london()), end_to_end(1)] => "2027-03-31"
  "2027-01-28", [end_to_end(1), end_to_end(1)]              => "2027-03-31"
  "2027-01-28", [end_to_end(2)]                             => "2027-03-30"
}

test moved {
  "9999-11-30", [end_to_end(1)]                 => "9999-12-31"
  "9999-12-31", [end_to_end(1)]                 => "none"
  "9999-12-31", [end_to_end(2), end_to_end(-2)] => "9999-12-31"
  "0000-01-31", [end_to_end(119_999)]           => "9999-12-31"
  "9999-12-31", [end_to_end(-119_999)]          => "0000-01-31"
}

test "end of month needs preceding before it goes end to end" {
  // February 28 is a Sunday.
  expect moved("2027-02-10", [:end_of(:month), end_to_end(1)]) == "2027-03-30"
  expect moved("2027-02-10", [:end_of(:month), :preceding(london()), end_to_end(1)]) == "2027-03-31"
}

test "a month with no working day has no last one" {
  august = date("2027-08-01").through(date("2027-08-31"))
  closed = new_calendar("Closed", [:saturday, :sunday], august)
  expect moved("2027-06-30", [:months_end_to_end(2, closed)]) == "2027-07-30"
  expect moved("2027-08-31", [:months_end_to_end(-2, closed)]) == "2027-06-30"
  expect moved("2027-08-02", [:months_end_to_end(1, closed)]) == "2027-09-02"
}

test "the model gives the same dates among holidays" (trial: Trial) {
  rule = trial.rule()
  for start in trial.starts() { expect rule.apply(start) == model.apply(rule, start) }
}
