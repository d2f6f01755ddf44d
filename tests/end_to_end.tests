import daterules { Delay, Delays, MonthOffset, Rule, Step }
import time
import ../test/support/build { new_calendar }
import ./helpers { date }
import ./named_calendars { closed_on, london, plain }

fn months(count: MonthOffset) -> Step { :months_end_to_end(count, london()) }

fn moved(start: Str, steps: List<Step>) -> Text {
  if Rule(steps).apply(date(start)) is some(end) { "{end}" } else { "none" }
}

// London's last working days include Friday, February 26 and Friday, May 28.
test moved {
  "2027-02-26", [months(1)]                             => "2027-03-31"
  "2027-02-26", [months(3)]                             => "2027-05-28"
  "2027-02-25", [months(1)]                             => "2027-03-25"
  "2027-05-28", [months(1)]                             => "2027-06-30"
  "2027-05-28", [months(-1)]                            => "2027-04-30"
  "2027-05-28", [months(0)]                             => "2027-05-28"
  "2027-05-28", [:months_end_to_end(1, plain())]        => "2027-06-28"
  "2027-05-29", [months(1)]                             => "2027-06-29"
  "2027-04-29", [months(1)]                             => "2027-05-28"
  "2027-04-03", [months(1)]                             => "2027-05-04"
  "2027-02-24", [:working_days(2, london()), months(1)] => "2027-03-31"
  "2027-01-28", [months(1), months(1)]                  => "2027-03-31"
  "2027-01-28", [months(2)]                             => "2027-03-30"
}

test moved {
  "9999-11-30", [months(1)]             => "9999-12-31"
  "9999-12-31", [months(1)]             => "none"
  "9999-12-31", [months(2), months(-2)] => "9999-12-31"
  "0000-01-31", [months(119_999)]       => "9999-12-31"
  "9999-12-31", [months(-119_999)]      => "0000-01-31"
}

test "end of month needs preceding before it goes end to end" {
  // February 28 is a Sunday.
  expect moved("2027-02-10", [:end_of(:month), months(1)]) == "2027-03-30"
  expect moved("2027-02-10", [:end_of(:month), :preceding(london()), months(1)]) == "2027-03-31"
}

test "a month with no working day has no last one" {
  august = date("2027-08-01").through(date("2027-08-31"))
  closed = new_calendar("Closed", [:saturday, :sunday], august)
  expect moved("2027-06-30", [:months_end_to_end(2, closed)]) == "2027-07-30"
  expect moved("2027-08-31", [:months_end_to_end(-2, closed)]) == "2027-06-30"
  expect moved("2027-08-02", [:months_end_to_end(1, closed)]) == "2027-09-02"
}

test "months end to end print with their calendar's name" {
  expect "{Rule([months(3)])}" == "3 months later, end to end (London)"
  expect "{Rule([months(-1)])}" == "1 month earlier, end to end (London)"
  expect "{Rule([months(0)])}" == "0 months later, end to end (London)"
  expect "{Rule([:working_days(2, london()), months(1)])}"
    == "2 working days later (London), then 1 month later, end to end (London)"
}

fn starts(target: Str, steps: List<Step>) -> Text {
  Rule(steps).starts_for(date(target)).map(start => "{start}").join(" ")
}

// Friday, May 28 goes further than Saturday, May 29.
test starts {
  "2027-06-27", [months(1)]            => ""
  "2027-06-28", [months(1)]            => "2027-05-26 2027-05-27"
  "2027-06-29", [months(1)]            => "2027-05-29"
  "2027-06-30", [months(1)]            => "2027-05-28 2027-05-30 2027-05-31"
  "2027-03-30", [months(1)]            => "2027-02-27 2027-02-28"
  "2027-03-31", [months(1)]            => "2027-02-26"
  "2027-07-01", [months(1), :days(1)]  => "2027-05-28 2027-05-30 2027-05-31"
  "2027-06-30", [:days(-7), months(1)] => "2027-06-04 2027-06-06 2027-06-07"
}

test "starts with a gap are cut off at the ends of the calendar" {
  // Each moves the calendar's first or last day to Saturday, May 29.
  gap = date("2027-05-29")
  from_first = Step.days(time.days_between(date("0000-01-01"), gap))
  from_last = Step.days(time.days_between(date("9999-12-31"), gap))
  expect starts("2027-06-30", [from_first, months(1)]) == "0000-01-02 0000-01-03"
  expect starts("2027-06-30", [from_last, months(1)]) == "9999-12-30"
}

test "running backward finds every start through two such steps and a move between them" {
  between: Step = each(:days(0), :days(1), :days(-2), :days(30), :next(:saturday))
  rule = Rule([months(each(-1, 1, 3)), between, :months_end_to_end(each(-2, 1), plain())])
  nearby = date("2026-01-01").through(date("2028-12-31")).map(start => (start, rule.apply(start)))
  for target in date("2027-01-01").through(date("2027-12-31")) {
    expect rule.starts_for(target) == nearby.filter(pair => pair.1 == target).map(pair => pair.0)
  }
}

test "simplifying keeps two such steps apart, and drops the move after one" {
  expect Rule([months(1), months(1)]).simplified().apply(date("2027-01-28")) == date("2027-03-31")
  expect "{Rule([months(3), :modified_following(london())]).simplified()}"
    == "3 months later, end to end (London)"
}

test "one month differs from an offset and modified following, and zero months doesn't" {
  set_time_limit(120s)
  expect Rule([months(1)]).find_difference(Rule([:months(1), :modified_following(london())]))
    == date("2000-02-29")
  expect Rule([months(0)]).is_same_as(Rule([:modified_following(london())]))
}

test "its holidays count for delays and comparing, in any year" {
  set_time_limit(120s)

  // With Friday, January 31 closed, the end of November goes to the Thursday.
  late = Rule([:months_end_to_end(2, closed_on("Late", ["9000-01-31"]))])
  expect late.find_difference(Rule([:months_end_to_end(2, plain())])) == date("8999-11-29")

  // All of this February is closed, so the end of March goes back to the end of January.
  february = date("1815-02-01").through(date("1815-02-28"))
  expect Rule([:months_end_to_end(-1, new_calendar("Early", [], february))]).delays() == Delays {
    shortest: Delay { days: -59, start: date("1815-03-31") },
    longest: Delay { days: -28, start: date("2001-02-28") },
  }
}
