import daterules { DayOffset, Rule, Step, Weekday }
import time { Date }
import ../test/support/build { new_calendar }
import ./generated { Trial }
import ./helpers { date }
import ./model
import ./named_calendars { cairo, closed_on, london, london_holidays, plain }

fn moved(start: Str, steps: List<Step>) -> Text {
  if Rule(steps).apply(date(start)) is some(end) { "{end}" } else { "none" }
}

// Easter closes London from Friday, March 26 to Monday, March 29.
test moved {
  "2027-03-25", [:working_days(2, london())]         => "2027-03-31"
  "2027-03-27", [:working_days(1, london())]         => "2027-03-30"
  "2027-03-27", [:working_days(0, london())]         => "2027-03-30"
  "2027-03-27", [:working_days(-1, london())]        => "2027-03-25"
  "2027-01-08", [:working_days(1_000_000, london())] => "5860-02-14"
  "2027-05-29", [:following(london())]               => "2027-06-01"
  "2027-05-29", [:preceding(london())]               => "2027-05-28"
  "2027-05-29", [:modified_following(london())]      => "2027-05-28"
  "2027-05-01", [:modified_following(london())]      => "2027-05-04"
  "2027-03-25", [:working_days(1, cairo())]          => "2027-03-28"
  "9999-12-31", [:working_days(1, london())]         => "none"
}

test moved {
  "2027-05-12", [:end_of(:month), :preceding(london())]                     => "2027-05-28"
  "2027-04-12", [:end_of(:month), :days(30), :modified_following(london())] => "2027-05-28"
  "2027-03-25", [:working_days(1, cairo()), :following(london())]           => "2027-03-30"
  "9999-12-31", [:working_days(1, london()), :working_days(-1, london())]   => "9999-12-31"
}

test "a day that's open in two places takes one calendar, and not a step on each" {
  // London is closed on this Sunday.
  expect moved("2027-01-08", [:following(london()), :following(cairo())]) == "2027-01-10"

  both = new_calendar("Both", [:friday, :saturday, :sunday], london_holidays())
  expect moved("2027-01-08", [:following(both)]) == "2027-01-11"
}

test "modified following doesn't take the same month of another year" {
  closed = new_calendar("Closed", [], date("2027-05-10").through(date("2028-05-09")))
  expect moved("2027-05-20", [:following(closed)]) == "2028-05-10"
  expect moved("2027-05-20", [:modified_following(closed)]) == "2027-05-09"
  expect moved("2027-09-20", [:modified_following(closed)]) == "2027-05-09"
  expect moved("2028-05-01", [:modified_following(closed)]) == "2028-05-10"
}

test "off the calendar the weekend goes on, with no holidays" {
  // A day that's just past the year 9999 has the same place in its cycle as one in the year 0.
  early = closed_on("Early", ["0000-01-03"])
  expect moved("9999-12-31", [:days(1), :following(early), :days(-3)]) == "9999-12-31"

  late = closed_on("Late", ["0399-12-31", "9999-12-31"])
  expect moved("0000-01-02", [:days(-1), :days(-1), :preceding(late), :days(1)]) == "0000-01-01"
  expect moved("9999-12-31", [:days(3), :working_days(-1, late)]) == "9999-12-30"
}

test "the largest counts are right with one working day a week" {
  mondays = new_calendar("Mondays", Weekday.all[1..], [date("2027-03-29"), date("0000-01-03")])
  sign = each(1, -1)
  back = List.filled(7, Step.days(-sign * 3_652_424))
  rule = Rule([:working_days(sign * 3_652_424, mondays)]).then(Rule(back))

  // Either way, it passes one holiday.
  expect rule.apply(date("2027-01-11")) == date("2027-01-11").plus_days(sign * 7)
}

test "working days print with their calendar's name" {
  expect "{Rule([:working_days(2, london())])}" == "2 working days later (London)"
  expect "{Rule([:working_days(-1, london())])}" == "1 working day earlier (London)"
  expect "{Rule([:working_days(0, cairo())])}" == "0 working days later (Cairo)"
  expect "{Rule([:following(london())])}" == "working day on or after (London)"
  expect "{Rule([:preceding(london())])}" == "working day on or before (London)"
  expect "{Rule([:end_of(:month), :days(30), :modified_following(london())])}"
    == "end of month, then 30 days later, then modified following (London)"
}

test "running backward finds the closed days that lead to a working one" {
  following = Rule([:following(london())])
  expect following.starts_for(date("2027-03-30")) == date("2027-03-26").through(date("2027-03-30"))
  expect following.starts_for(date("2027-03-29")).is_empty()
  expect Rule([:modified_following(london())]).starts_for(date("2027-05-28"))
    == date("2027-05-28").through(date("2027-05-31"))
}

test "with no weekend and no holidays, working days are days" (count: DayOffset, start: Date) {
  expect Rule([:working_days(count, new_calendar("Always", [], []))]).apply(start)
    == start.plus_days(count)
}

test "five working days from a Friday are a week" (count: DayOffset) {
  friday = date("2027-01-08")
  expect Rule([:working_days(count / 5 * 5, plain())]).apply(friday)
    == friday.plus_days(count / 5 * 7)
}

test "the model gives the same dates among holidays, forward and backward" (trial: Trial) {
  rule = trial.rule()
  for start in trial.starts() {
    end = model.apply(rule, start)
    expect rule.apply(start) == end

    target = end else continue
    starts = rule.starts_for(target)
    expect starts.has(start)
    expect starts.all(found => rule.apply(found) == target)
    for outside in [starts[0].plus_days(-1), starts[starts.size - 1].plus_days(1)] {
      expect model.apply(rule, outside else continue) != target
    }
  }
}
