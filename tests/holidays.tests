// Delays and comparing, for rules with working days. With holidays, each call tries every date.

import daterules { Delays, Rule, Step }
import ../test/support/build { new_calendar }
import ./helpers { date }
import ./named_calendars { closed_on, london, plain }

fn delays(steps: List<Step>) -> Text {
  Delays { shortest, longest } = Rule(steps).delays() else return "none"
  "{shortest.days} from {shortest.start}, {longest.days} from {longest.start}"
}

fn following(holidays: [Str]) -> Rule { Rule([:following(closed_on("Other", holidays))]) }

test "the delays of two working days" {
  set_time_limit(120s)
  expect delays([:working_days(2, london())]) == "2 from 2000-01-02, 6 from 2027-03-24"
  expect delays([:working_days(2, plain())]) == "2 from 2000-01-02, 4 from 2000-01-06"
}

test "a delay comes with its first start from the year 2000 on, or else its earliest" {
  set_time_limit(120s)

  // These are all Mondays.
  expect delays(copy following(["1815-06-19", "1999-12-27"]).steps())
    == "0 from 2000-01-03, 3 from 1815-06-17"
  expect delays(copy following(["1815-06-19", "9999-12-27"]).steps())
    == "0 from 2000-01-03, 3 from 9999-12-25"
}

test "with holidays, only the dates that have a result count" {
  set_time_limit(120s)
  expect delays([:working_days(3_652_424, london())]) == "none"

  // The example is the first that has a result, and isn't moved by whole cycles.
  always = new_calendar("Always", [], [date("0000-01-01")])
  expect delays([:following(always), :days(-1_000_000)])
    == "-1000000 from 2737-11-28, -1000000 from 2737-11-28"
  expect delays([:following(always), :days(3_000_000)])
    == "3000000 from 0000-01-02, 3000001 from 0000-01-01"
}

test "one holiday in any year makes a difference" {
  set_time_limit(120s)
  (holiday, start) = each(("9000-01-01", "9000-01-01"), ("1815-06-19", "1815-06-17"))
  on_plain = Rule([:following(plain())])
  expect on_plain.find_difference(following([holiday])) == date(start)
  expect following([holiday]).find_difference(on_plain) == date(start)
}

test "a difference is found on the dates where the search starts, turns and ends" {
  set_time_limit(120s)
  holiday = date(each("2000-01-01", "9999-12-31", "0000-01-01", "1999-12-31"))
  expect Rule([]).find_difference(Rule([:following(new_calendar("Once", [], [holiday]))]))
    == holiday
}

test "a difference comes with its first date from the year 2000 on, or else its earliest" {
  set_time_limit(120s)
  expect following([]).find_difference(following(["1815-06-19", "9000-01-01"]))
    == date("9000-01-01")
  expect following([]).find_difference(following(["1999-12-27", "1815-06-19"]))
    == date("1815-06-17")

  // The first rule has no result there, and would have one in a later cycle.
  expect Rule([:months(-30_000)]).find_difference(Rule([:following(london())]))
    == date("2000-01-01")
}

test "calendars with the same working days give the same rules" {
  set_time_limit(120s)
  expect Rule([:following(plain())]).is_same_as(following(["2027-01-09"]))
  expect Rule([:following(closed_on("Ours", ["2027-01-11"]))])
    .is_same_as(following(["2027-01-11", "2027-01-09"]))

  // A holiday on the weekend doesn't even change which example is shown.
  far = Rule([:days(-1_000_000)])
  expect following(["2027-01-09"]).then(far).delays() == following([]).then(far).delays()
}

test "a working day later and one earlier is the working day on or before" {
  set_time_limit(120s)
  there_and_back = Rule([:working_days(1, london()), :working_days(-1, london())])
  expect there_and_back.is_same_as(Rule([:preceding(london())]))
  expect there_and_back.simplified().is_same_as(Rule([:preceding(london())]))
  expect there_and_back.find_difference(Rule([])) == date("2000-01-01")
}

test "rules with holidays can be the same, and differ where a chain leaves the calendar" {
  set_time_limit(120s)

  // Every Monday of the years 0 to 9999 is a holiday in one calendar, and the weekend in the other.
  mondays = date("0000-01-01").through(date("9999-12-31")).filter(day => day.weekday() == 1)
  listed = Rule([:following(new_calendar("Listed", [], mondays))])
  weekly = Rule([:following(new_calendar("Weekly", [:monday], []))])
  expect listed.is_same_as(weekly)

  (away, back) = (Rule([:days(7)]), Rule([:days(-7)]))
  expect away.then(listed).then(back).find_difference(away.then(weekly).then(back))
    == date("9999-12-27")
}
