// Delays and comparing, for the starts from a first date to a last.

import daterules { Delay, Delays, Rule, Step }
import time
import ./generated { SmallSteps, Trial, rule_of }
import ./helpers { date }
import ./model
import ./named_calendars { end_to_end, london, new_years }

fn delays(steps: List<Step>, first: Str, last: Str) -> Text {
  found = Rule(steps).delays_between(date(first), date(last))
  Delays { shortest, longest } = found else return "none"
  "{shortest.days} from {shortest.start}, {longest.days} from {longest.start}"
}

fn difference(left: List<Step>, right: List<Step>, first: Str, last: Str) -> Text {
  found = Rule(left).find_difference_between(Rule(right), date(first), date(last))
  if found is some(start) { "{start}" } else { "none" }
}

test "starts after the holiday list has ended can be left out" {
  first_working_day: List<Step> = [:end_of(:year), :working_days(1, new_years())]
  expect delays(first_working_day, "2000-01-01", "2099-12-31")
    == "2 from 2000-12-31, 369 from 2020-01-01"

  other: List<Step> = [:end_of(:year), :days(2), :following(new_years())]
  expect difference(first_working_day, other, "2000-01-01", "2101-12-31") == "none"
  expect difference(first_working_day, other, "2000-01-01", "2102-01-01") == "2102-01-01"
}

test "a result counts wherever it lands" {
  loan = List.filled(360, Step.months_end_to_end(1, london()))
  expect delays(loan, "2027-01-01", "2027-12-31") == "10956 from 2027-09-30, 10988 from 2027-01-01"
}

test "the shortest delay of a move back is the longest move" {
  expect delays([:working_days(-2, london())], "2027-03-01", "2027-04-30")
    == "-6 from 2027-03-30, -2 from 2027-03-03"
}

test "a range of every date shows the earliest starts, where no range shows those from 2000 on" {
  set_time_limit(120s)
  expect delays([:months(1)], "0000-01-01", "9999-12-31")
    == "28 from 0001-01-31, 31 from 0000-01-01"
  expect Rule([:months(1)]).delays() == Delays {
    shortest: Delay { days: 28, start: date("2001-01-31") },
    longest: Delay { days: 31, start: date("2000-01-01") },
  }
}

test "a month end to end differs from an offset and modified following only in some months" {
  offset: List<Step> = [:months(1), :modified_following(london())]
  expect difference([end_to_end(1)], offset, "2027-03-01", "2027-04-29") == "none"
  expect difference([end_to_end(1)], offset, "2027-03-01", "2027-11-30") == "2027-05-28"
}

test delays {
  [:working_days(2, london())], "2027-03-25", "2027-03-25" => "6 from 2027-03-25, 6 from 2027-03-25"
  [:months(1)], "1999-01-01", "2000-12-31"                 => "28 from 1999-01-31, 31 from 1999-01-01"
  [:days(1)], "2027-03-26", "2027-03-25"                   => "none"
  [:days(1)], "9999-12-31", "9999-12-31"                   => "none"
  [:days(-1)], "0000-01-01", "0000-01-09"                  => "-1 from 0000-01-02, -1 from 0000-01-02"
}

test difference {
  [:months(1), :months(1)], [:months(2)], "1999-01-01", "2000-12-31" => "1999-01-29"
  [:months(1), :months(1)], [:months(2)], "2027-04-01", "2027-04-30" => "none"
  [:days(1)], [:days(2)], "2027-03-26", "2027-03-25"                 => "none"
  [:days(1)], [], "9999-12-31", "9999-12-31"                         => "9999-12-31"
  [:days(1)], [:days(2)], "9999-12-31", "9999-12-31"                 => "none"
}

test "the model finds the same delays, from the same starts" (trial: Trial) {
  rule = trial.rule()
  starts = trial.starts()
  all = starts.filter_map(start => {
    Delay { days: time.days_between(start, try model.apply(rule, start)), start }
  })

  found = rule.delays_between(starts[0], starts[starts.size - 1])
  expect found?.shortest == all.min_by(delay => (delay.days, delay.start))
  expect found?.longest == all.min_by(delay => (-delay.days, delay.start))
}

test "the model finds the same first difference" (trial: Trial, added: SmallSteps) {
  left = trial.rule()
  right = rule_of(added).then(left)
  starts = trial.starts()
  expect left.find_difference_between(right, starts[0], starts[starts.size - 1])
    == starts.first_where(start => model.apply(left, start) != model.apply(right, start))
}
