import daterules { Rule, Step }
import time { Date }
import ../test/support/build { new_calendar }
import ./generated { FewSteps, SmallSteps, Trial, rule_of }
import ./helpers { date, date_or_none }
import ./model
import ./named_calendars { closed_on, end_to_end, london, new_years, plain }

test "rules are equal if they give the same dates, however they're written" {
  expect Rule([:days(1), :on_or_after(:friday)]).is_same_as(Rule([:next(:friday)]))
  expect Rule([:start_of(:month), :months(1), :days(-1)]).is_same_as(Rule([:end_of(:month)]))
  expect Rule([:months(4800)]).is_same_as(Rule([:days(146_097)]))
  expect not Rule([:next(:friday)]).is_same_as(Rule([:on_or_after(:friday)]))
}

test "two months isn't one month twice" {
  twice = Rule([:months(1), :months(1)])
  expect twice.find_difference(Rule([:months(2)])) == date("2000-01-30")
}

test "a difference that takes a century to show is found" {
  expect Rule([:months(48)]).find_difference(Rule([:days(1461)])) == date("2096-02-29")
}

test "rules that move by thousands of years differ on a date that shows it" {
  expect Rule([:days(3_652_424)]).find_difference(Rule([:days(3_652_423)])) == date("0000-01-01")

  // The first rule has no results at all, and the second has one.
  nowhere = Rule([:days(3_652_424), :days(1)])
  expect nowhere.find_difference(Rule([:days(-3_652_424)])) == date("9999-12-31")
  expect nowhere.is_same_as(Rule([:days(-3_652_424), :days(-1)]))
}

test "an example is moved by as few cycles as give the first rule a result" {
  far = Rule([:months(100_000)])  // 8,333 years and 4 months
  expect far.find_difference(Rule([])) == date("1600-01-01")
  expect Rule([]).find_difference(far) == date("2000-01-01")
  expect Rule([:months(-30_000)]).find_difference(Rule([])) == date("2800-01-01")
}

test "rules that give no date are the same, though a chain can tell them apart" {
  too_late = Rule([:days(3_652_424), :days(1)])
  too_early = Rule([:days(-3_652_424), :days(-1)])
  back = Rule([:days(-3_652_424)])
  expect too_late.is_same_as(too_early)
  expect too_late.then(back).find_difference(too_early.then(back)) == date("2000-01-01")
}

test "the model confirms each verdict" (first: SmallSteps, second: SmallSteps, starts: List<Date>) {
  set_time_limit(120s)
  left = rule_of(first)
  right = rule_of(second)
  if left.find_difference(right) is some(start) {
    expect model.apply(left, start) != model.apply(right, start)
    expect not left.is_same_as(right)
  } else {
    expect starts.all(start => model.apply(left, start) == model.apply(right, start))
    expect left.is_same_as(right)
  }
}

test "a difference shows whatever the offsets" (first: FewSteps, second: FewSteps) {
  set_time_limit(120s)
  left = Rule(first)
  right = Rule(second)
  start = left.find_difference(right) else return
  expect left.apply(start) != right.apply(start)
}

// With holidays, comparing such a rule tries every date.
fn following(holidays: [Str]) -> Rule { Rule([:following(closed_on("Other", holidays))]) }

test "one holiday in any year makes a difference" {
  set_time_limit(120s)
  (holiday, start) = each(("9000-01-01", "9000-01-01"), ("1815-06-19", "1815-06-17"))
  on_plain = Rule([:following(plain())])
  expect on_plain.find_difference(following([holiday])) == date(start)
  expect following([holiday]).find_difference(on_plain) == date(start)
}

test "a difference is found on the dates where the search starts, turns and ends" {
  set_time_limit(120s)
  holiday = date(each("2000-01-01", "9999-12-31", "0000-01-01", "1999-12-31"))
  expect Rule([]).find_difference(Rule([:following(new_calendar("Once", [], [holiday]))]))
    == holiday
}

test "a difference comes with its first date from the year 2000 on, or else its earliest" {
  set_time_limit(120s)
  expect following([]).find_difference(following(["1815-06-19", "9000-01-01"]))
    == date("9000-01-01")
  expect following([]).find_difference(following(["1999-12-27", "1815-06-19"]))
    == date("1815-06-17")

  // The first rule has no result there, and would have one in a later cycle.
  expect Rule([:months(-30_000)]).find_difference(Rule([:following(london())]))
    == date("2000-01-01")
}

test "calendars with the same working days give the same rules" {
  set_time_limit(120s)
  expect Rule([:following(plain())]).is_same_as(following(["2027-01-09"]))
  expect Rule([:following(closed_on("Ours", ["2027-01-11"]))])
    .is_same_as(following(["2027-01-11", "2027-01-09"]))
}

test "a working day later and one earlier is the working day on or before" {
  set_time_limit(120s)
  there_and_back = Rule([:working_days(1, london()), :working_days(-1, london())])
  expect there_and_back.is_same_as(Rule([:preceding(london())]))
  expect there_and_back.simplified().is_same_as(Rule([:preceding(london())]))
  expect there_and_back.find_difference(Rule([])) == date("2000-01-01")
}

test "rules with holidays can be the same, and differ where a chain leaves the calendar" {
  set_time_limit(120s)

  // Every Monday of the years 0 to 9999 is a holiday in one calendar, and the weekend in the other.
  mondays = date("0000-01-01").through(date("9999-12-31")).filter(day => day.weekday() == 1)
  listed = Rule([:following(new_calendar("Listed", [], mondays))])
  weekly = Rule([:following(new_calendar("Weekly", [:monday], []))])
  expect listed.is_same_as(weekly)

  (away, back) = (Rule([:days(7)]), Rule([:days(-7)]))
  expect away.then(listed).then(back).find_difference(away.then(weekly).then(back))
    == date("9999-12-27")
}

test "a month end to end differs from an offset and modified following, and zero months doesn't" {
  set_time_limit(120s)
  expect Rule([end_to_end(1)]).find_difference(Rule([:months(1), :modified_following(london())]))
    == date("2000-02-29")
  expect Rule([end_to_end(0)]).is_same_as(Rule([:modified_following(london())]))
}

test "the holidays of months end to end make a difference, in any year" {
  set_time_limit(120s)

  // With Friday, January 31 closed, the end of November goes to the Thursday.
  late = Rule([:months_end_to_end(2, closed_on("Late", ["9000-01-31"]))])
  expect late.find_difference(Rule([:months_end_to_end(2, plain())])) == date("8999-11-29")
}

fn difference_between(left: List<Step>, right: List<Step>, first: Str, last: Str) -> Text {
  date_or_none(Rule(left).find_difference_between(Rule(right), date(first), date(last)))
}

test "starts after the holiday list has ended can be left out" {
  first_working_day: List<Step> = [:end_of(:year), :working_days(1, new_years())]
  other: List<Step> = [:end_of(:year), :days(2), :following(new_years())]
  expect difference_between(first_working_day, other, "2000-01-01", "2101-12-31") == "none"
  expect difference_between(first_working_day, other, "2000-01-01", "2102-01-01") == "2102-01-01"
}

test "a month end to end differs from an offset and modified following only in some months" {
  offset: List<Step> = [:months(1), :modified_following(london())]
  expect difference_between([end_to_end(1)], offset, "2027-03-01", "2027-04-29") == "none"
  expect difference_between([end_to_end(1)], offset, "2027-03-01", "2027-11-30") == "2027-05-28"
}

test difference_between {
  [:months(1), :months(1)], [:months(2)], "1999-01-01", "2000-12-31" => "1999-01-29"
  [:months(1), :months(1)], [:months(2)], "2027-04-01", "2027-04-30" => "none"
  [:days(1)], [:days(2)], "2027-03-26", "2027-03-25"                 => "none"
  [:days(1)], [], "9999-12-31", "9999-12-31"                         => "9999-12-31"
  [:days(1)], [:days(2)], "9999-12-31", "9999-12-31"                 => "none"
}

test "the model finds the same first difference" (trial: Trial, added: SmallSteps) {
  left = trial.rule()
  right = rule_of(added).then(left)
  starts = trial.starts()
  expect left.find_difference_between(right, starts[0], starts[starts.size - 1])
    == starts.first_where(start => model.apply(left, start) != model.apply(right, start))
}
