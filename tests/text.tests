import daterules { Rule, Step, Weekday }
import ./named_calendars { cairo, closed_on, end_to_end, london }

fn shown(steps: List<Step>) -> Text { "{Rule(steps)}" }

test shown {
  []                                    => "the same day"
  [:days(1), :days(-30)]                => "1 day later, then 30 days earlier"
  [:days(0), :months(0)]                => "0 days later, then 0 months later"
  [:months(-1), :months(6)]             => "1 month earlier, then 6 months later"
  [:start_of(:quarter), :end_of(:year)] => "start of quarter, then end of year"
  [:next(:friday), :previous(:sunday)]  => "next Friday, then previous Sunday"
  [:on_or_after(:monday)]               => "Monday on or after"
  [:on_or_before(:tuesday)]             => "Tuesday on or before"
}

test "each weekday prints under its own name" {
  weekday = each(Weekday.all)
  expect shown([:next(weekday)]) == "next {weekday.name[..1].upper_ascii()}{weekday.name[1..]}"
}

test "a large count has commas, and a calendar's name is kept as it is" {
  expect shown([:days(1000), :working_days(-10, closed_on("Zürich", []))])
    == "1,000 days later, then 10 working days earlier (Zürich)"
}

test "working days print with their calendar's name" {
  expect "{Rule([:working_days(2, london())])}" == "2 working days later (London)"
  expect "{Rule([:working_days(-1, london())])}" == "1 working day earlier (London)"
  expect "{Rule([:working_days(0, cairo())])}" == "0 working days later (Cairo)"
  expect "{Rule([:following(london())])}" == "working day on or after (London)"
  expect "{Rule([:preceding(london())])}" == "working day on or before (London)"
  expect "{Rule([:end_of(:month), :days(30), :modified_following(london())])}"
    == "end of month, then 30 days later, then modified following (London)"
}

test "months end to end print with their calendar's name" {
  expect "{Rule([end_to_end(3)])}" == "3 months later, end to end (London)"
  expect "{Rule([end_to_end(-1)])}" == "1 month earlier, end to end (London)"
  expect "{Rule([end_to_end(0)])}" == "0 months later, end to end (London)"
  expect "{Rule([:working_days(2, london()), end_to_end(1)])}"
    == "2 working days later (London), then 1 month later, end to end (London)"
}
