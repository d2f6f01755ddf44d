import daterules { Rule, Step, Weekday }
import ./named_calendars { closed_on }

fn shown(steps: List<Step>) -> Text { "{Rule(steps)}" }

test shown {
  []                                    => "the same day"
  [:days(1), :days(-30)]                => "1 day later, then 30 days earlier"
  [:days(0), :months(0)]                => "0 days later, then 0 months later"
  [:months(-1), :months(6)]             => "1 month earlier, then 6 months later"
  [:start_of(:quarter), :end_of(:year)] => "start of quarter, then end of year"
  [:next(:friday), :previous(:sunday)]  => "next Friday, then previous Sunday"
  [:on_or_after(:monday)]               => "Monday on or after"
  [:on_or_before(:tuesday)]             => "Tuesday on or before"
}

test "each weekday prints under its own name" {
  weekday = each(Weekday.all)
  expect shown([:next(weekday)]) == "next {weekday.name[..1].upper_ascii()}{weekday.name[1..]}"
}

test "a large count has commas, and a calendar's name is kept as it is" {
  expect shown([:days(1000), :working_days(-10, closed_on("Zürich", []))])
    == "1,000 days later, then 10 working days earlier (Zürich)"
}
