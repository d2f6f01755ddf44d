import daterules { DayOffset, Delay, Delays, Rule, Step }
import time { Date }
import ../test/support/build { new_calendar }
import ./generated { SmallSteps, Trial, rule_of }
import ./helpers { date }
import ./model
import ./named_calendars { closed_on, london, new_years, plain }

fn delay_range(steps: List<Step>) -> (Int, Int)? {
  delays = try Rule(steps).delays()
  (delays.shortest.days, delays.longest.days)
}

test delay_range {
  []                           => (0, 0)
  [:next(:friday)]             => (1, 7)
  [:months(1)]                 => (28, 31)
  [:start_of(:year)]           => (-365, 0)
  [:months(48)]                => (1460, 1461)
  [:months(4800)]              => (146_097, 146_097)
  [:end_of(:month), :days(30), :on_or_after(:monday)] => (30, 66)
  [:days(3_652_424), :days(1)] => none
}

test "a delay comes with its first start from the year 2000 on" {
  expect Rule([:months(48)]).delays()?.shortest == Delay { days: 1460, start: date("2096-02-29") }
  expect Rule([:months(48)]).delays()?.longest == Delay { days: 1461, start: date("2000-01-01") }
}

test "a start is moved by as few cycles as give it a result" (count: DayOffset) {
  set_time_limit(120s)
  delay = Rule([:days(count)]).delays()?.shortest else panic("every offset fits somewhere")

  // Every date has the same delay, so the example is a January 1 if any of those has a result.
  starts = List.filled_by(25, cycle => Date { year: cycle * 400, month: 1, day: 1 })
  with_results = starts.filter(start => start.plus_days(count) is not none)
  nearest = with_results.min_by(start => (start.year - 2000).abs()) else return
  expect delay == Delay { days: count, start: nearest }
}

test "only the dates that have a result count" {
  // Only January of the year 0 has one, and its days all move equally far.
  delays = Rule([:months(119_999)]).delays() else panic("January has results")
  expect delays.shortest == Delay { days: 3_652_394, start: date("0000-01-01") }
  expect delays.longest == delays.shortest
  expect Rule([:days(-3_652_424)]).delays()?.longest.start == date("9999-12-31")
}

test "the model finds both delays, and none outside them" (steps: SmallSteps, starts: List<Date>) {
  set_time_limit(120s)
  rule = rule_of(steps)
  delays = rule.delays() else panic("small steps have results")
  for delay in [delays.shortest, delays.longest] {
    expect model.apply(rule, delay.start) == delay.start.plus_days(delay.days)
  }

  for start in starts {
    end = model.apply(rule, start) else continue
    expect delays.shortest.days <= time.days_between(start, end) <= delays.longest.days
  }
}

fn shown(found: Delays?) -> Text {
  Delays { shortest, longest } = found else return "none"
  "{shortest.days} from {shortest.start}, {longest.days} from {longest.start}"
}

// With holidays, each call of this tries every date.
fn delays(steps: List<Step>) -> Text { shown(Rule(steps).delays()) }

test "the delays of two working days" {
  set_time_limit(120s)
  expect delays([:working_days(2, london())]) == "2 from 2000-01-02, 6 from 2027-03-24"
  expect delays([:working_days(2, plain())]) == "2 from 2000-01-02, 4 from 2000-01-06"
}

test "with holidays, a delay comes with its first start from 2000 on, or else its earliest" {
  set_time_limit(120s)

  // These are all Mondays.
  expect delays([:following(closed_on("Other", ["1815-06-19", "1999-12-27"]))])
    == "0 from 2000-01-03, 3 from 1815-06-17"
  expect delays([:following(closed_on("Other", ["1815-06-19", "9999-12-27"]))])
    == "0 from 2000-01-03, 3 from 9999-12-25"
}

test "with holidays, only the dates that have a result count" {
  set_time_limit(120s)
  expect delays([:working_days(3_652_424, london())]) == "none"

  // The example is the first that has a result, and isn't moved by whole cycles.
  always = new_calendar("Always", [], [date("0000-01-01")])
  expect delays([:following(always), :days(-1_000_000)])
    == "-1000000 from 2737-11-28, -1000000 from 2737-11-28"
  expect delays([:following(always), :days(3_000_000)])
    == "3000000 from 0000-01-02, 3000001 from 0000-01-01"
}

test "the holidays of months end to end count, in any year" {
  set_time_limit(120s)

  // All of this February is closed, so the end of March goes back to the end of January.
  february = date("1815-02-01").through(date("1815-02-28"))
  expect Rule([:months_end_to_end(-1, new_calendar("Early", [], february))]).delays() == Delays {
    shortest: Delay { days: -59, start: date("1815-03-31") },
    longest: Delay { days: -28, start: date("2001-02-28") },
  }
}

test "a holiday on the weekend doesn't even change which example is shown" {
  set_time_limit(120s)
  far = Rule([:days(-1_000_000)])
  expect Rule([:following(closed_on("Other", ["2027-01-09"]))]).then(far).delays()
    == Rule([:following(closed_on("Other", []))]).then(far).delays()
}

fn delays_between(steps: List<Step>, first: Str, last: Str) -> Text {
  shown(Rule(steps).delays_between(date(first), date(last)))
}

test "starts after the holiday list has ended can be left out" {
  first_working_day: List<Step> = [:end_of(:year), :working_days(1, new_years())]
  expect delays_between(first_working_day, "2000-01-01", "2099-12-31")
    == "2 from 2000-12-31, 369 from 2020-01-01"
}

test "a result counts wherever it lands" {
  loan = List.filled(360, Step.months_end_to_end(1, london()))
  expect delays_between(loan, "2027-01-01", "2027-12-31")
    == "10956 from 2027-09-30, 10988 from 2027-01-01"
}

test "the shortest delay of a move back is the longest move" {
  expect delays_between([:working_days(-2, london())], "2027-03-01", "2027-04-30")
    == "-6 from 2027-03-30, -2 from 2027-03-03"
}

test "a range of every date shows the earliest starts, where no range shows those from 2000 on" {
  set_time_limit(120s)
  expect delays_between([:months(1)], "0000-01-01", "9999-12-31")
    == "28 from 0001-01-31, 31 from 0000-01-01"
  expect Rule([:months(1)]).delays() == Delays {
    shortest: Delay { days: 28, start: date("2001-01-31") },
    longest: Delay { days: 31, start: date("2000-01-01") },
  }
}

test delays_between {
  [:working_days(2, london())], "2027-03-25", "2027-03-25" => "6 from 2027-03-25, 6 from 2027-03-25"
  [:months(1)], "1999-01-01", "2000-12-31"                 => "28 from 1999-01-31, 31 from 1999-01-01"
  [:days(1)], "2027-03-26", "2027-03-25"                   => "none"
  [:days(1)], "9999-12-31", "9999-12-31"                   => "none"
  [:days(-1)], "0000-01-01", "0000-01-09"                  => "-1 from 0000-01-02, -1 from 0000-01-02"
}

test "the model finds the same delays, from the same starts" (trial: Trial) {
  rule = trial.rule()
  starts = trial.starts()
  all = starts.filter_map(start => {
    Delay { days: time.days_between(start, try model.apply(rule, start)), start }
  })

  found = rule.delays_between(starts[0], starts[starts.size - 1])
  expect found?.shortest == all.min_by(delay => (delay.days, delay.start))
  expect found?.longest == all.min_by(delay => (-delay.days, delay.start))
}
