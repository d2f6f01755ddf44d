import daterules { DayOffset, Delay, Delays, Rule, Step }
import time { Date }
import ../test/support/build { new_calendar }
import ./generated { SmallSteps, rule_of }
import ./helpers { date }
import ./model

fn delay_range(steps: List<Step>) -> (Int, Int)? {
  delays = try Rule(steps).delays()
  (delays.shortest.days, delays.longest.days)
}

test delay_range {
  []                           => (0, 0)
  [:next(:friday)]             => (1, 7)
  [:months(1)]                 => (28, 31)
  [:start_of(:year)]           => (-365, 0)
  [:months(48)]                => (1460, 1461)
  [:months(4800)]              => (146_097, 146_097)
  [:end_of(:month), :days(30), :on_or_after(:monday)] => (30, 66)
  [:days(3_652_424), :days(1)] => none
}

test "a delay comes with its first start from the year 2000 on" {
  expect Rule([:months(48)]).delays()?.shortest == Delay { days: 1460, start: date("2096-02-29") }
  expect Rule([:months(48)]).delays()?.longest == Delay { days: 1461, start: date("2000-01-01") }
}

test "a start is moved by as few cycles as give it a result" (count: DayOffset) {
  set_time_limit(120s)
  delay = Rule([:days(count)]).delays()?.shortest else panic("every offset fits somewhere")

  // Every date has the same delay, so the example is a January 1 if any of those has a result.
  starts = List.filled_by(25, cycle => Date { year: cycle * 400, month: 1, day: 1 })
  with_results = starts.filter(start => start.plus_days(count) is not none)
  nearest = with_results.min_by(start => (start.year - 2000).abs()) else return
  expect delay == Delay { days: count, start: nearest }
}

test "only the dates that have a result count" {
  // Only January of the year 0 has one, and its days all move equally far.
  delays = Rule([:months(119_999)]).delays() else panic("January has results")
  expect delays.shortest == Delay { days: 3_652_394, start: date("0000-01-01") }
  expect delays.longest == delays.shortest
  expect Rule([:days(-3_652_424)]).delays()?.longest.start == date("9999-12-31")
}

test "the model finds both delays, and none outside them" (steps: SmallSteps, starts: List<Date>) {
  set_time_limit(120s)
  rule = rule_of(steps)
  delays = rule.delays() else panic("small steps have results")
  for delay in [delays.shortest, delays.longest] {
    expect model.apply(rule, delay.start) == delay.start.plus_days(delay.days)
  }

  for start in starts {
    end = model.apply(rule, start) else continue
    expect delays.shortest.days <= time.days_between(start, end) <= delays.longest.days
  }
}

test "the holidays of months end to end count, in any year" {
  set_time_limit(120s)

  // All of this February is closed, so the end of March goes back to the end of January.
  february = date("1815-02-01").through(date("1815-02-28"))
  expect Rule([:months_end_to_end(-1, new_calendar("Early", [], february))]).delays() == Delays {
    shortest: Delay { days: -59, start: date("1815-03-31") },
    longest: Delay { days: -28, start: date("2001-02-28") },
  }
}
