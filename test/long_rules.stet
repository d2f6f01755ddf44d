// Runs each call on a very long rule. A call that took quadratic time wouldn't finish.
import daterules { Rule }
import time { Date }
import ./support/build { new_calendar, repeated, usual_weekend }
import ./support/verify { verify }

fn main() {
  start = Date { year: 2027, month: 1, day: 31 }

  // The months add up to nothing, but none of them can go until the boundary is reached.
  million = repeated([:months(119_999), :months(-119_999)], 500_000).then(Rule([:end_of(:month)]))
  verify("apply", million.apply(start) == start)
  verify("starts_for", million.starts_for(start) == start.with_day(1).through(start))
  verify("simplified", million.simplified().steps() == [:end_of(:month)])

  // Friday the 29th is the month's last working day, so every step goes to another such day.
  plain = new_calendar("Plain", usual_weekend, [])
  friday = start.with_day(29)
  ends =
    repeated([:months_end_to_end(119_999, plain), :months_end_to_end(-119_999, plain)], 500_000)
  verify("apply, end to end", ends.apply(friday) == friday)
  verify("apply_strictly", ends.apply_strictly(friday) == friday)
  verify("starts_for, end to end", ends.starts_for(friday) == friday.through(start))
  verify("simplified, end to end", ends.simplified().steps() == ends.steps())

  // These two take every step from each day of the cycle.
  long = repeated([:next(:friday), :previous(:friday)], 100)
  verify("is_same_as", long.is_same_as(Rule([:on_or_before(:friday)])))
  verify(
    "delays",
    long.delays() is some(found) and found.shortest.days == -6 and found.longest.days == 0,
  )
}
