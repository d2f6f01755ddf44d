// Times running backward where the starts have thousands of gaps. test/many_gaps.sh runs it.
import daterules { Rule, Step, WorkingCalendar }
import time { Date }
import ../test/support/build { new_calendar, repeated }
import ../test/support/verify { verify, verify_in_time, verify_ratio }

const target = Date { year: 2027, month: 5, day: 29 }

fn every_day_but(holidays: [Date]) -> WorkingCalendar { new_calendar("No weekend", [], holidays) }

// The target is its month's last working day, so each repeat leaves one more gap.
fn with_gaps(count: Size) -> Rule {
  workdays = every_day_but([target.with_day(30), target.with_day(31)])
  repeated([:months_end_to_end(4800, workdays), :days(-146_099)], count)
}

fn every_second_day(gaps: Size) -> List<Date> {
  List.filled_by(gaps + 1, at => target.plus_days(2 * at) else panic("that's a date"))
}

fn verify_growth(what: Str, small: Rule, large: Rule, factor: Int) {
  verify_ratio(
    what,
    factor,
    baseline: () => small.starts_for(target).has(target),
    measured: () => large.starts_for(target).has(target),
  )
}

fn main() {
  verify_growth("twice the repeats", with_gaps(1000), with_gaps(2000), 5)

  // A step of any kind takes time in line with the gaps that it meets, so fewer steps over more
  // gaps take about as long. Each pair changes no date, and so keeps every gap.
  always = every_day_but([])
  pairs: List<(List<Step>, Size)> = [
    ([:days(1), :days(-1)], 20_000),
    ([:months(4800), :months(-4800)], 1500),
    ([:working_days(1, always), :working_days(-1, always)], 1500),
    ([:following(always), :preceding(always)], 1500),
    ([:modified_following(always), :months_end_to_end(0, always)], 750),
  ]

  for (pair, times) in pairs {
    few_gaps = repeated(pair, 50 * times).then(with_gaps(20))
    verify_growth("{pair}", few_gaps, repeated(pair, times).then(with_gaps(1000)), 3)
  }

  // Nor do gaps add much to the time for listing each start, where there are 740,000 more of those.
  earlier = Date { year: 0, month: 1, day: 1 }.through(target.with_day(28))
  long_run = Rule([:following(every_day_but(earlier))])
  verify_growth("a long run", with_gaps(1000), long_run.then(with_gaps(1000)), 2)

  for gaps in [2000, 4000] {
    (rule, expected) = (with_gaps(gaps), every_second_day(gaps))
    verify_in_time("{gaps} repeats", () => rule.starts_for(target) == expected)
  }

  verify("the last start", every_second_day(2000).last() == Date { year: 2038, month: 5, day: 11 })
}
