// Times running backward where the starts have thousands of gaps. test/many_gaps.sh runs it.
import daterules { Rule, Step, WorkingCalendar }
import tasks
import time { Date }
import unix

data Wrong { what: Text }

const target = Date { year: 2027, month: 5, day: 29 }

fn verify(what: Str, holds: Bool) {
  if not holds { fail Wrong { what } }
}

// This goes by CPU time, since other scripts run beside this one.
fn starts_in_time(rule: Rule) -> List<Date> {
  tasks.isolated(limits: tasks.Limits { cpu: :total(10s) }, () => rule.starts_for(target))
}

fn closed_on(holidays: [Date]) -> WorkingCalendar {
  WorkingCalendar.of("No weekend", [], holidays) else panic("every weekday is open")
}

fn repeated(steps: [Step], times: Size) -> Rule {
  var all = List<Step>()
  for _ in 0..times { all.extend(steps) }
  Rule(all)
}

// The target is its month's last working day, so each repeat leaves one more gap.
fn with_gaps(count: Size) -> Rule {
  workdays = closed_on([target.with_day(30), target.with_day(31)])
  repeated([:months_end_to_end(4800, workdays), :days(-146_099)], count)
}

fn every_second_day(gaps: Size) -> List<Date> {
  List.filled_by(gaps + 1, at => target.plus_days(2 * at) else panic("that's a date"))
}

fn cpu_time(rule: Rule) -> Int {
  before = unix.Process.read_clock(:thread)
  verify("some start", rule.starts_for(target).has(target))
  unix.Process.read_clock(:thread) - before
}

// The machine's speed may change between two runs, so this takes the best of three tries.
fn verify_growth(what: Str, small: Rule, large: Rule, factor: Int) {
  for _ in 0..3 {
    (short, long) = (cpu_time(small), cpu_time(large))
    Console.print("{what}: {short / 1_000_000} ms, and then {long / 1_000_000} ms")
    if long <= factor * short { return }
  }

  fail Wrong { what }
}

fn main() {
  verify_growth("twice the repeats", with_gaps(1000), with_gaps(2000), 5)

  // A step of any kind takes time in line with the gaps that it meets, so fewer steps over more
  // gaps take about as long. Each pair changes no date, and so keeps every gap.
  always = closed_on([])
  pairs: List<(List<Step>, Size)> = [
    ([:days(1), :days(-1)], 20_000),
    ([:months(4800), :months(-4800)], 1500),
    ([:working_days(1, always), :working_days(-1, always)], 1500),
    ([:following(always), :preceding(always)], 1500),
    ([:modified_following(always), :months_end_to_end(0, always)], 750),
  ]

  for (pair, times) in pairs {
    few_gaps = repeated(pair, 50 * times).then(with_gaps(20))
    verify_growth("{pair}", few_gaps, repeated(pair, times).then(with_gaps(1000)), 3)
  }

  // Nor do gaps add much to the time for listing each start, where there are 740,000 more of those.
  earlier = Date { year: 0, month: 1, day: 1 }.through(target.with_day(28))
  long_run = Rule([:following(closed_on(earlier))])
  verify_growth("a long run", with_gaps(1000), long_run.then(with_gaps(1000)), 2)

  starts = starts_in_time(with_gaps(2000))
  verify("2,000 repeats", starts == every_second_day(2000))
  verify("the last start", starts.last() == Date { year: 2038, month: 5, day: 11 })
  verify("4,000 repeats", starts_in_time(with_gaps(4000)) == every_second_day(4000))
}
