// Times running backward where the starts have thousands of gaps.
import daterules { Rule, Step, WorkingCalendar }
import tasks
import time { Date }

data Wrong { what: Text }

const target = Date { year: 2027, month: 5, day: 29 }

fn verify(what: Str, holds: Bool) {
  if not holds { fail Wrong { what } }
}

// This goes by CPU time, since other scripts run beside this one.
fn starts_in_time(rule: Rule) -> List<Date> {
  tasks.isolated(limits: tasks.Limits { cpu: :total(10s) }, () => rule.starts_for(target))
}

fn closed_on(holidays: [Date]) -> WorkingCalendar {
  WorkingCalendar.of("No weekend", [], holidays) else panic("every weekday is open")
}

fn repeated(steps: [Step], times: Size) -> Rule {
  var all = List<Step>()
  for _ in 0..times { all.extend(steps) }
  Rule(all)
}

// The target is its month's last working day, so each repeat leaves one more gap.
fn with_gaps(count: Size) -> Rule {
  workdays = closed_on([target.with_day(30), target.with_day(31)])
  repeated([:months_end_to_end(4800, workdays), :days(-146_099)], count)
}

fn every_second_day(gaps: Size) -> List<Date> {
  List.filled_by(gaps + 1, at => target.plus_days(2 * at) else panic("that's a date"))
}

fn main() {
  starts = starts_in_time(with_gaps(2000))
  verify("2,000 repeats", starts == every_second_day(2000))
  verify("the last start", starts.last() == Date { year: 2038, month: 5, day: 11 })
  verify("4,000 repeats", starts_in_time(with_gaps(4000)) == every_second_day(4000))
}
