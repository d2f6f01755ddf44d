import daterules { WorkingCalendar }
import system { FakeLog, FakeStdout }

test "the demo prints its due dates, waits and comparisons" {
  var stdout = FakeStdout.new()
  with Console = edit stdout, Log = FakeLog.new() { main() }
  expect stdout.out.utf8_lossy().lines() == [
    "Terms: end of month, then 30 days later, then Monday on or after",
    "An invoice of 2027-01-08 is due on 2027-03-08",
    "Due on 2027-03-08: the invoices of 2027-01-01 to 2027-01-31",
    "Due on 2027-03-15: nothing",
    "Shortest wait: 30 days, as from 2000-09-30",
    "Longest wait: 66 days, as from 2000-12-01",
    "Proposed: 1 month later, then end of month, then Monday on or after",
    "  An invoice of 2000-09-01 would be due on 2000-11-06, not 2000-10-30",
    "Proposed: start of month, then 1 month later, then 1 day earlier, then 29 days later, then next Monday",
    "  That's the same, and simplifies to: end of month, then 29 days later, then next Monday",
  ]
}

test "a date that's missing from the starts isn't shown as due" {
  may_31 = Date { year: 2027, month: 5, day: 31 }
  workdays = WorkingCalendar.of("Ours", [:saturday, :sunday], [may_31]) else panic("Friday is open")
  terms = Rule([:months_end_to_end(1, workdays)])
  expect as_runs(terms.starts_for(Date { year: 2027, month: 6, day: 30 }))
    == "2027-05-28, 2027-05-30 to 2027-05-31"
}
