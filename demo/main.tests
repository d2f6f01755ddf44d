import system { FakeLog, FakeStdout }

test "the demo prints its due dates, waits and comparisons" {
  var stdout = FakeStdout.new()
  with Console = edit stdout, Log = FakeLog.new() { main() }
  expect stdout.out.utf8_lossy().lines() == [
    "Terms: end of month, then 30 days later, then Monday on or after",
    "An invoice of 2027-01-08 is due on 2027-03-08",
    "Due on 2027-03-08: the invoices of 2027-01-01 to 2027-01-31",
    "Due on 2027-03-15: nothing",
    "Shortest wait: 30 days, as from 2000-09-30",
    "Longest wait: 66 days, as from 2000-12-01",
    "Proposed: 1 month later, then end of month, then Monday on or after",
    "  An invoice of 2000-09-01 would be due on 2000-11-06, not 2000-10-30",
    "Proposed: start of month, then 1 month later, then 1 day earlier, then 29 days later, then next Monday",
    "  That's the same, and simplifies to: end of month, then 29 days later, then next Monday",
  ]
}
