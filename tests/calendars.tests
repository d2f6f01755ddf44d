import daterules { Rule, Step, Weekday, WorkingCalendar }
import time { Date }
import ../test/support/build { new_calendar }
import ./helpers { date }
import ./named_calendars { closed_on, london }

fn works_in_london(day: Str) -> Bool { london().is_working_day(date(day)) }

test works_in_london {
  "2027-03-25" => true
  "2027-03-26" => false  // Good Friday
  "2027-03-27" => false  // A Saturday
  "2027-03-28" => false
  "2027-03-29" => false
  "2027-03-30" => true
  "2029-01-01" => true  // A holiday doesn't recur.
}

test "London has 253 working days in 2027" {
  calendar = london()
  expect date("2027-01-01").through(date("2027-12-31")).count(day => calendar.is_working_day(day))
    == 253
}

test "only a weekend of all seven days is refused" {
  expect WorkingCalendar.of("Never", Weekday.all, []) is none
  expect WorkingCalendar.of("Never", Weekday.all.reversed() + [:monday], []) is none
  expect WorkingCalendar.of("Always", [], []) is not none
  expect WorkingCalendar.of("Repeats", List.filled(7, Weekday.sunday), []) is not none

  open = each(Weekday.all)
  expect WorkingCalendar.of("One day", Weekday.all.filter(day => day != open), []) is not none
}

test "order, repeats and holidays on the weekend make no difference" {
  jumbled = new_calendar(
    "Ours",
    [:sunday, :saturday, :sunday],
    ["2027-05-03", "2027-01-09", "2027-01-01", "2027-05-03"].map(text => date(text)),
  )

  expect jumbled == closed_on("Ours", ["2027-01-01", "2027-05-03"])
  expect jumbled.name() == "Ours"
}

test "a working day is neither on the weekend nor a holiday" (
  weekend: List<Weekday>,
  holidays: List<Date>,
  others: List<Date>,
) {
  calendar = WorkingCalendar.of("Any", weekend, holidays) else return
  for day in holidays + others {
    is_closed = weekend.has(Weekday.all[day.weekday() - 1]) or holidays.has(day)
    expect calendar.is_working_day(day) == not is_closed
  }
}

test "a name counts for ==, but not for whether two rules are the same" {
  (ours, theirs) = (closed_on("Ours", []), closed_on("Theirs", []))
  expect ours != theirs and Step.following(ours) != Step.following(theirs)
  expect Rule([:following(ours)]).is_same_as(Rule([:following(theirs)]))
}
