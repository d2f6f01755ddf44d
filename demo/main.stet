// A program that uses the package. A supplier's invoices are due thirty days after month end, moved
// to a Monday, and a customer asks for terms that sound much the same.
import daterules { Rule }
import time { Date }

fn due_date(terms: Rule, invoiced: Date) -> Date {
  terms.apply(invoiced) else panic("the demo's dates are far from the year 9999")
}

fn print_invoices_due(terms: Rule, due: Date) {
  invoiced = terms.starts_for(due)
  listed = if invoiced.is_empty() { "nothing" } else { "the invoices of {as_runs(invoiced)}" }
  Console.print("Due on {due}: {listed}")
}

// Shows each run of consecutive dates, since the starts of months end to end may have gaps.
fn as_runs(dates: [Date]) -> Text {
  var runs = List<Text>(), first = 0
  for at, date in dates {
    if dates.get(at + 1) is some(next) and time.days_between(date, next) == 1 { continue }
    runs.push(if at == first { "{date}" } else { "{dates[first]} to {date}" })
    first = at + 1
  }

  runs.join(", ")
}

fn print_comparison(ours: Rule, theirs: Rule) {
  Console.print("Proposed: {theirs}")
  if ours.find_difference(theirs) is some(invoiced) {
    Console.print(
      "  An invoice of {invoiced} would be due on {due_date(theirs, invoiced)}"
        + ", not {due_date(ours, invoiced)}"
    )
  } else {
    Console.print("  That's the same, and simplifies to: {theirs.simplified()}")
  }
}

fn main() {
  to_monday = Rule([:on_or_after(:monday)])
  terms = Rule([:end_of(:month), :days(30)]).then(to_monday)
  Console.print("Terms: {terms}")

  invoiced = Date { year: 2027, month: 1, day: 8 }
  Console.print("An invoice of {invoiced} is due on {due_date(terms, invoiced)}")
  print_invoices_due(terms, Date { year: 2027, month: 3, day: 8 })
  print_invoices_due(terms, Date { year: 2027, month: 3, day: 15 })

  if terms.delays() is some(delays) {
    Console.print("Shortest wait: {delays.shortest.days} days, as from {delays.shortest.start}")
    Console.print("Longest wait: {delays.longest.days} days, as from {delays.longest.start}")
  }

  print_comparison(terms, Rule([:months(1), :end_of(:month)]).then(to_monday))
  print_comparison(terms, Rule([
    :start_of(:month),
    :months(1),
    :days(-1),
    :days(29),
    :next(:monday),
  ]))
}
