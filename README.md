# daterules
A Stet package for date adjustments such as "thirty days after month end, moved to the next Monday". A rule is a value: you can chain it, simplify it, compare it with another and run it backward.

Add it to a project with `stet add DIR acme/daterules`, where DIR is this folder and `acme` is any scope that you like.

```stet
import time { Date }
import acme/daterules { Rule }

fn main() {
  terms = Rule([:end_of(:month), :days(30)]).then(Rule([:on_or_after(:monday)]))

  due = terms.apply(Date { year: 2027, month: 1, day: 8 }) else return
  Console.print("{due}")  // 2027-03-08
  Console.print("{terms.starts_for(due).size}")  // 31, which is all of January

  if terms.delays() is some(delays) {
    Console.print("{delays.shortest.days} to {delays.longest.days}")  // 30 to 66
  }

  if Rule([:months(1), :months(1)]).find_difference(Rule([:months(2)])) is some(date) {
    Console.print("{date}")  // 2000-01-30, since February cuts it short
  }

  Console.print("{Rule([:days(1), :on_or_after(:friday)]).simplified()}")  // next Friday
}
```

[demo/main.stet](demo/main.stet) is a longer example. Build it with `stet build demo/main.stet -o tmp/demo`, and run `tmp/demo`.

## Steps
| Step | Where it takes a date |
|-|-|
| `:days(n)` | n days later, or earlier if n is negative |
| `:months(n)` | To the same day n months later or earlier, or to that month's last day if it's too short |
| `:start_of(period)`, `:end_of(period)` | To the first or last day of its `:month`, `:quarter` or `:year` |
| `:next(weekday)`, `:previous(weekday)` | To that weekday, 1 to 7 days later or earlier |
| `:on_or_after(weekday)`, `:on_or_before(weekday)` | To that weekday, 0 to 6 days later or earlier |

A week starts at `:on_or_before(:monday)`, or whichever day yours begins on. A month's third Wednesday is `[:start_of(:month), :on_or_after(:wednesday), :days(14)]`. There are no holidays or business days.

Dates are `time.Date`s, of the years 0 to 9999, and one offset can span that whole range. `:days(n)` and `:months(n)` panic in your code if n is any larger, so check a number from outside with `DayOffset.of(n)` or `MonthOffset.of(n)`, which return none instead.

## Calls
| Call | What it returns |
|-|-|
| `Rule(steps)`, `rule.steps()` | A rule from a list of steps, and its steps |
| `rule.apply(date)` | The date that it leads to, or none if that's outside the years 0 to 9999 |
| `rule.then(later)` | One rule that applies both in turn |
| `rule.simplified()` | A rule that gives the same dates, with steps merged or dropped. It isn't always the shortest possible |
| `rule.starts_for(target)` | Every date that leads to the target, earliest first |
| `rule.delays()` | The `shortest` and `longest` delay, each with its `days` and a `start` that has it. A move back is negative. It's none if no date has a result |
| `rule.is_same_as(other)` | Whether they agree on every date. Rules have no `==`, so that nobody compares their spelling by mistake |
| `rule.find_difference(other)` | A date on which they differ, or none if they're the same. One of them may give no date there |

The last three try the 146,097 days of the calendar's 400-year cycle, which takes from 1 ms for each weekday move to 10 ms for each month offset, in both rules if they're compared. The others take at most a few seconds for a million steps.

## What's proved
These hold for every rule and every date, unless they give a limit.
- Every call returns. None panics, overflows or loops forever, however long the rule is.
- Each step gives the date that the table says, by the `time` package's calendar and its weekdays (proved.stet).
- If a rule's steps give a date when they're applied one at a time, the rule gives that date, before and after simplifying. Likewise, if one rule gives a date, chaining another onto it gives what that other rule gives from there.
- A rule may also give a date where one of its steps gives none, since only the final result has to be in the years 0 to 9999. The calendar is the same outside them: a rule gives the same result if it's applied whole 400-year cycles away, up to 9,600 years, and moved back.
- A rule keeps the steps that it was given, and a chain has those of its parts, in order.
- A simplified rule gives the same result as the original, on its own or anywhere in a chain, and has no more steps.
- Running backward lists exactly the dates that lead to the target, each once and in order.
- Rules called different come with a date on which they differ. Rules called the same agree on every date, and not just on one cycle. One can stand in for the other in any chain, if it moves no date by more than 9,600 years.
- The shortest and the longest delay each come with a date that has it, and no date has a delay outside them.

The proofs take std's claims as given, including the `time` package's. They don't cover running out of memory, or how long a call takes. No rule rests on a check at run time.

## What's only tested
- How much simplifying shortens a rule, and how it spells the result.
- Which date is chosen as an example of a delay or a difference.
- The words that a rule prints as.
- The limits of `DayOffset` and `MonthOffset`, and that rules have no `==`.
- That each call finishes on a very long rule (test/long_rules.stet). The times above were measured by hand.
- The demo, and the example at the top of this page, which test/readme.sh runs in a new project.

The tests also compare the package with a model that walks the calendar a day at a time, and shares no arithmetic with it or with `time`.
