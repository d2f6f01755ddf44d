# daterules
This Stet package works out the dates that a contract's terms describe, such as "two working days later in London" or "thirty days after month end, moved to the next Monday". You write the terms as a rule, which is a list of steps. You can then apply the rule to a date, chain it, simplify it, compare it with another and run it backward.

Add it to a project with `stet add DIR acme/daterules`, where DIR is this folder and `acme` is any scope that you like.

## Finding a payment date
Build a calendar from a weekend and all the holidays of a year, write a rule that uses it, and call `apply_strictly`.

```stet
import time { Date }
import acme/daterules { Rule, WorkingCalendar }

fn main() {
  holidays = [
    Date { year: 2027, month: 1, day: 1 },
    Date { year: 2027, month: 3, day: 26 },
    Date { year: 2027, month: 3, day: 29 },
    Date { year: 2027, month: 5, day: 3 },
    Date { year: 2027, month: 5, day: 31 },
    Date { year: 2027, month: 8, day: 30 },
    Date { year: 2027, month: 12, day: 27 },
    Date { year: 2027, month: 12, day: 28 },
  ]

  london = WorkingCalendar.of("London", [:saturday, :sunday], holidays) else return
  settlement = Rule([:working_days(2, london)])
  Console.print("{settlement}")  // 2 working days later (London)

  paid = settlement.apply_strictly(Date { year: 2027, month: 3, day: 25 }) else return
  Console.print("{paid}")  // 2027-03-31, since Easter comes between

  refused = settlement.apply_strictly(Date { year: 2028, month: 4, day: 13 }) is none
  Console.print("{refused}")  // true, since the calendar doesn't list 2028

  first = Date { year: 2027, month: 1, day: 1 }
  last = Date { year: 2027, month: 11, day: 30 }
  if settlement.delays_between(first, last) is some(delays) {
    Console.print("{delays.longest.days} from {delays.longest.start}")  // 6 from 2027-03-24
  }
}
```

**Give a calendar every holiday of the years that you need.** It knows only the holidays that it was given, and a holiday is one date that doesn't recur. So the calendar above takes Christmas 2028 for a working day. Its *listed years* run from the year of its first holiday to the year of its last, and a calendar without holidays lists every year. Each listed year is taken to be complete, even one that has no holiday in the list.

**For payments, use `apply_strictly`.** It gives no date if any working-day step, including months end to end, starts or lands outside its own calendar's listed years. Otherwise it gives what `apply` does. The other calls go past the end of your list without warning.

**For a day that's open in two places, build one calendar with both weekends and both lists of holidays.** A step on each calendar isn't enough, since the second may move to a day when the first is closed. Cairo's weekend is Friday and Saturday. From Friday, January 8 of 2027, `[:following(london), :following(cairo)]` gives Sunday the 10th, when London is closed. Following on one calendar, with London's holidays and a weekend of Friday, Saturday and Sunday, gives Monday the 11th.

**Put `:preceding` between `:end_of(:month)` and `:months_end_to_end`.** That step takes a date for its month's end only if it's the last *working* day. February 2027 ends on a Sunday, so `[:end_of(:month), :months_end_to_end(1, london)]` takes February 10 to March 30. With `:preceding(london)` between the two, it gives March 31.

## Asking about a rule
A rule can also tell you which dates lead to a result, how long the wait can be, and whether another rule does the same. A *delay* is the number of days from a start to its result.

```stet
import time { Date }
import acme/daterules { Rule }

fn main() {
  terms = Rule([:end_of(:month), :days(30)]).then(Rule([:on_or_after(:monday)]))

  due = terms.apply(Date { year: 2027, month: 1, day: 8 }) else return
  Console.print("{due}")  // 2027-03-08
  Console.print("{terms.starts_for(due).size}")  // 31, which is all of January

  if terms.delays() is some(delays) {
    Console.print("{delays.shortest.days} to {delays.longest.days}")  // 30 to 66
  }

  if Rule([:months(1), :months(1)]).find_difference(Rule([:months(2)])) is some(date) {
    Console.print("{date}")  // 2000-01-30, since February cuts it short
  }

  Console.print("{Rule([:days(1), :on_or_after(:friday)]).simplified()}")  // next Friday
}
```

[demo/main.stet](demo/main.stet) is a longer example. Build it with `stet build demo/main.stet -o tmp/demo`, and run `tmp/demo`.

## Steps
| Step | Where it takes a date |
|-|-|
| `:days(n)` | n days later, or earlier if n is negative |
| `:months(n)` | To the same day n months later or earlier, or to that month's last day if it's too short |
| `:start_of(period)`, `:end_of(period)` | To the first or last day of its `:month`, `:quarter` or `:year` |
| `:next(weekday)`, `:previous(weekday)` | To that weekday, 1 to 7 days later or earlier |
| `:on_or_after(weekday)`, `:on_or_before(weekday)` | To that weekday, 0 to 6 days later or earlier |
| `:working_days(n, calendar)` | To the nth working day after it, or before it if n is negative. The date itself is never counted, and zero is `:following` |
| `:following(calendar)`, `:preceding(calendar)` | To the first working day on or after it, or the last on or before it |
| `:modified_following(calendar)` | Where `:following` does if that's in the same month of the same year, and otherwise where `:preceding` does |
| `:months_end_to_end(n, calendar)` | From its month's last working day, to the last working day on or before the end of the month n months later or earlier. From any other date, working or not, where `:months(n)` and then `:modified_following` do |

A week starts at `:on_or_before(:monday)`, or whichever day yours begins on. A month's third Wednesday is `[:start_of(:month), :on_or_after(:wednesday), :days(14)]`. A month's last working day is `[:end_of(:month), :preceding(calendar)]`. Each working-day step has its own calendar, so one rule may use several.

**With months end to end, a later start can have an earlier result.** If Monday, May 31 of 2027 is a holiday, one month takes Friday, May 28 to June 30, and Saturday, May 29 to June 29. So the dates that lead to one target may have gaps: for June 30, they're May 28, 30 and 31. Nor is one month twice the same as two months, since the first may happen to land on a last working day.

Dates are `time.Date`s, of the years 0 to 9999, and one offset can span that whole range. `:days(n)` and `:months(n)` panic in your code if n is any larger, so check a number from outside with `DayOffset.of(n)` or `MonthOffset.of(n)`, which return none instead. A count of working days is a `DayOffset` too, and a count of months end to end is a `MonthOffset`.

## Calendars
`WorkingCalendar.of(name, weekend, holidays)` builds a calendar, or returns none if the weekend has all seven days. Order and repeats don't matter. `calendar.is_working_day(date)` is true if the date is neither on the weekend nor a holiday. Outside the years 0 to 9999 the weekend goes on, with no holidays.

A holiday that falls on the weekend counts for nothing. It doesn't add to the listed years, and a calendar that has no others is one without holidays.

A calendar's name never changes a date, or whether two rules are the same. But it's printed, and it counts for `==`, so two calendars that differ only in name are unequal, and so are their steps.

Build a calendar once, as your program runs, and use it in as many steps as you like, since they share its holidays. It can't be a `const`.

## Calls
| Call | What it returns |
|-|-|
| `Rule(steps)`, `rule.steps()` | A rule from a list of steps, and its steps |
| `rule.apply(date)` | The date that it leads to, or none if that's outside the years 0 to 9999 |
| `rule.apply_strictly(date)` | The same, or none if a working-day step starts or lands outside its calendar's listed years |
| `rule.then(later)` | One rule that applies both in turn |
| `rule.simplified()` | A rule that gives the same dates, with steps merged or dropped. It isn't always the shortest possible |
| `rule.starts_for(target)` | Every date that leads to the target, earliest first |
| `rule.delays()` | The `shortest` and `longest` delay, each with its `days` and a `start` that has it. A move back is negative. It's none if no date has a result |
| `rule.is_same_as(other)` | Whether they agree on every date. Rules have no `==`, so that nobody compares their spelling by mistake |
| `rule.find_difference(other)` | A date on which they differ, or none if they're the same. One of them may give no date there |
| `rule.delays_between(first, last)` | The delays of just the starts from `first` to `last`. It's none if none of them has a result |
| `rule.find_difference_between(other, first, last)` | The earliest of those starts on which they differ, or none if they agree on them all |

Delays and comparing go by what `apply` returns, and never by `apply_strictly`. So a start that has no result has no delay, and two rules that are called the same may be refused on different dates.

**With holidays, give a range of starts,** or a delay or a difference may come from a year that you haven't listed. Both ends count, wherever the results land, and the date shown is the earliest in the range that has the delay or the difference. If `first` is after `last`, there are no delays and no difference. Without a range, every date counts. If either rule has holidays, the date shown is then the first such date from 2000-01-01 on, or else the earliest.

Rules have no saved form for now. Neither a rule, a step nor a calendar can be encoded as `Json` or `Bytes`, so to store one, convert it from a type of your own.

## How long the calls take
These times are for a program made by `stet build`. A development build takes up to three times as long.

With a range, delays and comparing try each start, so the time grows with the range. A year of starts takes about 10 ms for a loan of 360 steps.

Without a range, they try the 146,097 days of the calendar's 400-year cycle. That takes from 1 ms for each weekday move to 4 ms for each month offset, or 6 ms if it's end to end, and comparing takes that for both rules. If a rule has holidays, they try all 3,652,425 dates instead. That takes 25 times as long, and 0.1 to 0.3 s for each working-day step with 1,000 holidays. With that many holidays and three steps to a rule, they take at most 10 seconds, whatever the counts.

Running backward takes time in line with the number of steps times the number of runs of consecutive starts, which is one more than the gaps. That counts the gaps at each step on the way back, even if they've closed by the end. Only months end to end makes gaps, and real terms have few. With none, a million steps take about a second. If the gaps grow with the steps, twice the steps take about four times as long. So 8,000 steps that leave 4,000 gaps take about 2 seconds, and at most 10.

The other calls take at most a few seconds for a million steps.

## What's proved
These hold for every rule and every date of the years 0 to 9999, unless they give a limit. The claims are in daterules.stet and in the files of laws/.

**Steps**
- Each step gives the date that the table says, by the `time` package's calendar and its weekdays.
- A working day is one that's neither on the weekend nor a holiday, and only a weekend of all seven days is refused.
- Each working-day step, including months end to end, lands on a working day of its calendar.
- Moving n working days, where n isn't zero, passes exactly that many, counting the last and not the start.
- From a month's last working day, n months end to end gives the last working day of the month n months away, whenever that month has one.

**Rules**
- A rule keeps the steps that it was given, and a chain has those of its parts, in order.
- A rule gives the same date as its steps applied one at a time, and a chain gives the same as its parts.
- A simplified rule gives the same result as the original, strictly or not, on its own or anywhere in a chain, and has no more steps.
- Renaming a rule's calendars changes none of its dates, strictly or not, and the two rules are the same.
- Running backward lists exactly the dates that lead to the target, each once and in order. They're consecutive unless the rule has months end to end.
- Rules called different come with a date on which they differ. Rules called the same agree on every date, and not just on one cycle, so either can replace the other in a chain.
- The shortest and the longest delay each come with a date that has it, and no date has a delay outside them.
- For a range of starts, the same goes for just those starts: a difference is found exactly when one of them has it, and both delays are theirs. The date shown is the earliest that will do.
- Every call returns. None panics, overflows or loops forever, however long the rule is.

**Strict dates**
- A step is refused exactly when it's a working-day step that starts or lands outside its calendar's listed years. If a chain's first part has a result, the chain is refused exactly when one of its two parts is. A rule without holidays is never refused.
- A strict date is the usual date. It's still the usual date whatever holidays are added before or after the listed years, to any of the rule's calendars.

**Less is proved where a rule leaves the years 0 to 9999.** Only its final result has to be in those years, so it may give a date where its steps, applied one at a time, give none.
- A rule without holidays works the same way out there. If you move a date by whole 400-year cycles, up to 9,600 years, apply the rule and move back, you get the usual result. With holidays you may not, since they don't recur.
- Two rules that are called the same may give different results in a chain that's outside those years just before or just after them. They can't if neither has holidays, and neither moves a date by more than 9,600 years.

The proofs take the claims of Stet's standard library as given, including the `time` package's. They don't cover running out of memory, or how long a call takes. None of them rests on a check at run time.

## What's only tested
The tests check these things, which no proof covers:
- How much simplifying shortens a rule, and how it spells the result.
- That a calendar with holidays keeps its weekend outside the years 0 to 9999, and has no holidays there.
- Which date is chosen as an example of a delay or a difference, when no range is given.
- The words that a rule prints as, and that a name counts for `==`.
- The limits of `DayOffset` and `MonthOffset`, and that rules have no `==`.
- That each call finishes on a very long rule (test/long_rules.stet), and that delays and comparing take at most 10 seconds for three steps and 1,000 holidays, and under a second for the loan above (test/many_holidays.stet).
- How the time for running backward grows with the gaps, and that 8,000 steps take at most 10 seconds (test/many_gaps.sh). The other times above were measured by hand.
- The demo, and the two examples on this page, which test/readme.sh runs in a new project.

The tests also compare the package with a model that walks the calendar a day at a time, and shares no arithmetic with it or with `time`. It does ask the package which dates are working days, but not which years are listed.
