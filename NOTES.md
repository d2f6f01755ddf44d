# Notes

## Open questions
None.

## Rules that must always hold
1. Each step gives the date that a person with a calendar would.
2. A chained rule gives the same date as its steps applied in turn.
3. Simplifying a rule never changes a date that it gives.
4. Running backward returns exactly the dates that lead to the target, which may be none.
5. Rules called different come with a date on which they differ, and rules called equal agree on every date.
6. No date has a delay below the shortest or above the longest, and some date has each.
7. No call panics or runs forever, however long the rule is.
8. Each working-day step lands on a working day of its calendar. Months end to end is such a step.
9. Moving n working days, where n isn't zero, passes exactly that many, counting the last and not the start.
10. From a month's last working day, n months end to end gives the last working day of the month n months away, whenever that month has one.
11. A strict date is the usual date, and stays right whatever holidays are added before or after a calendar's listed years.
12. Simplifying never changes a strict answer.
13. No start in a range has a delay below its shortest or above its longest, and some start in it has each. A difference comes with a start in the range where the rules differ, and with none they agree on all of it.

## Other rules
- "The next Monday" has a step for each reading. `:next` always moves, and `:on_or_after` stays on a Monday.
- Only a rule's final result has to be in the years 0 to 9999. So a chain can give a date where its steps, applied one at a time, give none.
- Delays and comparing go by what `apply` returns, with or without a range, and never by `apply_strictly`. So rules that differ only off the calendar are the same, and one rule may give no date where a difference is shown. Rules without holidays can only be the same and yet differ in a chain if they move dates by more than 9,600 years.
- A date that has no result has no delay.
- A working day is neither on its calendar's weekend nor one of its holidays. A holiday is one date, and outside the years 0 to 9999 there's only the weekend. A weekend of all seven days is refused.
- Zero working days does what following does. Modified following does what following does if that stays in the same month of the same year, and otherwise what preceding does.
- From a month's last working day, n months end to end goes to the last working day on or before the end of the month n months away. From any other date, working or not, it's a month offset and then modified following.
- So a closed day after a month's last working day may have an earlier result than that working day, and the dates that lead to one target may have gaps. Without that step, they're consecutive.
- A holiday that falls on the weekend counts for nothing, so it doesn't make a rule one that has holidays, or add to the listed years.
- A calendar without holidays lists even the years outside 0 to 9999, so a rule without holidays gives the same answers strictly.
- A calendar's name never changes a date, or whether two rules are the same. But two calendars that differ only in name are unequal, and so are their steps.
- Calendars with the same working days give the same rules, and are one calendar to simplifying, which keeps the earlier step's name.
- Without a range, delays and comparing cover every date, so one holiday in any year counts. With 1,000 holidays and three steps to a rule, they take at most 10 seconds, whatever the counts.
- Running 8,000 steps backward to starts with 4,000 gaps takes under 10 seconds, and twice the steps and gaps take no more than about four times as long.
- Without a range, where a rule has holidays, the date that comes with a delay or a difference is the first such date from 2000-01-01 on, or else the earliest. For a difference, it's enough that one of the two has them.
- Without a range or holidays, that date is the first such date from 2000-01-01 on. If its result would be off the calendar, it's moved by as few 400-year cycles as will bring the result back. For a difference, that's the result of the rule that `find_difference` is called on, or the other's if no cycle will do.
- For neighboring steps on one calendar, simplifying adds two counts that are both positive or both negative, and drops a following, preceding, modified following or zero working days that comes after any working-day step. It never adds up months end to end.
- Simplifying leaves two offsets or counts apart if their sum is too large for one step.
- Rules, steps and calendars have no saved form.
