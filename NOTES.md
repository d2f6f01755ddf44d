# Notes

## Open questions
None.

## Rules that must always hold
1. Each step gives the date that a person with a calendar would.
2. Each working-day step, including months end to end, lands on a working day of its calendar. Moving n working days, where n isn't zero, passes exactly that many, counting the last and not the start.
3. From a month's last working day, n months end to end gives the last working day of the month n months away, whenever that month has one.
4. A chained rule gives the same date as its steps applied in turn.
5. Simplifying a rule never changes an answer, strict or not.
6. A strict date is the usual date, and stays right whatever holidays are added before or after a calendar's listed years.
7. Running backward returns exactly the dates that lead to the target, which may be none.
8. Among the starts in a range, or all dates if there's no range, rules called different come with one on which they differ, and rules called the same agree on every one.
9. Among those starts, none has a delay below the shortest or above the longest, and some start has each.
10. No call panics or runs forever, however long the rule is.

## Other rules
- Without a range, and where no rule in the call has holidays, the date that comes with a delay or a difference is the first such date from 2000-01-01 on. If its result would be off the calendar, it's moved by as few 400-year cycles as will bring the result back. For a difference, that's the result of the rule that `find_difference` is called on, or the other's if no cycle will do.
- Calendars with the same working days give the same rules, and are one calendar to simplifying, which keeps the earlier step's name.
- For neighboring steps on one calendar, simplifying adds two counts that are both positive or both negative, and drops a following, preceding, modified following or zero working days that comes after any working-day step. It never adds up months end to end.
- Simplifying leaves two offsets or counts apart if their sum is too large for one step.
