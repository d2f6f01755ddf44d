# Notes

## Open questions
- **Does "the next Monday" move a date that's already a Monday?** SPEC.md doesn't say, so there's a step for each reading. `:next` always moves, and `:on_or_after` stays.
- **What happens at the ends of the calendar?** Dates are `time.Date`s, of the years 0 to 9999. A rule gives no date if its result is outside them, but its steps may pass outside on the way. Otherwise "a day later, then a day earlier" couldn't be simplified to nothing. So there a chain can give a date where its steps, applied one at a time, give none.
- **Should rules be the same if they only differ outside the calendar?** They are today, since SPEC.md wants a date to show each difference. But `[:days(3_652_424), :days(1)]` and `[:days(3_652_424), :days(2)]` are then the same, and end a day apart once `:days(-3_652_424)` is chained on. Calling them different would need a verdict that comes with no date.
- **Should a difference come with a date for which both rules have a result, if there is one?** Today only one of them has to. `Rule([]).find_difference(Rule([:months(-30_000)]))` gives 2000-01-01, where the second rule gives none, though both have results from 2500 on.
- **Should a rule have a form to be saved or sent in?** SPEC.md doesn't ask for one. Neither a rule nor its steps can be encoded as `Json` or `Bytes`, so a caller who stores rules has to convert each step to a type of their own. The package could offer that, but later versions would have to keep its format.

## Rules that must always hold
1. Each step gives the date that a person with a calendar would.
2. A chained rule gives the same date as its steps applied in turn.
3. Simplifying a rule never changes a date that it gives.
4. Running backward returns exactly the dates that lead to the target, which may be none.
5. Rules called different come with a date on which they differ, and rules called equal agree on every date.
6. No date has a delay below the shortest or above the longest, and some date has each.
7. No call panics or runs forever, however long the rule is.

## Other rules
- Comparing goes by what `apply` returns. So two rules that give no date at all are the same, even if one goes past the year 9999 and the other before the year 0. Only rules that move dates by more than 9,600 years can be the same and yet differ once more steps are chained on.
- A date that has no result has no delay.
- The date that comes with a delay or a difference is the first such date from 2000-01-01 on. If its result would be off the calendar, it's moved by as few 400-year cycles as will bring the result back. For a difference, that's the result of the rule that `find_difference` is called on, or the other's if no cycle will do.
- Simplifying leaves two offsets apart if their sum is too large for one step.
