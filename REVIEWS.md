# Reviews
Four points below have been dealt with since: the slow running backward, a rule that goes past its last holiday, the years that delays and comparing count, and what the pages say of a calendar's name. README.md has what holds today.

## 2027-01-08, at b24ab86
No wrong date was found. There's one bug, which is in speed, and takes a rule that's built on purpose.

### Bug: running backward can take minutes for a few thousand steps
**Input.** `open` is a calendar with no weekend, and the holidays 2027-05-30 and 2027-05-31. The rule is `[:months_end_to_end(4800, open), :days(-146_099)]`, repeated n times. Call `starts_for` on 2027-05-29, in a program made by `stet build`.

**Right answer.** Every second day from 2027-05-29 on, n + 1 dates in all, within a few seconds. README.md promised that this call takes "at most a few seconds for a million steps".

**What it did.** The lists were right, but twice the steps took about six times as long.

| Steps | Time |
|-|-|
| 2,000 | 2 s |
| 4,000 | 12 s |
| 8,000 | 74 s |
| 16,000 | Stopped after 7 minutes, with no answer |

Another rule, of a million steps, took 89 s to list 812 starts with 149 gaps. On the ticket's London calendar, a search for such rules reached only 10 gaps, and 3.6 s for a million steps. So real terms are unlikely to meet this.

### For the owner to decide
Each of these was seen, and all but the last are as README.md or NOTES.md describes.
- **A rule goes past its last holiday without warning.** With London's holidays for 2027, one working day after 2028-04-13 is 2028-04-14, which is Good Friday. This is the likeliest way for a user to get a wrong payment date. Should a calendar know which years it covers?
- **The demo prints the starts as "first to last".** That's right for its own rule. But a caller who copies it for one month end to end in London would show May 28 to 31 for 2027-06-30, though May 29 leads to June 29.
- **A few holidays make delays and comparing slow on a longer rule.** With London's eight, comparing two rules of 12 months end to end, a step for each month, took 10.5 s. The delays of 120 such steps took 41 s.
- **Rules that are called the same can differ in a chain.** `[:days(3_652_424), :days(1)]` and `[:days(3_652_424), :days(2)]` are the same, since neither ever gives a date. With `:days(-3_652_424)` after each, they take 2027-01-08 to January 9 and January 10. Real terms don't go that far.
- **A calendar's name counts for `==`,** on calendars and on steps, though both pages say that it's only for printing. `is_same_as` and simplifying do ignore it.

### What was tried
The calls were made from a separate project, and compared with a new model in Python that has its own working days.
- `apply` and `starts_for` on 3,000 random rules, before and after simplifying. They had odd weekends, whole months closed, leap days, both ends of the calendar, and detours of 10,000 years.
- Delays and differences for 128 pairs of rules, 8 of them with holidays, including which date is shown.
- Simplifying 50,000 rules. A second pass never changed one, and none kept a pair of working-day steps that NOTES.md says is merged or dropped.
- The 10-second limit, with 1,000 holidays that were scattered, close together or all in a row. The slowest call took 4.7 s. Plainly repetitive rules of a million steps ran backward in at most 2.6 s.

## 2027-01-08, second review, at d96c1e0
No new bug was found. The code hasn't changed since the review above, so its bug is still open.

### For the owner to decide
Each of these was seen, and follows from the rules in README.md.
- **Delays and comparing count the years that a holiday list doesn't cover.** Take a weekend of Saturday and Sunday, with every January 1 from 2000 to 2100 as a holiday. `[:end_of(:year), :working_days(1, calendar)]` always takes at least 2 days in those years, but its shortest delay is given as 1, from 2102-12-31. It's also called different from `[:end_of(:year), :days(2), :following(calendar)]`, first on 2102-01-01. This is the gap that the first review named, but here it affects a user who has listed every holiday that they need. Should these calls take a range of dates?
- **A chain over two calendars can end on a day that's closed in one of them.** Cairo's weekend is Friday and Saturday. From Friday 2027-01-08, `[:following(london), :following(cairo)]` gives Sunday, January 10, when London is closed. A payment that needs both open takes one calendar with both weekends and both lists. README.md doesn't say so, and no call joins two calendars or returns their holidays.
- **End of month, then months end to end, may miss the month's end.** In London, `[:end_of(:month), :months_end_to_end(1, london)]` takes 2027-02-10 to March 30 and not March 31, since February 28 is a Sunday. That's what the ticket asks for. With `:preceding(london)` between the two, it gives March 31.

### What was tried
The calls were made from separate projects that added the package.
- **Whole years on calendars of a real size,** against a new model in Python. For 400 random rules, `apply`, before and after simplifying, and `starts_for` were compared on 366 days in a row. Two calendars had 111 years of holidays, one with Easter and one closed across each year's end. Delays were compared for three rules without holidays, and two more rules went 20 million years off the calendar and back.
- **Other ways to run it.** Those answers were the same from `stet build`, from a release, as JavaScript, and in ten runs on threads that shared the calendars.
- **A user's own proofs.** A program with `must not panic` proved a claim about `simplified` and `starts_for`, and `stet prove deps` passed there.
- **Ways around the interface.** Rules can't be compared inside a record, a list or a set, or changed through `steps()`. Rules and steps can't be encoded as JSON. An offset that's one too large panics in the caller, as README.md says.
- **Printing,** with counts of zero and at the limits, names that were empty, not ASCII or had a line break, and a million steps.
- **The largest calendars,** with every second date or every date a holiday. Delays of three steps took 2.1 s, and so did running a million steps backward to all 3,652,425 dates. Simplifying a million steps took 4 s where a calendar of 18,264 holidays had been built twice.
