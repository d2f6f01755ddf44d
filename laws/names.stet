// What a calendar's name can't change.

part of proved

// Whether the other steps are these, but for the names of their calendars.
spec fn match_but_for_names(steps: [Step], others: [Step]) -> Bool {
  steps.size == others.size and every at in 0..steps.size { is_renamed(steps[at], others[at]) }
}

// Two calendars have the same days if they have the same weekend and the same holidays.
spec fn is_renamed(step: Step, other: Step) -> Bool {
  workdays = calendar_of(step) else return other == step
  calendar_of(other) is some(renamed)
    and other == on_calendar(step, renamed)
    and working.has_same_days(workdays, renamed)
}

// Renaming a rule's calendars changes none of its dates, strictly or not.
pub proof fn a_name_changes_no_date(rule: Rule, renamed: Rule, start: Date) {
  require match_but_for_names(rule.steps(), renamed.steps())

  claim renamed.apply(start) == rule.apply(start)
  claim renamed.apply_strictly(start) == rule.apply_strictly(start)
  claim renamed.is_same_as(rule)

  names_change_nothing(rule.steps(), renamed.steps(), time.epoch_day(start))
  prove every date: Date { renamed.outcome(date) == rule.outcome(date) } by {
    names_change_nothing(rule.steps(), renamed.steps(), time.epoch_day(date))
  }
}

// So the law above covers any two names.
pub proof fn a_name_changes_no_working_day(
  name: Str,
  other_name: Str,
  weekend: [Weekday],
  holidays: [Date],
) {
  claim if WorkingCalendar.of(name, weekend, holidays) is some(workdays) {
    WorkingCalendar.of(other_name, weekend, holidays) is some(renamed)
      and working.has_same_days(workdays, renamed)
  }
}
