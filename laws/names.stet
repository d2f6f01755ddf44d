// What a calendar's name can't change.

part of proved

pub proof fn a_name_changes_no_date(rule: Rule, renamed: Rule, start: Date) {
  require strict.match_but_for_names(rule.steps(), renamed.steps())

  claim renamed.apply(start) == rule.apply(start)
  claim renamed.apply_strictly(start) == rule.apply_strictly(start)
  claim renamed.is_same_as(rule)

  strict.names_change_nothing(rule.steps(), renamed.steps(), time.epoch_day(start))
  prove every date: Date { renamed.outcome(date) == rule.outcome(date) } by {
    strict.names_change_nothing(rule.steps(), renamed.steps(), time.epoch_day(date))
  }
}

// So the law above covers any two names.
pub proof fn a_name_changes_no_working_day(
  name: Str,
  other_name: Str,
  weekend: [Weekday],
  holidays: [Date],
) {
  claim if WorkingCalendar.of(name, weekend, holidays) is some(workdays) {
    WorkingCalendar.of(other_name, weekend, holidays) is some(renamed)
      and working.differ_only_in_name(workdays, renamed)
  }
}
