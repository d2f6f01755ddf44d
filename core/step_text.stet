// The words that a step prints as.

part of step

Step is Shown {
  fn text(self) -> Text {
    match self {
      :days(count) => offset_text(count, "day", "days")
      :months(count) => offset_text(count, "month", "months")
      :start_of(period) => "start of {period.name}"
      :end_of(period) => "end of {period.name}"
      :next(weekday) => "next {weekday.title}"
      :on_or_after(weekday) => "{weekday.title} on or after"
      :previous(weekday) => "previous {weekday.title}"
      :on_or_before(weekday) => "{weekday.title} on or before"
      :working_days(count, workdays) => {
        "{offset_text(count, "working day", "working days")} ({workdays.name()})"
      }
      :following(workdays) => "working day on or after ({workdays.name()})"
      :preceding(workdays) => "working day on or before ({workdays.name()})"
      :modified_following(workdays) => "modified following ({workdays.name()})"
      :months_end_to_end(count, workdays) => {
        "{offset_text(count, "month", "months")}, end to end ({workdays.name()})"
      }
    }
  }
}

fn offset_text(count: DayOffset, one: Str, many: Str) -> Text {
  "{count.abs().with_noun(one, many)} {if count < 0 { "earlier" } else { "later" }}"
}
