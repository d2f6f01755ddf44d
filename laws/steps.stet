// What offsets, boundaries and weekday moves give. These laws are in the time package's terms, so
// that they share nothing with the definitions that the other claims are written in.

part of proved

pub proof fn a_day_offset_adds_days(count: DayOffset, start: Date) {
  claim Rule([:days(count)]).apply(start) == start.plus_days(count)
}

pub proof fn a_month_offset_adds_months(count: MonthOffset, start: Date) {
  claim Rule([:months(count)]).apply(start) == start.plus_months(count)

  spec month = start.year * 12 + start.month - 1 + count
  spec end = meaning.exact_move(:months(count), time.epoch_day(start))
  calendar.date_is_on_the_calendar(start)
  calendar.month_has_its_length(month)
  calendar.day_is_in_one_month(end, month)
  calendar.day_is_in_one_month(end, month + 1)
  calendar.dates_fill_whole_months(end)
  if start.plus_months(count) is some(expected) { calendar.date_is_on_the_calendar(expected) }
}

spec fn first_month(period: Period, date: Date) -> time.Month {
  match period {
    :month => date.month
    :quarter => [1, 1, 1, 4, 4, 4, 7, 7, 7, 10, 10, 10][date.month - 1]
    :year => 1
  }
}

spec fn last_month(period: Period, date: Date) -> time.Month {
  match period {
    :month => date.month
    :quarter => [3, 3, 3, 6, 6, 6, 9, 9, 9, 12, 12, 12][date.month - 1]
    :year => 12
  }
}

pub proof fn a_period_starts_on_its_first_day(period: Period, start: Date) {
  spec expected = Date { year: start.year, month: first_month(period, start), day: 1 }

  claim Rule([:start_of(period)]).apply(start) == expected

  calendar.date_is_on_the_calendar(start)
  calendar.date_is_on_the_calendar(expected)
  one_step_reaches(:start_of(period), start, expected)
}

pub proof fn a_period_ends_on_its_last_day(period: Period, start: Date) {
  spec month = last_month(period, start)
  spec expected = Date { year: start.year, month, day: time.month_length(start.year, month) }

  claim Rule([:end_of(period)]).apply(start) == expected

  calendar.date_is_on_the_calendar(start)
  calendar.date_is_on_the_calendar(expected)
  calendar.month_has_its_length(start.year * 12 + month - 1)
  prove meaning.exact_first_month(period, start.year * 12 + start.month - 1) + period.months
    == start.year * 12 + month
  one_step_reaches(:end_of(period), start, expected)
}

// What `Date.weekday` returns on each weekday. This goes by name, since the code goes by the order
// of the Weekday table, and a law that did too would hold in any order.
spec fn number_of(weekday: Weekday) -> Int {
  match weekday {
    :monday => 1
    :tuesday => 2
    :wednesday => 3
    :thursday => 4
    :friday => 5
    :saturday => 6
    :sunday => 7
  }
}

// Any seven days in a row have each weekday once, so this settles which date a move gives.
pub proof fn a_weekday_move_finds_its_weekday(weekday: Weekday, start: Date, days: Int) {
  require start.plus_days(days) is some(end) and end.weekday() == number_of(weekday)

  spec end = start.plus_days(days)
  claim if 1 <= days <= 7 { Rule([:next(weekday)]).apply(start) == end }
  claim if 0 <= days <= 6 { Rule([:on_or_after(weekday)]).apply(start) == end }
  claim if -7 <= days <= -1 { Rule([:previous(weekday)]).apply(start) == end }
  claim if -6 <= days <= 0 { Rule([:on_or_before(weekday)]).apply(start) == end }

  if end is some(date) {
    if 1 <= days <= 7 { one_step_reaches(:next(weekday), start, date) }
    if 0 <= days <= 6 { one_step_reaches(:on_or_after(weekday), start, date) }
    if -7 <= days <= -1 { one_step_reaches(:previous(weekday), start, date) }
    if -6 <= days <= 0 { one_step_reaches(:on_or_before(weekday), start, date) }
  }
}

// The law above leaves out a move that would leave the calendar. This one shows that it can't give
// some other date instead.
pub proof fn a_weekday_move_finds_nothing_else(weekday: Weekday, start: Date, end: Date) {
  spec is_that_weekday = end.weekday() == number_of(weekday)
  spec days = time.days_between(start, end)

  claim if Rule([:next(weekday)]).apply(start) == end { is_that_weekday and 1 <= days <= 7 }
  claim if Rule([:on_or_after(weekday)]).apply(start) == end { is_that_weekday and 0 <= days <= 6 }
  claim if Rule([:previous(weekday)]).apply(start) == end { is_that_weekday and -7 <= days <= -1 }
  claim if Rule([:on_or_before(weekday)]).apply(start) == end {
    is_that_weekday and -6 <= days <= 0
  }

  one_step_reaches(:next(weekday), start, end)
  one_step_reaches(:on_or_after(weekday), start, end)
  one_step_reaches(:previous(weekday), start, end)
  one_step_reaches(:on_or_before(weekday), start, end)
}
