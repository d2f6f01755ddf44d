// Why each of the rewrites in `by_months` and `by_working_days` changes no date.

part of simplify

import ../calendar { exact_month_of }
import ../meaning { exact_first_month, exact_move, first_stays_first, month_reached }
import ../strict { exact_stays_listed }
import ../working { WorkingCalendar, exact_number }

proof fn inner_boundary_is_forgotten(first: Step, count: MonthOffset, last: Step) {
  require stays_within(first, count, last)

  claim if count == 0 { agree([last], [first, last]) }
  claim agree([:months(count), last], [first, :months(count), last])

  prove every day: AnyDay {
    inner = exact_move(first, day.number)
    period_of(last) is some(long)
      and exact_first_month(long, exact_month_of(exact_move(:months(count), inner)))
        == exact_first_month(long, exact_month_of(exact_move(:months(count), day.number)))
      and exact_first_month(long, exact_month_of(inner))
        == exact_first_month(long, exact_month_of(day.number))
  } by {
    month_reached(first, day.number)
    month_reached(:months(count), day.number)
    month_reached(:months(count), exact_move(first, day.number))
    if period_of(first) is some(short) and period_of(last) is some(long) {
      periods_nest(
        short,
        long,
        exact_month_of(day.number),
        exact_month_of(exact_move(first, day.number)),
        count,
      )
    }
  }
}

// Two months of one short period are in one long period, even if both move by whole short periods.
proof fn periods_nest(short: Period, long: Period, one: Int, other: Int, count: Int) {
  require short.months <= long.months and count % short.months == 0
  require 0 <= other - exact_first_month(short, one) < short.months

  claim exact_first_month(long, one + count) == exact_first_month(long, other + count)
}

proof fn shorter_boundary_is_reached(long: Period, short: Period) {
  require short.months <= long.months

  claim agree([:start_of(long)], [:start_of(long), :start_of(short)])
  claim agree([:end_of(long)], [:end_of(long), :end_of(short)])

  prove every day: AnyDay {
    exact_move(:start_of(short), exact_move(:start_of(long), day.number))
      == exact_move(:start_of(long), day.number)
  } by {
    month_reached(:start_of(long), day.number)
  }

  prove every day: AnyDay {
    exact_move(:end_of(short), exact_move(:end_of(long), day.number))
      == exact_move(:end_of(long), day.number)
  } by {
    month_reached(:end_of(long), day.number)
  }
}

proof fn shorter_start_is_kept(long: Period, count: MonthOffset, short: Period) {
  require short.months <= long.months and count % short.months == 0

  claim agree(
    [:start_of(long), :months(count)],
    [:start_of(long), :months(count), :start_of(short)],
  )

  prove every day: AnyDay {
    end = exact_move(:months(count), exact_move(:start_of(long), day.number))
    exact_move(:start_of(short), end) == end
  } by {
    month_reached(:start_of(long), day.number)
    month_reached(:months(count), exact_move(:start_of(long), day.number))
    first_stays_first(count, exact_first_month(long, exact_month_of(day.number)))
  }
}

proof fn months_add_after_a_start(
  period: Period,
  first: MonthOffset,
  second: MonthOffset,
  total: MonthOffset,
) {
  require total == first + second

  claim agree(
    [:start_of(period), :months(total)],
    [:start_of(period), :months(first), :months(second)],
  )

  prove every day: AnyDay {
    start = exact_move(:start_of(period), day.number)
    exact_move(:months(total), start)
      == exact_move(:months(second), exact_move(:months(first), start))
  } by {
    month = exact_first_month(period, exact_month_of(day.number))
    first_stays_first(total, month)
    first_stays_first(first, month)
    first_stays_first(second, month + first)
  }
}

proof fn months_add_before_a_boundary(
  first: MonthOffset,
  second: MonthOffset,
  total: MonthOffset,
  last: Step,
) {
  require total == first + second and period_of(last) is not none

  claim agree([:months(total), last], [:months(first), :months(second), last])

  prove every day: AnyDay {
    exact_month_of(exact_move(:months(total), day.number))
      == exact_month_of(exact_move(:months(second), exact_move(:months(first), day.number)))
  } by {
    month_reached(:months(total), day.number)
    month_reached(:months(first), day.number)
    month_reached(:months(second), exact_move(:months(first), day.number))
  }
}

proof fn end_is_before_next_start(period: Period) {
  claim agree([:end_of(period)], [:start_of(period), :months(period.months), :days(-1)])

  prove every day: AnyDay {
    exact_move(:months(period.months), exact_move(:start_of(period), day.number)) - 1
      == exact_move(:end_of(period), day.number)
  } by {
    first_stays_first(period.months, exact_first_month(period, exact_month_of(day.number)))
  }
}

proof fn counts_add(
  first: DayOffset,
  second: DayOffset,
  total: DayOffset,
  workdays: WorkingCalendar,
  later: WorkingCalendar,
) {
  require total == first + second and first.sign() == second.sign()
  require has_same_days(workdays, later)

  spec one = [Step.working_days(total, workdays)]
  spec two = [Step.working_days(first, workdays), Step.working_days(second, later)]

  claim agree(one, two) and are_refused_alike(one, two)

  prove every day: AnyDay {
    exact_move(:working_days(total, workdays), day.number) == exact_move(
      :working_days(second, later),
      exact_move(:working_days(first, workdays), day.number),
    )
  } by {
    middle = exact_move(:working_days(first, workdays), day.number)
    working.a_day_has_its_number(workdays, exact_number(workdays, day.number) + first)

    // A positive count starts from the next day.
    working.a_day_has_its_number(workdays, exact_number(workdays, day.number + 1) + first - 1)
    working.each_working_day_counts(workdays, middle)
  }

  // The day between the counts is listed if both ends are, since they go the same way.
  prove every day: AnyDay {
    exact_stays_listed(one, day.number) == exact_stays_listed(two, day.number)
  } by {
    middle = exact_move(:working_days(first, workdays), day.number)
    end = exact_move(:working_days(second, later), middle)
    working.a_count_goes_its_way(workdays, day.number, first)
    working.a_count_goes_its_way(later, middle, second)  // And so does the second.
    working.listed_years_have_no_gaps(workdays, day.number, middle, end)
  }
}

proof fn working_day_is_kept(first: Step, last: Step) {
  require calendar_of(first) is some(one)
    and calendar_of(last) is some(other)
    and has_same_days(one, other)
  require last is :working_days(0, _) | :following(_) | :preceding(_) | :modified_following(_)

  claim agree([first], [first, last]) and are_refused_alike([first], [first, last])

  prove every day: AnyDay {
    exact_move(last, exact_move(first, day.number)) == exact_move(first, day.number)
  } by {
    middle = exact_move(first, day.number)
    meaning.lands_on_a_working_day(first, day.number)  // So the last step has nowhere to go.
    if calendar_of(first) is some(workdays) {
      working.each_working_day_counts(workdays, middle)
      working.a_number_has_one_day(workdays, exact_number(workdays, middle), middle)
    }
  }
}
