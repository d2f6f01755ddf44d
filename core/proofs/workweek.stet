part of workweek

pub proof fn each_open_day_counts(week: Workweek, day: Int) {
  claim week.exact_number(day + 1) == week.exact_number(day) + Int(week.exact_is_open(day))
}

pub proof fn a_day_has_its_number(week: Workweek, number: Int) {
  claim week.exact_is_open(week.exact_day(number))
  claim week.exact_number(week.exact_day(number)) == number

  spec at = number.floor_mod(week.days.size)
  ascending.lower_ones_come_first(week.days, week.days[at])
}

pub proof fn numbers_are_in_order(week: Workweek, earlier: Int, later: Int) {
  claim if earlier <= later {
    0 <= week.exact_number(later) - week.exact_number(earlier) <= later - earlier
  }

  decreases max(later - earlier, 0)

  if earlier < later {
    numbers_are_in_order(week, earlier, later - 1)
    each_open_day_counts(week, later - 1)
  }
}

pub proof fn every_week_has_an_open_day(week: Workweek, earlier: Int, later: Int) {
  claim if earlier <= later {
    later - earlier < 7 * (week.exact_number(later) - week.exact_number(earlier) + 1)
  }

  decreases max(later - earlier, 0)

  if earlier + 7 <= later { every_week_has_an_open_day(week, earlier, later - 7) }
}

pub proof fn numbers_repeat(week: Workweek, day: Int, weeks: Int) {
  claim week.exact_number(day + weeks * 7) == week.exact_number(day) + week.open_days_in(weeks)
}

pub proof fn days_repeat(week: Workweek, number: Int, weeks: Int) {
  claim week.exact_day(number + week.open_days_in(weeks)) == week.exact_day(number) + weeks * 7
}

pub spec fn Workweek.open_days_in(self, weeks: Int) -> Int { weeks * @days.size }
