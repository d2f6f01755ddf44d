part of calendar

// Every month has the length that the time package gives it.
pub proof fn month_has_its_length(month: Int) {
  claim exact_month_start(month + 1) - exact_month_start(month)
    == time.month_length(month.floor_div(12), month.floor_mod(12) + 1)
}

pub proof fn months_are_in_order(earlier: Int, later: Int) {
  claim if earlier <= later {
    exact_month_start(earlier) + 28 * (later - earlier) <= exact_month_start(later)
  }

  decreases max(later - earlier, 0)

  if earlier < later {
    months_are_in_order(earlier, later - 1)
    month_has_its_length(later - 1)
  }
}

// A month starts within five days of where it would if all months were equally long.
pub proof fn months_are_nearly_even(month: Int) {
  claim ((exact_month_start(month) - first_day) * cycle_months - month * cycle_days).abs()
    <= 5 * cycle_months
}

pub proof fn day_is_in_its_month(day: Int) {
  claim exact_month_start(exact_month_of(day)) <= day < exact_month_start(exact_month_of(day) + 1)
}

// A day is in no other month than its own.
pub proof fn day_is_in_one_month(day: Int, month: Int) {
  claim (exact_month_start(month) <= day) == (month <= exact_month_of(day))

  months_are_in_order(month, exact_month_of(day))
  months_are_in_order(exact_month_of(day) + 1, month)
}

pub proof fn months_follow_days(earlier: Int, later: Int) {
  claim if earlier <= later { exact_month_of(earlier) <= exact_month_of(later) }

  day_is_in_one_month(later, exact_month_of(earlier))
}

// The endless calendar agrees with the time package on every Date.
pub proof fn date_is_on_the_calendar(date: Date) {
  spec month = date.year * 12 + date.month - 1

  claim exact_month_of(time.epoch_day(date)) == month
  claim exact_month_start(month) + date.day - 1 == time.epoch_day(date)

  prove exact_month_start(month) + date.day - 1 == time.epoch_day(date)
  month_has_its_length(month)
  day_is_in_one_month(time.epoch_day(date), month)
  day_is_in_one_month(time.epoch_day(date), month + 1)
}

pub proof fn dates_fill_whole_months(day: Int) {
  claim (first_day <= day <= last_day) == (0 <= exact_month_of(day) < 120_000)
}

pub proof fn month_of_repeats(day: Int, cycles: Int) {
  claim exact_month_of(day + cycles * cycle_days) == exact_month_of(day) + cycles * cycle_months
}

pub proof fn month_start_repeats(month: Int, cycles: Int) {
  claim exact_month_start(month + cycles * cycle_months)
    == exact_month_start(month) + cycles * cycle_days
}
