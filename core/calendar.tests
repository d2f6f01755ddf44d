fn day_of(text: Str) -> Int { (Date.parse(text) else panic("that's a date")).day_number() }

expect first_day == day_of("0000-01-01") and last_day == day_of("9999-12-31")
expect cycle_days == day_of("2400-01-01") - day_of("2000-01-01")

test "a month starts and ends where the time package says" (date: Date) {
  month = month_of(date.day_number())
  expect month == date.year * 12 + date.month - 1
  expect month_start(month) == date.with_day(1).day_number()
  expect month_start(month + 1) == date.year_month().last_day().day_number() + 1
}

test "every day of a cycle is found in its month" {
  for day in day_of("2000-01-01")..day_of("2400-01-01") {
    date = Date.from_day_number(day)
    expect month_of(day) == date.year * 12 + date.month - 1
  }
}

test "the calendar goes on past both ends of a Date's range" {
  expect month_start(-1) == first_day - 31
  expect month_start(-12) == first_day - 365
  expect month_start(120_002) == last_day + 1 + 31 + 29  // The year 10000 is a leap year.
}
