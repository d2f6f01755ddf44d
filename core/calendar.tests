fn day_of(text: Str) -> Int { (Date.parse(text) else panic("that's a date")).day_number() }

expect first_day == day_of("0000-01-01") and last_day == day_of("9999-12-31")
expect cycle_days == day_of("2400-01-01") - day_of("2000-01-01")

test "a month starts and ends where the time package says" (date: Date) {
  month = Month.of(date.day_number())
  expect year_of(date.day_number()) == date.year and month.in_year() == date.month - 1
  expect month.start() == date.with_day(1).day_number()
  expect month.start(1) == date.year_month().last_day().day_number() + 1
}

test "every day of a cycle is found in its month" {
  for day in day_of("2000-01-01")..day_of("2400-01-01") {
    expect Month.of(day).start() == Date.from_day_number(day).with_day(1).day_number()
  }
}

test "the calendar goes on past both ends of a Date's range" {
  expect Month.of(first_day).start(-1) == first_day - 31
  expect Month.of(first_day).start(-12) == first_day - 365
  expect Month.of(last_day).start(3) == last_day + 1 + 31 + 29  // The year 10000 is a leap year.
}

test "it goes on further than an Int can count" {
  shift = i128(each(1, -1) << 55) * cycle_days
  expect Month.of(shift + day_of("2000-02-29")).start(1) == shift + day_of("2000-03-01")
}
