// A slow model that turns the pages of a calendar one day at a time. It shares no arithmetic with
// the package or with std's dates, and its years have no limits. It does ask a working calendar
// about single dates, which calendars.tests covers.

import daterules { Period, Rule, Step, Weekday, WorkingCalendar }
import time { Date }

data Page { year: Int, month: Int, day: Int }

pub fn apply(rule: Rule, start: Date) -> Date? {
  var page = Page { year: start.year, month: start.month, day: start.day }
  for step in rule.steps() { page = page.after(step) }
  Date.of(page.year, page.month, page.day)
}

// `lists` says whether a calendar lists a year.
pub fn apply_strictly(rule: Rule, start: Date, lists: fn(WorkingCalendar, Int) -> Bool) -> Date? {
  var page = Page { year: start.year, month: start.month, day: start.day }
  for step in rule.steps() {
    landed = page.after(step)
    match step {
      :working_days(_, calendar)
          | :months_end_to_end(_, calendar)
          | :following(calendar)
          | :preceding(calendar)
          | :modified_following(calendar) => {
        if not lists(calendar, page.year) or not lists(calendar, landed.year) { return none }
      }
      else => {}
    }

    page = landed
  }

  Date.of(page.year, page.month, page.day)
}

fn Page.after(self, step: Step) -> Page {
  match step {
    :days(count) => {
      var page = self
      for _ in 0..count.abs() { page = page.turned(count.sign()) }
      page
    }
    :months(count) => {
      var page = self
      for _ in 0..count.abs() { page = page.in_adjacent_month(count.sign()) }
      Page { ..page, day: min(@day, page.month_length()) }
    }
    :start_of(period) => @turned_until(-1, page => page.starts(period))
    :end_of(period) => @turned_until(1, page => page.turned(1).starts(period))
    :next(weekday) => @turned(1).turned_until(1, page => page.weekday() == weekday)
    :on_or_after(weekday) => @turned_until(1, page => page.weekday() == weekday)
    :previous(weekday) => @turned(-1).turned_until(-1, page => page.weekday() == weekday)
    :on_or_before(weekday) => @turned_until(-1, page => page.weekday() == weekday)
    :working_days(0, calendar) | :following(calendar) => @nearest_working(1, calendar)
    :working_days(count, calendar) => {
      var page = self
      for _ in 0..count.abs() {
        page = page.turned(count.sign()).nearest_working(count.sign(), calendar)
      }

      page
    }
    :preceding(calendar) => @nearest_working(-1, calendar)
    :modified_following(calendar) => {
      page = @nearest_working(1, calendar)
      if page.year == @year and page.month == @month {
        page
      } else {
        @nearest_working(-1, calendar)
      }
    }
    :months_end_to_end(count, calendar) => {
      page = @after(:months(count))
      if self == @after(:end_of(:month)).after(:preceding(calendar)) {
        page.after(:end_of(:month)).after(:preceding(calendar))
      } else {
        page.after(:modified_following(calendar))
      }
    }
  }
}

fn Page.nearest_working(self, direction: Int, calendar: WorkingCalendar) -> Page {
  @turned_until(direction, page => page.is_working(calendar))
}

// A page that's no Date has no holiday, so it's like its weekday in a week that no test closes.
fn Page.is_working(self, calendar: WorkingCalendar) -> Bool {
  if Date.of(@year, @month, @day) is some(date) { return calendar.is_working_day(date) }
  like = Page { year: 7000, month: 1, day: 1 }.turned_until(1, page => page.weekday() == @weekday())
  like.is_working(calendar)
}

fn Page.turned_until(self, direction: Int, is_wanted: fn(Page) -> Bool) -> Page {
  var page = self
  while not is_wanted(page) { page = page.turned(direction) }
  page
}

fn Page.turned(self, direction: Int) -> Page {
  if 1 <= @day + direction <= @month_length() { return Page { ..self, day: @day + direction } }
  page = @in_adjacent_month(direction)
  Page { ..page, day: if direction > 0 { 1 } else { page.month_length() } }
}

fn Page.in_adjacent_month(self, direction: Int) -> Page {
  match @month + direction {
    0 => Page { ..self, year: @year - 1, month: 12 }
    13 => Page { ..self, year: @year + 1, month: 1 }
    else => Page { ..self, month: @month + direction }
  }
}

fn Page.month_length(self) -> Int {
  is_leap = @year % 4 == 0 and (@year % 100 != 0 or @year % 400 == 0)
  [31, if is_leap { 29 } else { 28 }, 31, 30, 31, 30, 31, 31, 30, 31, 30, 31][@month - 1]
}

fn Page.starts(self, period: Period) -> Bool {
  @day == 1 and match period {
    :month => true
    :quarter => @month is 1 | 4 | 7 | 10
    :year => @month == 1
  }
}

// Zeller's congruence, which counts from Saturday. The days are named here, so that the model owes
// nothing to the order of the Weekday table.
fn Page.weekday(self) -> Weekday {
  (year, month) = if @month < 3 { (@year - 1, @month + 12) } else { (@year, @month) }
  leap_days = year.floor_div(4) - year.floor_div(100) + year.floor_div(400)
  from_saturday = @day + 13 * (month + 1) / 5 + year + leap_days
  week: [Weekday; 7] = [:saturday, :sunday, :monday, :tuesday, :wednesday, :thursday, :friday]
  week[from_saturday.floor_mod(7)]
}
