// Day offsets and weekday moves are all of one form: add some days, and then perhaps go on to a
// weekday. Two of those in a row make another, so any run of them can be written in two steps.

import ./meaning { AnyDay, days_since, exact_follow, exact_move }
import ./step { DayOffset, Step, Weekday }
import ./strict

// Adds `days`, and then moves 0 to 6 days forward to `weekday`, if there is one.
pub data Hop { days: Int, weekday: Weekday? }

// Returns none for a step that depends on the month or on a working calendar.
pub fn Hop.of(step: Step) -> Hop? {
  claim never panics
  claim terminates
  claim if result is some(hop) { DayOffset.of(hop.days) is not none }
  claim if result is some(hop) {
    every day: AnyDay { hop.exact_move(day.number) == exact_move(step, day.number) }
  }

  match step {
    :days(days) => Hop { days, weekday: none }
    :next(weekday) => Hop { days: 1, weekday }
    :on_or_after(weekday) => Hop { days: 0, weekday }
    :previous(weekday) => Hop { days: -7, weekday }
    :on_or_before(weekday) => Hop { days: -6, weekday }
    :months(_) | :start_of(_) | :end_of(_) => none
    :working_days(_, _) | :following(_) | :preceding(_) | :modified_following(_) => none
    :months_end_to_end(_, _) => none
  }
}

pub fn Hop.then(self, later: Hop) -> Hop {
  require is_near(@days) and is_near(later.days)

  claim never panics
  claim terminates
  claim 0 <= result.days - (@days + later.days) <= 6
  claim every day: AnyDay {
    result.exact_move(day.number) == later.exact_move(@exact_move(day.number))
  }

  known = @weekday else return Hop { days: @days + later.days, weekday: later.weekday }

  // The later hop always starts on the same weekday, so it always goes the same distance.
  reached = Weekday.all[(Int(known) + later.days).floor_mod(7)]
  weekday = later.weekday else reached
  Hop { days: @days + later.days + (Int(weekday) - Int(reached)).floor_mod(7), weekday }
}

// Two such numbers can be added without overflow.
fn is_near(days: Int) -> Bool { -(1 << 60) <= days <= 1 << 60 }

// Writes the hop in as few steps as it can. Returns none if it's too far for one day offset.
pub fn Hop.steps(self) -> List<Step>? {
  claim never panics
  claim terminates
  claim if result is some(steps) { strict.has_no_calendar(steps) }
  claim if result is some(steps) {
    every day: AnyDay { exact_follow(steps, day.number) == @exact_move(day.number) }
  }

  days = try DayOffset.of(@days)
  weekday = @weekday else return if days == 0 { [] } else { [:days(days)] }
  match days {
    1 => [:next(weekday)]
    0 => [:on_or_after(weekday)]
    -6 => [:on_or_before(weekday)]
    -7 => [:previous(weekday)]
    else => [:days(days), :on_or_after(weekday)]
  }
}

pub spec fn Hop.exact_move(self, start: Int) -> Int {
  day = start + @days
  weekday = @weekday else return day
  day + 6 - days_since(weekday, day - 1)
}
