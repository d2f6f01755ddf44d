// Shortens a list of steps, by replacing runs of up to three with fewer that do the same.

part proofs/simplify

import ./hop { Hop }
import ./meaning { AnyDay, agree, exact_follow }
import ./step { DayOffset, MonthOffset, Period, Step, calendar_of }
import ./strict { are_refused_alike, has_no_calendar }
import ./working { has_same_days }

const longest_run = 3

// Each step is moved once from `waiting` to `done`, unless it's part of a run that gets shorter. So
// the time grows in line with the number of steps.
pub fn simplified(steps: [Step]) -> List<Step> {
  claim never panics
  claim terminates
  claim agree(result, steps) and are_refused_alike(result, steps)
  claim result.size <= steps.size

  var done = List<Step>(), waiting = steps.reversed()
  while not waiting.is_empty() {
    invariant agree(done + waiting.reversed(), steps)
    invariant are_refused_alike(done + waiting.reversed(), steps)
    decreases (done.size + waiting.size, waiting.size)

    done.push(waiting.remove(waiting.size - 1))
    (from, shorter) = shorter_ending(done) else continue

    // The new steps wait their turn again, since they may combine with the ones before them.
    proof meaning.replace_within(done[..from], done[from..], shorter, waiting.reversed())
    proof strict.replace_within(done[..from], done[from..], shorter, waiting.reversed())
    done.truncate(from)
    waiting.append(shorter.reversed())
  }

  done
}

// Finds a run at the end that can be shortened, and returns where it starts and what replaces it.
fn shorter_ending(steps: [Step]) -> (Int, List<Step>)? {
  claim never panics
  claim terminates
  claim if result is some((from, shorter)) { 0 <= from and from + shorter.size < steps.size }
  claim if result is some((from, shorter)) { agree(shorter, steps[from..]) }
  claim if result is some((from, shorter)) { are_refused_alike(shorter, steps[from..]) }

  for size in 1..=min(longest_run, steps.size) {
    from = steps.size - size
    run = steps[from..]
    shorter = as_one_hop(run) else by_months(run) else by_working_days(run) else continue
    if shorter.size < size { return (from, shorter) }
  }

  none
}

// Returns none unless the run has only day offsets and weekday moves.
fn as_one_hop(run: [Step]) -> List<Step>? {
  require run.size <= longest_run

  claim never panics
  claim terminates
  claim if result is some(steps) { agree(steps, run) }
  claim if result is some(steps) { has_no_calendar(steps) and has_no_calendar(run) }

  var total = Hop { days: 0, weekday: none }
  for at, step in run {
    invariant -(at << 22) <= total.days <= at << 22  // A step adds fewer than 2^22 days.
    invariant every day: AnyDay {
      total.exact_move(day.number) == exact_follow(run[..at], day.number)
    }

    total = total.then(try Hop.of(step))
  }

  total.steps()
}

// Shortens a run of month offsets and boundaries. Two month offsets can't simply be added, since
// the first may cut the day short: January 31 goes to February 28, and from there to March 28.
fn by_months(run: [Step]) -> List<Step>? {
  claim never panics
  claim terminates
  claim if result is some(steps) { agree(steps, run) }
  claim if result is some(steps) { has_no_calendar(steps) and has_no_calendar(run) }

  match run {
    [:months(0)] => []

    // A boundary doesn't leave its period, so it makes no difference to a period that's as long.
    [first, last] if stays_within(first, 0, last) => {
      proof inner_boundary_is_forgotten(first, 0, last)
      [last]
    }
    [first, :months(count), last] if stays_within(first, count, last) => {
      proof inner_boundary_is_forgotten(first, count, last)
      [:months(count), last]
    }

    // The date is already on the second boundary.
    [:start_of(long), :start_of(short)] | [:end_of(long), :end_of(short)]
        if short.months < long.months => {
      proof shorter_boundary_is_reached(long, short)
      [run[0]]
    }
    [:start_of(long), :months(count), :start_of(short)]
        if short.months <= long.months and count % short.months == 0 => {
      proof shorter_start_is_kept(long, count, short)
      [:start_of(long), :months(count)]
    }

    // No month cuts the 1st short, and a boundary forgets which day it was.
    [:start_of(period), :months(first), :months(second)] => {
      total = try MonthOffset.of(first + second)
      proof months_add_after_a_start(period, first, second, total)
      [:start_of(period), :months(total)]
    }
    [:months(first), :months(second), last] if period_of(last) is not none => {
      total = try MonthOffset.of(first + second)
      proof months_add_before_a_boundary(first, second, total, last)
      [:months(total), last]
    }

    [:start_of(period), :months(count), :days(-1)] if count == period.months => {
      proof end_is_before_next_start(period)
      [:end_of(period)]
    }
    else => none
  }
}

// Whether both steps are boundaries, and all of the first one's period falls in one of the last
// one's when it's moved by this many months.
fn stays_within(first: Step, months: Int, last: Step) -> Bool {
  short = period_of(first) else return false
  long = period_of(last) else return false
  short.months <= long.months and months % short.months == 0
}

fn period_of(step: Step) -> Period? {
  if step is :start_of(period) | :end_of(period) { period } else { none }
}

// Makes one step of two whose calendars have the same working days. Counts in opposite directions
// can't simply be added, since a working day after a Saturday and one back is the Friday.
fn by_working_days(run: [Step]) -> List<Step>? {
  claim never panics
  claim terminates
  claim if result is some(steps) { agree(steps, run) and are_refused_alike(steps, run) }

  [first, last] = run else return none
  workdays = try calendar_of(first)
  later = try calendar_of(last)
  if not has_same_days(workdays, later) { return none }

  match run {
    [:working_days(one, _), :working_days(other, _)] if one.sign() == other.sign() => {
      total = try DayOffset.of(one + other)
      proof counts_add(one, other, total, workdays, later)
      [:working_days(total, workdays)]
    }

    // The date is already a working day.
    [_, :working_days(0, _) | :following(_) | :preceding(_) | :modified_following(_)] => {
      proof working_day_is_kept(first, last)
      [first]
    }
    else => none
  }
}
