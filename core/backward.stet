// Runs steps backward, from the last to the first, and keeps the set of days that lead to the
// target from there.
//
// A set is kept as its edges, earliest first. Those are the first day of each run of days that it
// has, and the day after the last. So it has a day if an odd number of edges are on or before it.

part proofs/backward

import time { Date, DayNumber }
import ./calendar { first_day, last_day }
import ./meaning { AnyDay, exact_follow, exact_move, keeps_order }
import ./move { moved }
import ./step { Step }
import ./wide { RuleDay, farthest, longest_move, longest_step_back }

// Lists the dates from which the steps lead to the target, earliest first.
pub fn starts_for(steps: [Step], target: DayNumber) -> List<Date> {
  claim never panics
  claim terminates
  claim lists_starts(result, steps, target) and is_in_order(result)
  claim if keeps_order(steps) {
    every i in 1..result.size {
      time.epoch_day(result[i]) == time.epoch_day(result[i - 1]) + 1
    }
  } by {
    starts_have_no_gaps(result, steps, target)
  }

  var edges: List<i128> = [target, target + 1]
  for at, step in reverse steps {
    invariant edges.size % 2 == 0 and are_within(edges, (steps.size - at + 1) * longest_step_back)
    invariant every day: AnyDay {
      has_day(edges, day.number) == (exact_follow(steps[at..], day.number) == target)
    }

    proof first_step_comes_first(steps[at..])
    edges = edges_before(step, edges)
  }

  dates_in(edges)
}

// Returns the set of days that the step takes into this set.
fn edges_before(step: Step, edges: [i128]) -> List<i128> {
  proved require are_within(edges, farthest)

  claim never panics
  claim terminates
  claim result.size % 2 == edges.size % 2 and rises(result)
  claim every day: AnyDay {
    has_day(result, day.number) == has_day(edges, exact_move(step, day.number))
  }

  claim every limit: AnyDay {
    if are_within(edges, limit.number) { are_within(result, limit.number + longest_step_back) }
  }

  var before = List<i128>()
  for at, edge in edges {
    // A day is flipped once for each edge that it reaches.
    invariant every day: AnyDay {
      has_day(before, day.number) == has_day(edges[..at], exact_move(step, day.number))
    }

    // This is why the edges never overflow.
    invariant every limit: AnyDay {
      if are_within(edges, limit.number) { are_within(before, limit.number + longest_step_back) }
    }

    flip_days_that_reach(edit before, step, edge)
  }

  before
}

// Flips each day that the step takes to the edge or beyond.
inline fn flip_days_that_reach(edit edges: List<i128>, step: Step, edge: RuleDay) {
  proved require rises(edges)

  claim never panics
  claim terminates
  claim edges.size % 2 != (old edges).size % 2 and rises(edges)
  claim every day: AnyDay {
    has_day(edges, day.number)
      == (has_day(old edges, day.number) != (exact_move(step, day.number) >= edge))
  }

  claim every kept in edges {
    (old edges).has(kept) or (kept - edge).abs() <= longest_step_back
  }

  // A day offset needs no search.
  if step is :days(count) {
    flip_from(edit edges, edge - count)
    return
  }

  :months_end_to_end(count, workdays) = step else {
    flip_from(edit edges, first_to_reach(step, edge))
    return
  }

  first = first_to_reach(:months(count), first_to_reach(:modified_following(workdays), edge))
  flip_from(edit edges, first)

  // A month's last working day may go further than the closed days after it.
  working_day = workdays.preceding(first - 1)
  proof only_one_earlier_day_reaches(count, workdays, edge, first)
  if moved(step, working_day) >= edge {
    flip_from(edit edges, working_day)
    flip_from(edit edges, working_day + 1)
  }
}

// From this day on, adds the days that the set lacks and removes those that it has.
fn flip_from(edit edges: List<i128>, first: i128) {
  proved require rises(edges)

  claim never panics
  claim terminates
  claim edges.size % 2 != (old edges).size % 2 and rises(edges)
  claim every day: AnyDay {
    has_day(edges, day.number) == (has_day(old edges, day.number) != (day.number >= first))
  }

  claim every kept in edges { (old edges).has(kept) or kept == first }

  // A step only takes days out of order within a month, so the place is at the end or close to it.
  var at = edges.size
  while at > 0 and edges[at - 1] >= first { at -= 1 }

  if edges.get(at) == first { _ = edges.remove(at) } else { edges.insert(at, first) }
}

// Returns the first day that the step takes to the edge or beyond. Every later day gets there too.
fn first_to_reach(step: Step, edge: i128) -> i128 {
  proved require step is not :months_end_to_end(_, _)

  // For months end to end, the edge may be the result of another search.
  require -farthest - longest_step_back <= edge <= farthest + longest_step_back

  claim never panics
  claim terminates
  claim edge - longest_move <= result <= edge + longest_move
  claim every day: AnyDay {
    (exact_move(step, day.number) >= edge) == (day.number >= result)
  } by {
    keeps_its_side(step, result, day.number)
  }

  // Days that are close together move about equally far, so the search widens from this guess.
  // The answer is within one move of the edge. Each end stops at most one doubling past it, which
  // keeps `low` within four moves of the edge, and `high` within eight.
  guess = edge - (moved(step, edge) - edge)
  var low = guess - 1, high = guess
  while moved(step, low) >= edge {
    invariant edge - 4 * longest_move <= low < high
    decreases low - edge + 4 * longest_move

    low -= high - low
  }

  while moved(step, high) < edge {
    invariant low < high <= edge + 8 * longest_move
    decreases edge + 8 * longest_move - high

    high += high - low
  }

  while high - low > 1 {
    invariant edge - 4 * longest_move <= low < high <= edge + 8 * longest_move
    invariant exact_move(step, low) < edge <= exact_move(step, high)
    invariant low < edge + longest_move and high >= edge - longest_move
    decreases high - low

    middle = low + (high - low) / 2
    if moved(step, middle) < edge { low = middle } else { high = middle }
  }

  high
}

// Lists the days of a set that are on the calendar, earliest first.
fn dates_in(edges: [i128]) -> List<Date> {
  proved require edges.size % 2 == 0 and rises(edges)

  claim never panics
  claim terminates
  claim is_in_order(result)
  claim every date: Date { result.has(date) == has_day(edges, time.epoch_day(date)) }

  var dates = List<Date>()
  for run in 0..edges.size / 2 {
    invariant is_in_order(dates)
    invariant every date in dates { run > 0 and time.epoch_day(date) < edges[2 * run - 1] }
    invariant every date: Date {
      dates.has(date) == has_day(edges[..2 * run], time.epoch_day(date))
    }

    first = max(edges[2 * run], first_day)
    end = min(edges[2 * run + 1], last_day + 1)
    if first < end {
      dates.append(Date.from_day_number(Int(first)).through(Date.from_day_number(Int(end - 1))))
    }
  }

  dates
}

// The claims above are written in terms of these definitions.

spec fn has_day(edges: [i128], day: Int) -> Bool { edges.count(edge => edge <= day) % 2 == 1 }

spec fn rises(edges: [i128]) -> Bool {
  every j in 0..edges.size {
    every i in 0..j { edges[i] < edges[j] }
  }
}

spec fn are_within(edges: [i128], limit: Int) -> Bool {
  every edge in edges { -limit <= edge <= limit }
}

pub spec fn lists_starts(dates: [Date], steps: [Step], target: Int) -> Bool {
  every start: Date {
    dates.has(start) == (exact_follow(steps, time.epoch_day(start)) == target)
  }
}

pub spec fn is_in_order(dates: [Date]) -> Bool {
  every j in 0..dates.size {
    every i in 0..j { time.epoch_day(dates[i]) < time.epoch_day(dates[j]) }
  }
}
