// Runs steps backward, from the last to the first, and keeps the set of days that lead to the
// target from there.
//
// A set is kept as its edges, in any order. Those are the first day of each run of days that it
// has, and the day after the last. So it has a day if an odd number of edges are on or before it.

import time { Date, DayNumber }
import ./calendar { first_day, last_day }
import ./step { Step, exact_follow, keeps_order, moved }

// Lists the dates from which the steps lead to the target, earliest first.
pub fn starts_for(steps: [Step], target: DayNumber) -> List<Date> {
  claim never panics
  claim terminates
  claim every start: Date {
    result.has(start) == (exact_follow(steps, time.epoch_day(start)) == target)
  }

  claim every i in 1..result.size { time.epoch_day(result[i - 1]) < time.epoch_day(result[i]) }
  claim if keeps_order(steps) {
    every i in 1..result.size {
      time.epoch_day(result[i]) == time.epoch_day(result[i - 1]) + 1
    }
  }

  var edges: List<i128> = [target, target + 1]
  for step in reverse steps { edges = edges_before(step, edges) }
  dates_in(edges)
}

// Returns the set of days that the step takes into this set.
fn edges_before(step: Step, edges: [i128]) -> List<i128> {
  var before = List<i128>()
  for edge in edges { flip_days_that_reach(edit before, step, edge) }
  before
}

// Flips each day that the step takes to the edge or beyond.
fn flip_days_that_reach(edit edges: List<i128>, step: Step, edge: i128) {
  :months_end_to_end(count, workdays) = step else {
    flip_from(edit edges, first_to_reach(step, edge))
    return
  }

  first = first_to_reach(:months(count), first_to_reach(:modified_following(workdays), edge))
  flip_from(edit edges, first)

  // A month's last working day may go further than the closed days after it.
  working_day = moved(:preceding(workdays), first - 1)
  if moved(step, working_day) >= edge {
    flip_from(edit edges, working_day)
    flip_from(edit edges, working_day + 1)
  }
}

// From this day on, adds the days that the set lacks and removes those that it has.
fn flip_from(edit edges: List<i128>, day: i128) {
  if edges.find(day) is some(at) { edges.swap_remove(at) } else { edges.push(day) }
}

// Returns the first day that the step takes to the edge or beyond. Every later day gets there too.
fn first_to_reach(step: Step, edge: i128) -> i128 {
  // Days that are close together move about equally far, so the search widens from this guess.
  guess = edge - (moved(step, edge) - edge)
  var low = guess - 1, high = guess
  while moved(step, low) >= edge { low -= high - low }
  while moved(step, high) < edge { high += high - low }

  while high - low > 1 {
    middle = low + (high - low) / 2
    if moved(step, middle) < edge { low = middle } else { high = middle }
  }

  high
}

// Lists the days of a set that are on the calendar, earliest first.
fn dates_in(edges: [i128]) -> List<Date> {
  first = max(edges.min() else return [], first_day)
  end = min(edges.max() else return [], last_day + 1)
  if first >= end { return [] }

  var dates = Date.from_day_number(Int(first)).through(Date.from_day_number(Int(end - 1)))

  // Two edges make one run, which has no gaps to take out.
  if edges.size != 2 {
    dates.retain(date => edges.count(edge => edge <= date.day_number()) % 2 == 1)
  }

  dates
}
