// Shortens a list of steps, by replacing runs of up to three with fewer that do the same.

import ./hop { Hop }
import ./step { AnyDay, Step, agree, exact_follow }

const longest_run = 3

// Each step is moved once from `waiting` to `done`, unless it's part of a run that gets shorter. So
// the time grows in line with the number of steps.
pub fn simplified(steps: [Step]) -> List<Step> {
  claim agree(result, steps)
  claim result.size <= steps.size

  var done = List<Step>(), waiting = steps.reversed()
  while not waiting.is_empty() {
    invariant agree(done + waiting.reversed(), steps)
    invariant done.size + waiting.size <= steps.size
    decreases (done.size + waiting.size, waiting.size)

    spec all = done + waiting.reversed()
    done.push(waiting.remove(waiting.size - 1))
    prove done + waiting.reversed() == all
    (from, shorter) = shorter_ending(done) else continue

    // The new steps wait their turn again, since they may combine with the ones before them.
    proof step.replace_within(done[..from], done[from..], shorter, waiting.reversed())
    prove done[..from] + done[from..] + waiting.reversed() == all
    spec replaced = done[..from] + shorter + waiting.reversed()
    done.truncate(from)
    waiting.append(shorter.reversed())
    prove done + waiting.reversed() == replaced
  }

  done
}

// Finds a run at the end that can be shortened, and returns where it starts and what replaces it.
fn shorter_ending(steps: [Step]) -> (Int, List<Step>)? {
  claim if result is some((from, shorter)) {
    0 <= from and from + shorter.size < steps.size and agree(shorter, steps[from..])
  }

  for size in 1..=min(longest_run, steps.size) {
    from = steps.size - size
    if as_one_hop(steps[from..]) is some(shorter) and shorter.size < size { return (from, shorter) }
  }

  none
}

// Returns none unless the run has only day offsets and weekday moves.
fn as_one_hop(run: [Step]) -> List<Step>? {
  claim if result is some(steps) { agree(steps, run) }

  var total = Hop { days: 0, weekday: none }
  for at, step in run {
    invariant every day: AnyDay {
      total.exact_move(day.number) == exact_follow(run[..at], day.number)
    }

    total = total.then(try Hop.of(step))
  }

  total.steps()
}
