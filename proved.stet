// Laws about the package's public calls. This file is only here for its proofs.

import time { Date }
import ./core/step
import ./daterules { Rule }

pub proof fn a_chain_is_its_parts_in_turn(first: Rule, second: Rule, start: Date) {
  claim if first.apply(start) is some(middle) {
    first.then(second).apply(start) == second.apply(middle)
  }

  step.follow_in_turn(first.steps, second.steps, time.epoch_day(start))
  time.date_round_trip_from_day(step.exact_follow(first.steps, time.epoch_day(start)))
}
