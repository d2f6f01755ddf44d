// Delays, and what it means for two lists of steps to differ. cycle.stet and scan.stet are two ways
// to search for these.

import time { Date }
import ./calendar { first_day, last_day }
import ./meaning { exact_follow }
import ./step { Step }

// January 1, 2000. A search of every date starts here, so that its examples look familiar.
pub const familiar_start = 10_957

// The days from a start to its result, which are negative if the result is earlier.
pub data Delay { days: Int, start: Date }
pub data Delays { shortest: Delay, longest: Delay }

// Returns the shorter of the two shortest delays, and the longer of the two longest. A tie goes to
// `preferred`, so the order of the arguments decides which start a user is shown.
pub fn merged(preferred: Delays?, other: Delays) -> Delays {
  Delays { shortest, longest } = preferred else return other
  Delays {
    shortest: if other.shortest.days < shortest.days { other.shortest } else { shortest },
    longest: if other.longest.days > longest.days { other.longest } else { longest },
  }
}

// Takes in one more delay. A tie goes to the one that was found first.
pub fn widened(found: Delays?, delay: Delay) -> Delays {
  merged(preferred: found, other: Delays { shortest: delay, longest: delay })
}

// The claims of both searches are written in terms of these definitions.

pub spec fn exact_delay(steps: [Step], start: Date) -> Int {
  exact_follow(steps, time.epoch_day(start)) - time.epoch_day(start)
}

pub spec fn has_result(steps: [Step], start: Date) -> Bool {
  has_room(start, exact_delay(steps, start))
}

pub spec fn has_room(start: Date, days: Int) -> Bool {
  first_day <= time.epoch_day(start) + days <= last_day
}

pub spec fn occurs(steps: [Step], delay: Delay) -> Bool {
  has_result(steps, delay.start) and exact_delay(steps, delay.start) == delay.days
}

pub spec fn covers(found: Delays?, days: Int) -> Bool {
  found is some(ends) and ends.shortest.days <= days <= ends.longest.days
}

pub spec fn differ(left: [Step], right: [Step], start: Date) -> Bool {
  exact_delay(left, start) != exact_delay(right, start)
    and (has_result(left, start) or has_result(right, start))
}
