// The checks that the scripts share. Times are CPU times, since the scripts run side by side.

import tasks
import unix

// What the package promises of its slowest calls. No timed check may take longer.
const time_limit = 10s

pub data Wrong { what: Text }

pub fn verify(what: Str, holds: Bool) {
  if not holds { fail Wrong { what } }
}

pub fn verify_in_time(what: Str, holds: concurrent fn() -> Bool, limit: Duration = time_limit) {
  _ = nanoseconds_for(what, holds, limit)
}

// Verifies both checks in time, and that the second takes at most `factor` times as long as the
// first. The machine's speed may change between the two, so they get three tries.
pub fn verify_ratio(
  what: Str,
  factor: Int,
  baseline: concurrent fn() -> Bool,
  measured: concurrent fn() -> Bool,
) {
  for _ in 0..3 {
    unit = nanoseconds_for(what, baseline, time_limit)
    taken = nanoseconds_for(what, measured, time_limit)
    Console.print("{what}: {unit / 1_000_000} ms, and then {taken / 1_000_000} ms")
    if taken <= factor * unit { return }
  }

  fail Wrong { what }
}

// Fails if the check doesn't hold, and stops it at the limit.
fn nanoseconds_for(what: Str, holds: concurrent fn() -> Bool, limit: Duration) -> Int {
  (held, taken) = tasks.isolated(limits: tasks.Limits { cpu: :total(limit) }, () => {
    before = unix.Process.read_clock(:thread)
    (holds(), unix.Process.read_clock(:thread) - before)
  })

  verify(what, held)
  taken
}
