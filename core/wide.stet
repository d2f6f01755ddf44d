// Enough steps can take a day further than an Int can count, so a day that may be off the calendar
// is an i128. These limits only serve to prove that it never overflows, and no rule goes past them.
// Each follows from the ones above it, and the last is under 2^80.

import ./calendar { date_count }

// A count of working days is less than `date_count`, and passes at most as many holidays. Each of
// those days takes at most a week, which makes 14 times `date_count`. The 15th is to spare.
pub const longest_count = 15 * date_count

// Months end to end is the longest step, since it adds such a count to a month offset. That's less
// than `date_count` days, and one more `date_count` is to spare.
pub const longest_move = longest_count + 2 * date_count

// The days from where a step starts to where it lands.
pub type MoveDays = Int where -longest_move <= it <= longest_move

// Undoing a step takes at most two searches and a move, which leaves a fourth to spare.
pub const longest_step_back = 4 * longest_move

// No list is longer than this.
const most_steps = 1 << 48

// No rule leads further from a Date than this, forward or backward.
pub const farthest = i128(most_steps + 1) * longest_step_back

// A day between two steps of a rule.
pub type RuleDay = i128 where -farthest <= it <= farthest

// Each layer of the code goes at most a few moves past the days that it's given. So the next layer
// takes twice the range, which is far more than it needs.
pub const step_limit = 2 * farthest
pub const count_limit = 2 * step_limit
const week_limit = 2 * count_limit

// A day that's given to one step. Running backward tries some that are past a RuleDay.
pub type StepDay = i128 where -step_limit <= it <= step_limit

// A day that a step counts working days from. It may be a month offset past a StepDay.
pub type CountDay = i128 where -count_limit <= it <= count_limit

// A day or an open day's number, as a count gives them to its Workweek.
pub type WeekNumber = i128 where -week_limit <= it <= week_limit

// Returns the quotient, rounded down, and the remainder.
pub inline fn divided(number: i128, divisor: Int) -> (i128, Int) {
  require divisor > 0

  // Real dates fit an Int, which is much faster to divide.
  if Int.of(number) is some(narrow) {
    // This is quicker than calling both `floor_div` and `floor_mod`.
    (quotient, remainder) = (narrow / divisor, narrow % divisor)
    return if remainder < 0 { (quotient - 1, remainder + divisor) } else { (quotient, remainder) }
  }

  divided_slowly(number, divisor)
}

// This takes hundreds of instructions, so it stays out of the inline code above.
fn divided_slowly(number: i128, divisor: Int) -> (i128, Int) {
  require divisor > 0

  (number.floor_div(divisor), Int(number.floor_mod(divisor)))
}
