part of step

pub proof fn follow_in_turn(first: [Step], second: [Step], day: Int) {
  claim exact_follow(first + second, day) == exact_follow(second, exact_follow(first, day))

  if second.size > 0 { follow_in_turn(first, second[..second.size - 1], day) }
}
