// What a guess is worth. Only its ratio to the true count matters.
import ./routine { Strands }

pub const full_points = 100

// The scale has only round numbers, so a guess that reaches this percentage counts as exact.
pub const bullseye = 90

pub type Points = Int where 0 <= it <= full_points

// The smaller of the two numbers, as a percentage of the larger.
pub fn points(guess: Strands, truth: Strands) -> Points {
  claim if guess == truth { result == 100 }
  claim if guess == 2 * truth or 2 * guess == truth { result == 50 }

  // The percentage is rounded down, except that 90 or more counts as 100.
  spec smaller = min(guess, truth)
  spec larger = max(guess, truth)
  claim if 100 * smaller >= 90 * larger {
    result == 100
  } else {
    result * larger <= 100 * smaller < (result + 1) * larger
  }

  percent = 100 * min(guess, truth) / max(guess, truth)
  if percent >= bullseye { full_points } else { percent }
}

// Being too high by any factor costs the same as being too low by that factor.
pub proof fn over_costs_the_same_as_under(low: Strands, truth: Strands, high: Strands) {
  require low <= truth <= high and low * high == truth * truth
  claim points(low, truth) == points(high, truth)

  percent = 100 * low / truth
  prove percent * truth * high <= 100 * truth * truth < (percent + 1) * truth * high
  prove 100 * truth / high == percent
}

// Nobody loses points by moving a guess toward the truth.
pub proof fn closer_is_never_worse(far: Strands, near: Strands, truth: Strands) {
  require far <= near <= truth or truth <= near <= far
  claim points(near, truth) >= points(far, truth)
}
