// A miss is the larger of a guess and the truth, divided by the smaller.
import ./routine { most_strands }
import ./scoring { bullseye }

// A miss is measured by its logarithm, so that a geometric mean of misses is a plain average. That
// is kept in whole steps, which add and compare exactly, and this many of them make a doubling.
pub const doubling = 1 << 24

// A ratio of 1, as a fixed-point number.
const one = 1 << 25

// A stretch compares two growths, which takes the product of two counts on each side.
type Product = Int where 1 <= it <= most_strands * most_strands

const largest_ratio: i128 = one * most_strands * most_strands

pub data Miss { guess: Product, truth: Product }

// Whether this miss is at least `factor` times the other, with nothing rounded.
pub spec fn Miss.is_at_least(self, factor: Int, other: Miss) -> Bool {
  max(@guess, @truth) * min(other.guess, other.truth)
    >= factor * max(other.guess, other.truth) * min(@guess, @truth)
}

pub fn Miss.exceeds(self, other: Miss) -> Bool {
  claim result == not other.is_at_least(1, self)

  i128(max(@guess, @truth)) * min(other.guess, other.truth)
    > i128(max(other.guess, other.truth)) * min(@guess, @truth)
}

// A guess that's near enough for full points has a miss of 1, which is no steps.
pub fn Miss.steps(self) -> Int {
  claim result >= 0
  claim (result == 0) == (100 * min(@guess, @truth) >= 90 * max(@guess, @truth))

  if 100 * min(@guess, @truth) >= bullseye * max(@guess, @truth) { return 0 }

  // Any other miss is over 1.1, which already has some steps.
  proof wide_logarithm_rises(one + one / 10, @ratio())
  wide_logarithm(@ratio())
}

fn Miss.ratio(self) -> i128 { i128(one) * max(@guess, @truth) / min(@guess, @truth) }

// A stretch's ratio may not fit an Int. A page is slow at wider numbers, so this soon leaves them.
fn wide_logarithm(ratio: i128) -> Int {
  require one <= ratio <= largest_ratio
  claim terminates
  claim 0 <= result <= min(ratio, (1 << 40) + ratio / 1024)  // This shows that it fits an Int.
  claim (result < doubling) == (ratio < 2 * one)
  decreases ratio

  if ratio < 2 * one {
    logarithm(Int(ratio), doubling)
  } else {
    doubling + wide_logarithm(ratio / 2)
  }
}

// Each halving of the ratio earns `worth`. Squaring doubles the halvings that are left in it, so
// from then on they earn half as much.
fn logarithm(ratio: Int, worth: Int) -> Int {
  require ratio >= one and 0 <= worth <= doubling
  claim terminates
  claim 0 <= result <= ratio
  claim if ratio < 2 * one { result < max(worth, 1) }
  claim if ratio < 4 * one { result < max(2 * worth, 1) }
  decreases (worth, ratio)

  if worth == 0 { return 0 }
  if ratio >= 2 * one { return worth + logarithm(ratio / 2, worth) }
  logarithm(ratio * ratio / one, worth / 2)
}

proof fn logarithm_rises(low: Int, high: Int, worth: Int) {
  require one <= low <= high and 0 <= worth <= doubling
  claim logarithm(low, worth) <= logarithm(high, worth)
  decreases (worth, low)

  if worth == 0 { return }
  if low >= 2 * one {
    logarithm_rises(low / 2, high / 2, worth)
  } else if high < 2 * one {
    logarithm_rises(low * low / one, high * high / one, worth / 2)
  }
}

proof fn wide_logarithm_rises(low: i128, high: i128) {
  require one <= low <= high <= largest_ratio
  claim wide_logarithm(low) <= wide_logarithm(high)
  decreases low

  if low >= 2 * one {
    wide_logarithm_rises(low / 2, high / 2)
  } else if high < 2 * one {
    logarithm_rises(Int(low), Int(high), doubling)
  }
}

proof fn fractions_keep_their_order(top: Int, bottom: Int, larger_top: Int, larger_bottom: Int) {
  require top >= 0 and bottom > 0 and larger_bottom > 0
  require top * larger_bottom <= larger_top * bottom
  claim top / bottom <= larger_top / larger_bottom

  prove top / bottom * bottom * larger_bottom <= larger_top * bottom
}

pub proof fn order_is_transitive(large: Miss, middle: Miss, small: Miss) {
  claim if middle.is_at_least(1, small) and large.is_at_least(1, middle) {
    large.is_at_least(1, small)
  }
}

// It makes no difference which side of its count either guess is on.
pub proof fn larger_never_counts_for_less(large: Miss, small: Miss) {
  require large.is_at_least(1, small)
  claim large.steps() >= small.steps()

  fractions_keep_their_order(
    one * max(small.guess, small.truth),
    min(small.guess, small.truth),
    one * max(large.guess, large.truth),
    min(large.guess, large.truth),
  )
  wide_logarithm_rises(small.ratio(), large.ratio())
}

pub proof fn there_is_no_ceiling(large: Miss, small: Miss) {
  require large.is_at_least(2, small)
  claim large.steps() >= small.steps() + doubling

  fractions_keep_their_order(
    2 * one * max(small.guess, small.truth),
    min(small.guess, small.truth),
    one * max(large.guess, large.truth),
    min(large.guess, large.truth),
  )
  wide_logarithm_rises(small.ratio(), large.ratio() / 2)
}
