// Which moves go with a player's largest errors.
import ./bowl { Bowl }
import ./miss { Miss, doubling }
import ./routine { Move }
import ./stretch

// The steps of a stretch's miss, listed once for each time that the move was made in it.
spec fn misses(bowls: [Bowl], move: Move) -> [Int] { bowls.flat_map(bowl => misses_in(bowl, move)) }

spec fn misses_in(bowl: Bowl, move: Move) -> [Int] {
  misses_before(bowl.routine.moves.size, bowl, move)
}

spec fn misses_before(end: Int, bowl: Bowl, move: Move) -> [Int] {
  require 0 <= end <= bowl.routine.moves.size
  claim result.size == bowl.routine.moves[..end].count(made => made == move)

  if end == 0 { return [] }
  earlier = misses_before(end - 1, bowl, move)
  if bowl.routine.moves[end - 1] == move {
    earlier + [bowl.stretch_at(end - 1).steps()]
  } else {
    earlier
  }
}

proof fn misses_are_alike(end: Int, bowl: Bowl, move: Move, steps: Int) {
  require 0 <= end <= bowl.routine.moves.size
  require every index in 0..end { bowl.stretch_at(index).steps() == steps }
  claim every found in misses_before(end, bowl, move) { found == steps }
  claim misses_before(end, bowl, move).sum() == misses_before(end, bowl, move).size * steps

  if end > 0 { misses_are_alike(end - 1, bowl, move, steps) }
}

spec fn has_slipped_on(bowl: Bowl, move: Move) -> Bool {
  any index, made in bowl.routine.moves { made == move and bowl.stretch_at(index).is_a_slip() }
}

fn blame(bowl: Bowl, move: Move) -> Int {
  claim result == misses_in(bowl, move).sum()
  claim result >= 0 and (result > 0) == has_slipped_on(bowl, move)

  var steps = 0
  for index, made in bowl.routine.moves {
    invariant steps == misses_before(index, bowl, move).sum()

    if made == move { steps += bowl.stretch_at(index).steps() }
  }

  steps
}

proof fn misses_add_up(bowls: [Bowl], move: Move) {
  claim misses(bowls, move).size == bowls.sum(bowl => Int(bowl.routine.times(move)))
  claim misses(bowls, move).sum() == bowls.sum(bowl => misses_in(bowl, move).sum())

  if bowls.size > 0 { misses_add_up(bowls[..bowls.size - 1], move) }
}

// An average number of steps. It's kept as a fraction, so that two can be compared exactly.
pub data Trouble { total: Int, count: Int } where total >= 0 and count > 0

fn Trouble.exceeds(self, other: Trouble) -> Bool { @total * other.count > other.total * @count }

// A trouble of 1 is no doublings, and one of 8 is three.
pub fn Trouble.doublings(self) -> F64 { F64(@total) / F64(@count * doubling) }

spec fn is_at_most(low: Trouble, high: Trouble) -> Bool {
  low.total * high.count <= high.total * low.count
}

proof fn order_is_transitive(low: Trouble, middle: Trouble, high: Trouble) {
  claim if is_at_most(low, middle) and is_at_most(middle, high) { is_at_most(low, high) }
}

// The geometric mean of the misses on the stretches with this move, where a stretch counts once for
// each time that the move was made. It's 1, or no steps, for a move that was never made.
pub fn trouble(bowls: [Bowl], move: Move) -> Trouble {
  claim result.total == misses(bowls, move).sum()
  claim result.count == max(misses(bowls, move).size, 1)
  claim (result.total > 0) == any bowl in bowls { has_slipped_on(bowl, move) }

  proof misses_add_up(bowls, move)
  times = bowls.sum(bowl => Int(bowl.routine.times(move)))
  Trouble { total: bowls.sum(bowl => blame(bowl, move)), count: max(times, 1) }
}

spec fn is_ordinary(bowls: [Bowl]) -> Bool {
  every bowl in bowls { not bowl.is_lesson }
}

spec fn final_miss(bowl: Bowl) -> Miss { Miss { guess: bowl.guess, truth: bowl.routine.count() } }

// Outside a lesson, every move takes the miss of its bowl's one guess.
pub proof fn ordinary_moves_share_the_blame(bowl: Bowl, move: Move) {
  require not bowl.is_lesson
  claim misses_in(bowl, move).size == bowl.routine.times(move)
  claim every steps in misses_in(bowl, move) { steps == final_miss(bowl).steps() }
  claim misses_in(bowl, move).sum() == bowl.routine.times(move) * final_miss(bowl).steps()
  claim has_slipped_on(bowl, move) == (bowl.routine.times(move) > 0 and bowl.points() < 100)

  steps = final_miss(bowl).steps()
  prove every index in 0..bowl.routine.moves.size { bowl.stretch_at(index).steps() == steps } by {
    stretch.from_an_exact_guess(bowl.stretch_at(index))
  }

  misses_are_alike(bowl.routine.moves.size, bowl, move, steps)
}

// The same routines, with each guess at least as far out as before, on either side.
spec fn is_no_better(after: [Bowl], before: [Bowl]) -> Bool {
  after.size == before.size and every i in 0..after.size {
    after[i].routine == before[i].routine
      and final_miss(after[i]).is_at_least(1, final_miss(before[i]))
  }
}

pub proof fn worse_guesses_never_lower_a_trouble(before: [Bowl], after: [Bowl], move: Move) {
  require is_ordinary(before) and is_ordinary(after)
  require is_no_better(after, before)
  claim misses(before, move).size == misses(after, move).size
  claim misses(before, move).sum() <= misses(after, move).sum()
  claim is_at_most(trouble(before, move), trouble(after, move))

  if before.size == 0 { return }
  last = before.size - 1
  worse_guesses_never_lower_a_trouble(before[..last], after[..last], move)
  miss.larger_never_counts_for_less(final_miss(after[last]), final_miss(before[last]))
  ordinary_moves_share_the_blame(before[last], move)
  ordinary_moves_share_the_blame(after[last], move)
}

// Any of the guesses can change sides, and miss by the same factor.
pub proof fn high_and_low_give_the_same_trouble(bowls: [Bowl], mirrored: [Bowl], move: Move) {
  require is_ordinary(bowls) and is_ordinary(mirrored)
  require bowls.size == mirrored.size
  require every i, bowl in bowls {
    mirrored[i].routine == bowl.routine
      and (mirrored[i].guess == bowl.guess
        or mirrored[i].guess * bowl.guess == bowl.routine.count() * bowl.routine.count())
  }

  claim trouble(bowls, move) == trouble(mirrored, move)

  worse_guesses_never_lower_a_trouble(bowls, mirrored, move)
  worse_guesses_never_lower_a_trouble(mirrored, bowls, move)
}

// The move to feature next. The last special sits out, so that the runner-up gets its turn.
pub fn next_special(bowls: [Bowl], last: Move?) -> Move? {
  claim every move: Move {
    if last != move {
      match result {
        some(special) => is_at_most(trouble(bowls, move), trouble(bowls, special))
        none => trouble(bowls, move).total == 0
      }
    }
  }

  // The same, in terms of the misses themselves.
  claim if result is some(special) {
    every move: Move {
      last == move
        or misses(bowls, move).sum() * misses(bowls, special).size
          <= misses(bowls, special).sum() * misses(bowls, move).size
    }
  }

  claim if result is not none { result != last }

  // Nobody is drilled on a move that was only ever in stretches that they got right.
  claim if result is some(special) {
    any bowl in bowls { has_slipped_on(bowl, special) }
  }

  claim if result is some(special) and is_ordinary(bowls) {
    any bowl in bowls { bowl.routine.times(special) > 0 and bowl.points() < 100 }
  }

  var worst: Move? = none, most = Trouble { total: 0, count: 1 }
  for index, move in Move.all {
    // `most` is the trouble of `worst`, and no move so far has more.
    invariant if worst is some(found) {
      last != found and most == trouble(bowls, found) and most.total > 0
    } else {
      most.total == 0
    }

    invariant every other in Move.all[..index] {
      last == other or is_at_most(trouble(bowls, other), most)
    }

    average = trouble(bowls, move)
    if last == move or not average.exceeds(most) { continue }
    prove every other in Move.all[..index] {
      last == other or is_at_most(trouble(bowls, other), average)
    } by {
      // This move beats the one that beat the rest.
      order_is_transitive(trouble(bowls, other), most, average)
    }

    (worst, most) = (move, average)
  }

  prove every move: Move { last == move or is_at_most(trouble(bowls, move), most) }
  worst
}

spec fn is_split_by(bound: Miss, bowl: Bowl, lesser: Move, greater: Move) -> Bool {
  every index, made in bowl.routine.moves {
    (made != lesser or bound.is_at_least(1, bowl.stretch_at(index).miss()))
      and (made != greater or bowl.stretch_at(index).miss().is_at_least(2, bound))
  }
}

proof fn misses_keep_their_side(end: Int, bowl: Bowl, lesser: Move, greater: Move, bound: Miss) {
  require 0 <= end <= bowl.routine.moves.size and is_split_by(bound, bowl, lesser, greater)
  claim every steps in misses_before(end, bowl, lesser) { steps <= bound.steps() }
  claim every steps in misses_before(end, bowl, greater) { steps > bound.steps() }

  if end == 0 { return }
  misses_keep_their_side(end - 1, bowl, lesser, greater, bound)
  (made, found) = (bowl.routine.moves[end - 1], bowl.stretch_at(end - 1).miss())
  if made == lesser { miss.larger_never_counts_for_less(bound, found) }
  if made == greater { miss.there_is_no_ceiling(found, bound) }
}

// However large `bound` is, a move that was never missed by more isn't drilled in place of one that
// was always missed by twice that.
pub proof fn lesser_misses_wait(
  bowls: [Bowl],
  last: Move?,
  lesser: Move,
  greater: Move,
  bound: Miss,
) {
  require last != greater and any bowl in bowls { bowl.routine.times(greater) > 0 }
  require every bowl in bowls { is_split_by(bound, bowl, lesser, greater) }
  claim next_special(bowls, last) != lesser

  limit = bound.steps()
  prove every bowl in bowls {
    (every steps in misses_in(bowl, lesser) { steps <= limit })
      and every steps in misses_in(bowl, greater) { steps > limit }
  } by {
    misses_keep_their_side(bowl.routine.moves.size, bowl, lesser, greater, bound)
  }

  prove every steps in misses(bowls, greater) { steps > limit }
  spec few = misses(bowls, lesser)
  spec many = misses(bowls, greater)
  prove few.sum() <= few.size * limit
  prove many.size > 0
  misses_add_up(bowls, lesser)
  prove few.size > 0 or every bowl in bowls { not has_slipped_on(bowl, lesser) }
  prove many.sum() > many.size * limit
  prove few.size == 0 or many.sum() * few.size > few.sum() * many.size
}

// Every move, with the most troublesome first.
pub fn ranked(bowls: [Bowl]) -> List<Move> {
  var moves = Move.all
  moves.sort_with((move, other) => trouble(bowls, move).exceeds(trouble(bowls, other)))
  moves
}
