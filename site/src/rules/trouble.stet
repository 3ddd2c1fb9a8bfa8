// Which moves go with a player's largest errors.
import ./miss { Miss, doubling }
import ./routine { Move, Routine, Strands }
import ./scoring { Points }

// A routine, and what the player made of it.
pub data Bowl { routine: Routine, guess: Strands }

pub fn Bowl.points(self) -> Points { scoring.points(@guess, @routine.count()) }

fn Bowl.miss(self) -> Miss { Miss { guess: @guess, truth: @routine.count() } }

// The steps of a bowl's miss, listed once for each time that the move was made in it.
spec fn misses(bowls: [Bowl], move: Move) -> [Int] {
  bowls.flat_map(
    bowl => bowl.routine.moves
      .filter(made => made == move)
      .map(_ => Miss { guess: bowl.guess, truth: bowl.routine.count() }.steps())
  )
}

proof fn misses_add_up(bowls: [Bowl], move: Move) {
  claim misses(bowls, move).size == bowls.sum(bowl => Int(bowl.routine.times(move)))
  claim misses(bowls, move).sum()
    == bowls.sum(bowl => bowl.routine.times(move) * bowl.miss().steps())

  if bowls.size > 0 { misses_add_up(bowls[..bowls.size - 1], move) }
}

proof fn last_bowl_adds(bowls: [Bowl], move: Move) {
  require bowls.size > 0

  spec earlier = misses(bowls[..bowls.size - 1], move)
  spec last = bowls[bowls.size - 1]
  claim misses(bowls, move).size == earlier.size + last.routine.times(move)
  claim misses(bowls, move).sum() == earlier.sum() + last.routine.times(move) * last.miss().steps()

  misses_add_up(bowls, move)
}

// An average number of steps. It's kept as a fraction, so that two can be compared exactly.
pub data Trouble { total: Int, count: Int } where total >= 0 and count > 0

fn Trouble.exceeds(self, other: Trouble) -> Bool { @total * other.count > other.total * @count }

// A trouble of 1 is no doublings, and one of 8 is three.
pub fn Trouble.doublings(self) -> F64 { F64(@total) / F64(@count * doubling) }

spec fn is_at_most(low: Trouble, high: Trouble) -> Bool {
  low.total * high.count <= high.total * low.count
}

proof fn order_is_transitive(low: Trouble, middle: Trouble, high: Trouble) {
  claim if is_at_most(low, middle) and is_at_most(middle, high) { is_at_most(low, high) }
}

// The geometric mean of the misses on the bowls with this move, where a bowl counts once for each
// time that the move was made. It's 1, or no steps, for a move that was never made.
pub fn trouble(bowls: [Bowl], move: Move) -> Trouble {
  claim result.total == misses(bowls, move).sum()
  claim result.count == max(misses(bowls, move).size, 1)
  claim (result.total > 0)
    == any bowl in bowls { bowl.routine.times(move) > 0 and bowl.points() < 100 }

  proof misses_add_up(bowls, move)
  times = bowls.sum(bowl => Int(bowl.routine.times(move)))
  steps = bowls.sum(bowl => bowl.routine.times(move) * bowl.miss().steps())
  Trouble { total: steps, count: max(times, 1) }
}

// The same routines, with each guess at least as far out as before, on either side.
spec fn is_no_better(after: [Bowl], before: [Bowl]) -> Bool {
  after.size == before.size and every i in 0..after.size {
    after[i].routine == before[i].routine and after[i].miss().is_at_least(1, before[i].miss())
  }
}

pub proof fn worse_guesses_never_lower_a_trouble(before: [Bowl], after: [Bowl], move: Move) {
  require is_no_better(after, before)
  claim misses(before, move).size == misses(after, move).size
  claim misses(before, move).sum() <= misses(after, move).sum()
  claim is_at_most(trouble(before, move), trouble(after, move))

  if before.size == 0 { return }
  last = before.size - 1
  worse_guesses_never_lower_a_trouble(before[..last], after[..last], move)
  miss.larger_never_counts_for_less(after[last].miss(), before[last].miss())
  times = before[last].routine.times(move)
  prove times * before[last].miss().steps() <= times * after[last].miss().steps()
  last_bowl_adds(before, move)
  last_bowl_adds(after, move)
}

// Any of the guesses can change sides, and miss by the same factor.
pub proof fn high_and_low_give_the_same_trouble(bowls: [Bowl], mirrored: [Bowl], move: Move) {
  require bowls.size == mirrored.size
  require every i, bowl in bowls {
    mirrored[i].routine == bowl.routine
      and (mirrored[i].guess == bowl.guess
        or mirrored[i].guess * bowl.guess == bowl.routine.count() * bowl.routine.count())
  }

  claim trouble(bowls, move) == trouble(mirrored, move)

  worse_guesses_never_lower_a_trouble(bowls, mirrored, move)
  worse_guesses_never_lower_a_trouble(mirrored, bowls, move)
}

// The move to feature next. The last special sits out, so that the runner-up gets its turn.
pub fn next_special(bowls: [Bowl], last: Move?) -> Move? {
  claim every move: Move {
    if last != move {
      match result {
        some(special) => is_at_most(trouble(bowls, move), trouble(bowls, special))
        none => trouble(bowls, move).total == 0
      }
    }
  }

  // The same, in terms of the misses themselves.
  claim if result is some(special) {
    every move: Move {
      last == move
        or misses(bowls, move).sum() * misses(bowls, special).size
          <= misses(bowls, special).sum() * misses(bowls, move).size
    }
  }

  claim if result is not none { result != last }

  // Nobody is drilled on a move that was only ever in bowls that they got right.
  claim if result is some(special) {
    any bowl in bowls { bowl.routine.times(special) > 0 and bowl.points() < 100 }
  }

  var worst: Move? = none, most = Trouble { total: 0, count: 1 }
  for index, move in Move.all {
    // `most` is the trouble of `worst`, and no move so far has more.
    invariant if worst is some(found) {
      last != found and most == trouble(bowls, found) and most.total > 0
    } else {
      most.total == 0
    }

    invariant every other in Move.all[..index] {
      last == other or is_at_most(trouble(bowls, other), most)
    }

    average = trouble(bowls, move)
    if last == move or not average.exceeds(most) { continue }
    prove every other in Move.all[..index] {
      last == other or is_at_most(trouble(bowls, other), average)
    } by {
      // This move beats the one that beat the rest.
      order_is_transitive(trouble(bowls, other), most, average)
    }

    (worst, most) = (move, average)
  }

  prove every move: Move { last == move or is_at_most(trouble(bowls, move), most) }
  worst
}

// However large `bound` is, a move that was never missed by more isn't drilled in place of one that
// was always missed by twice that.
pub proof fn lesser_misses_wait(
  bowls: [Bowl],
  last: Move?,
  lesser: Move,
  greater: Move,
  bound: Miss,
) {
  require last != greater and any bowl in bowls { bowl.routine.times(greater) > 0 }
  require every bowl in bowls {
    bowl.routine.times(lesser) == 0 or bound.is_at_least(1, bowl.miss())
  }

  require every bowl in bowls {
    bowl.routine.times(greater) == 0 or bowl.miss().is_at_least(2, bound)
  }

  claim next_special(bowls, last) != lesser

  limit = bound.steps()
  prove every bowl in bowls {
    bowl.routine.times(lesser) == 0 or bowl.miss().steps() <= limit
  } by {
    if bowl.routine.times(lesser) > 0 { miss.larger_never_counts_for_less(bound, bowl.miss()) }
  }

  prove every bowl in bowls {
    bowl.routine.times(greater) == 0 or bowl.miss().steps() > limit
  } by {
    if bowl.routine.times(greater) > 0 { miss.there_is_no_ceiling(bowl.miss(), bound) }
  }

  prove every steps in misses(bowls, lesser) { steps <= limit }
  prove every steps in misses(bowls, greater) { steps > limit }
  spec few = misses(bowls, lesser)
  spec many = misses(bowls, greater)
  prove few.sum() <= few.size * limit
  prove many.size > 0
  prove many.sum() > many.size * limit
  prove few.size == 0 or many.sum() * few.size > few.sum() * many.size
}

// Every move, with the most troublesome first.
pub fn ranked(bowls: [Bowl]) -> List<Move> {
  var moves = Move.all
  moves.sort_with((move, other) => trouble(bowls, move).exceeds(trouble(bowls, other)))
  moves
}
