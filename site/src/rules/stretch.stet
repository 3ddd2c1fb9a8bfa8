// A stretch is the moves from one guess to the next.
import ./miss { Miss }
import ./routine { Strands }
import ./scoring { full_points, points }

// What was in hand once `moves` moves had been made, and what the player guessed was.
pub data Checkpoint { moves: Int, held: Strands, guess: Strands }

pub data Stretch { from: Checkpoint, to: Checkpoint }

// The felt growth against the true growth, each multiplied through by both of their divisors.
pub fn Stretch.miss(self) -> Miss {
  if points(@to.guess, @to.held) == full_points { return Miss { guess: 1, truth: 1 } }
  Miss { guess: @to.guess * @from.held, truth: @to.held * @from.guess }
}

// Whether the later guess wouldn't score 100, and one growth is under 90% of the other.
pub spec fn Stretch.is_a_slip(self) -> Bool {
  points(@to.guess, @to.held) < 100
    and (100 * @to.guess * @from.held < 90 * @to.held * @from.guess
      or 100 * @to.held * @from.guess < 90 * @to.guess * @from.held)
}

pub fn Stretch.steps(self) -> Int {
  claim result >= 0 and (result > 0) == @is_a_slip()

  // A slip that's only carried along isn't blamed again.
  claim if @from.guess * @to.held == @to.guess * @from.held { result == 0 }

  @miss().steps()
}

// After an exact guess, such as the opening handful, a stretch misses by as much as its later
// guess.
pub proof fn from_an_exact_guess(stretch: Stretch) {
  require stretch.from.guess == stretch.from.held

  spec later = Miss { guess: stretch.to.guess, truth: stretch.to.held }
  claim stretch.steps() == later.steps()

  if points(stretch.to.guess, stretch.to.held) == full_points { return }
  miss.larger_never_counts_for_less(stretch.miss(), later)
  miss.larger_never_counts_for_less(later, stretch.miss())
}
