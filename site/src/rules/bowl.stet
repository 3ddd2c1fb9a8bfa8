// A routine, what the player made of it, and the stretches from each guess to the next.
import ./miss
import ./routine { Routine, Strands }
import ./scoring { Points }
import ./stretch { Checkpoint, Stretch }

// A guess at one of a lesson's stops, which came once `moves` moves had been made.
pub data Answer { moves: Int, guess: Strands }

// `guess` is the final one.
pub data Bowl {
  routine: Routine,
  guess: Strands,
  is_lesson: Bool = false,
  answers: List<Answer> = [],
} where (is_lesson or answers.is_empty()) and are_in_order(answers, routine)

pub fn are_in_order(answers: [Answer], routine: Routine) -> Bool {
  every i, answer in answers {
    0 < answer.moves < routine.moves.size and every j in 0..i { answers[j].moves < answer.moves }
  }
}

pub fn Bowl.points(self) -> Points { scoring.points(@guess, @routine.count()) }

// The opening handful is number 0, and counts as an exact guess. The final guess is the last.
fn Bowl.checkpoint(self, number: Int) -> Checkpoint {
  require 0 <= number <= @answers.size + 1

  if number == 0 {
    return Checkpoint { moves: 0, held: @routine.start(), guess: @routine.start() }
  }

  answer = @answers.get(number - 1) else Answer { moves: @routine.moves.size, guess: @guess }
  Checkpoint { moves: answer.moves, held: @routine.stages[answer.moves].held, guess: answer.guess }
}

spec fn is_a_guess(point: Checkpoint, bowl: Bowl) -> Bool {
  point.held == bowl.routine.stages[point.moves].held
    and if point.moves == 0 {
      point.guess == bowl.routine.start()
    } else if point.moves == bowl.routine.moves.size {
      point.guess == bowl.guess
    } else {
      any answer in bowl.answers { answer.moves == point.moves and answer.guess == point.guess }
    }
}

// The stretch that has `routine.moves[index]`. An ordinary bowl is all one stretch.
pub fn Bowl.stretch_at(self, index: Int) -> Stretch {
  require 0 <= index < @routine.moves.size

  // It runs from the last guess before that move to the first one after it.
  claim 0 <= result.from.moves <= index < result.to.moves <= @routine.moves.size
  claim is_a_guess(result.from, self) and is_a_guess(result.to, self)
  claim every answer in @answers { not (result.from.moves < answer.moves < result.to.moves) }

  number = @answers.find_where(answer => answer.moves > index) else @answers.size
  Stretch { from: @checkpoint(number), to: @checkpoint(number + 1) }
}

// The stretch with the largest miss, and the earliest on a tie. It's none if every miss is 1.
pub fn Bowl.worst_slip(self) -> Stretch? {
  claim (result is none) == every i in 0..@routine.moves.size { not @stretch_at(i).is_a_slip() }
  claim if result is some(worst) {
    worst.is_a_slip() and any found in 0..@routine.moves.size {
      worst == @stretch_at(found)
        and every i in 0..found { not @stretch_at(i).miss().is_at_least(1, worst.miss()) }
    }
  }

  claim if result is some(worst) {
    every i in 0..@routine.moves.size { worst.miss().is_at_least(1, @stretch_at(i).miss()) }
  }

  if @routine.moves.is_empty() { return none }
  var found = 0
  for index in 1..@routine.moves.size {
    invariant 0 <= found < index
    invariant every i in 0..index {
      @stretch_at(found).miss().is_at_least(1, @stretch_at(i).miss())
    }

    invariant every i in 0..found {
      not @stretch_at(i).miss().is_at_least(1, @stretch_at(found).miss())
    }

    (next, most) = (@stretch_at(index).miss(), @stretch_at(found).miss())
    if not next.exceeds(most) { continue }
    prove every i in 0..index { not @stretch_at(i).miss().is_at_least(1, next) } by {
      miss.order_is_transitive(most, @stretch_at(i).miss(), next)
    }

    found = index
  }

  worst = @stretch_at(found)
  prove every i in 0..@routine.moves.size { @stretch_at(i).steps() <= worst.steps() } by {
    miss.larger_never_counts_for_less(worst.miss(), @stretch_at(i).miss())
  }

  if worst.steps() > 0 { worst } else { none }
}
