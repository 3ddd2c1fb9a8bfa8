// Where the cook stops during a lesson.
import ./routine { Routine }

// Whether the cook stops once this many moves have been made.
pub spec fn is_a_stop(routine: Routine, moves: Int) -> Bool {
  0 < moves < routine.moves.size and moves % 5 == 0 and routine.stages[moves].held >= 5
}

const moves_between_stops = 5

// The guessing scale begins here.
const fewest_strands = 5

// The moves that will have been made by the next stop, or by the end if no stop is left.
pub fn next_question(routine: Routine, made: Int) -> Int {
  require 0 <= made <= routine.moves.size
  claim result == routine.moves.size or (result > made and is_a_stop(routine, result))
  claim every moves in made + 1..result { not is_a_stop(routine, moves) }

  for moves in made + 1..routine.moves.size {
    if moves % moves_between_stops == 0 and routine.stages[moves].held >= fewest_strands {
      return moves
    }
  }

  routine.moves.size
}
