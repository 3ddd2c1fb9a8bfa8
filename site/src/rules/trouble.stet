// Which moves go with a player's largest errors.
import ./routine { Move, Routine, Strands }
import ./scoring { Points, full_points }

// A routine, and what the player made of it.
pub data Bowl { routine: Routine, guess: Strands }

pub fn Bowl.points(self) -> Points { scoring.points(@guess, @routine.count()) }

// The points that were lost on an average bowl with this move in it, rounded up. A bowl counts
// once for each time that the move was made.
pub fn trouble(bowls: [Bowl], move: Move) -> Int {
  times = bowls.sum(bowl => Int(bowl.routine.times(move)))
  lost = bowls.sum(bowl => bowl.routine.times(move) * (full_points - bowl.points()))
  if times == 0 { 0 } else { lost.ceil_div(times) }
}

// The move to feature next. The last special sits out, so that the runner-up gets its turn.
pub fn next_special(bowls: [Bowl], last: Move?) -> Move? {
  claim every move: Move {
    if last != move {
      match result {
        some(special) => trouble(bowls, special) >= trouble(bowls, move)
        none => trouble(bowls, move) <= 0
      }
    }
  }

  claim if result is not none { result != last }

  // Nobody is drilled on a move that was only ever in bowls that they got right.
  claim if result is some(special) {
    any bowl in bowls { bowl.routine.times(special) > 0 and bowl.points() < 100 }
  }

  var worst: Move? = none, most = 0
  for move in Move.all {
    if last != move and trouble(bowls, move) > most { (worst, most) = (move, trouble(bowls, move)) }
  }

  worst
}

// Every move, with the most troublesome first.
pub fn ranked(bowls: [Bowl]) -> List<Move> { Move.all.sorted_by(move => -trouble(bowls, move)) }
