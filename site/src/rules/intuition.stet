// A player's gut, filled in from their guesses.
import ./bowl { Bowl }
import ./stretch { Stretch }

// In an ordinary game, the gut is taken to have felt every move as the same power of its real
// factor, so one that feels ×2 as ×1.5 feels ×4 as ×2.25.
fn felt_power(bowl: Bowl) -> F64 {
  require bowl.routine.count() > bowl.routine.start()

  start = F64(bowl.routine.start())
  (F64(bowl.guess) / start).ln() / (F64(bowl.routine.count()) / start).ln()
}

pub fn felt_doubling(bowl: Bowl) -> F64 { felt_power(bowl).exp2() }

// What the gut made of each stage, from the opening handful to the final guess.
pub fn felt_counts(bowl: Bowl) -> List<Int> {
  List.filled_by(bowl.routine.stages.size, moves => {
    felt = if bowl.is_lesson { between_guesses(bowl, moves) } else { worked_back(bowl, moves) }
    felt.round().to_int_clamped(low: 1)
  })
}

fn worked_back(bowl: Bowl, moves: Int) -> F64 {
  start = F64(bowl.routine.start())
  start * (F64(bowl.routine.stages[moves].held) / start).pow(felt_power(bowl))
}

// Along a stretch, the gut divided by the count changes by the same factor at each move.
fn between_guesses(bowl: Bowl, moves: Int) -> F64 {
  Stretch { from, to } = bowl.stretch_at(max(moves - 1, 0))
  drift = F64(to.guess * from.held) / F64(to.held * from.guess)
  part = F64(moves - from.moves) / F64(to.moves - from.moves)
  F64(bowl.routine.stages[moves].held * from.guess) / F64(from.held) * drift.pow(part)
}

// The stages whose figures are a lesson's own guesses, and so are marked out from the rest.
pub fn marked_stages(bowl: Bowl) -> List<Int> {
  if not bowl.is_lesson { return [] }
  bowl.answers.map(answer => answer.moves) + [Int(bowl.routine.moves.size)]
}
