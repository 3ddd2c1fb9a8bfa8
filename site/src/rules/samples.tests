// Routines for tests to guess at.
import ./bowl { Answer, Bowl }
import ./routine { Move, Strands, scripted }

pub fn with_cuts(guess: Strands) -> Bowl {
  Bowl { routine: scripted(3, [:fold, :cut, :cut, :fold, :cut, :fold]), guess }
}

pub fn with_thirds(guess: Strands) -> Bowl {
  Bowl { routine: scripted(4, [:fold, :thirds, :thirds, :fold, :fold]), guess }
}

pub fn with_a_toss(guess: Strands) -> Bowl {
  Bowl { routine: scripted(5, [:fold, :fold, :toss, :fold, :fold, :join, :fold, :fold]), guess }
}

expect [with_cuts(5), with_thirds(5), with_a_toss(5)].map(bowl => Int(bowl.routine.count()))
  == [192, 288, 200]

pub fn with_a_slow_start(guess: Strands) -> Bowl {
  moves: List<Move> = [:fold, :toss, :fold, :toss, :fold, :join, :thirds, :fold, :fold, :cut, :fold]
  Bowl { routine: scripted(2, moves + [:thirds]), guess }
}

pub fn with_a_late_toss(guess: Strands) -> Bowl {
  Bowl { routine: scripted(4, [:fold, :fold, :cut, :fold, :fold, :toss, :fold]), guess }
}

expect with_a_slow_start(5).routine.count() == 1152 and with_a_late_toss(5).routine.count() == 128

pub fn with_nine_millions(guess: Strands) -> Bowl {
  moves: List<Move> = [
    :thirds, :toss, :thirds, :fold, :toss, :fold, :toss, :toss, :fold, :toss, :thirds, :thirds,
    :fold, :fold, :thirds, :join, :thirds, :fold, :fold, :cut, :thirds, :toss, :thirds, :thirds,
    :thirds, :thirds, :join, :thirds,
  ]

  Bowl { routine: scripted(4, moves), guess }
}

expect with_nine_millions(5).routine.count() == 9_139_392

// The same bowl in a lesson, with a guess after move 5, another after move 10, and so on.
pub fn taught(guesses: [Strands], bowl: Bowl) -> Bowl {
  answers = List.filled_by(guesses.size, i => Answer { moves: 5 * (i + 1), guess: guesses[i] })
  Bowl { ..bowl, is_lesson: true, answers }
}
