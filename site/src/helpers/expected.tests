// What the page ought to show, worked out apart from the game's own code.
import ./player { Seen }

pub const every_move = ["Fold", "Cut", "Thirds", "Toss", "Join"]

pub table sign_of(move: Str) -> Str {
  "Fold" or "Cut" => "×2"
  "Thirds"        => "×3"
  "Toss"          => "÷2"
  else            => "+"
}

pub fn expected_points(guessed: Int, truth: Int) -> Int {
  percent = if guessed < truth { guessed * 100 / truth } else { truth * 100 / guessed }
  if percent < 90 { percent } else { 100 }
}

// The geometric mean of the misses, from what was seen of each bowl and the guess at it.
pub fn expected_trouble(bowls: [(Seen, Int)], move: Str) -> F64 {
  var doublings = List<F64>()
  for (seen, guessed) in bowls {
    is_spot_on = expected_points(guessed, seen.count()) == 100
    miss = if is_spot_on { 0.0 } else { (F64(guessed) / F64(seen.count())).log2().abs() }
    doublings.grow_by(seen.moves.count(made => made == move), miss)
  }

  (doublings.sum() / F64(max(doublings.size, 1))).exp2()
}

// The geometric mean of the stretches' misses, from what was seen of a lesson's bowls.
pub fn lesson_trouble(bowls: [(Seen, Int)], move: Str) -> F64 {
  var doublings = List<F64>()
  for (seen, last_guess) in bowls {
    guesses = [(0, seen.counts[0])] + seen.answers + [(seen.moves.size, last_guess)]
    for i in 1..guesses.size {
      ((from, before), (to, after)) = (guesses[i - 1], guesses[i])
      (felt, real) = (after * seen.counts[from], seen.counts[to] * before)
      is_fine = expected_points(felt, real) == 100 or expected_points(after, seen.counts[to]) == 100
      miss = if is_fine { 0.0 } else { (F64(felt) / F64(real)).log2().abs() }
      doublings.grow_by(seen.moves[from..to].count(made => made == move), miss)
    }
  }

  (doublings.sum() / F64(max(doublings.size, 1))).exp2()
}
