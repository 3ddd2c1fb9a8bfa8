// Results, put into words.
import ./bowl { Bowl }
import ./routine { Strands }
import ./scoring { full_points, points }
import ./stretch { Stretch }
import ./trouble { Trouble }

pub fn miss(guess: Strands, truth: Strands) -> Text {
  if points(guess, truth) == full_points { return "spot on" }
  "{factor(times_apart(guess, truth))}× too {if guess < truth { "low" } else { "high" }}"
}

pub fn how_far_off(trouble: Trouble) -> Text {
  if trouble.total == 0 { "spot on" } else { "{factor(trouble.doublings().exp2())}× off" }
}

fn times_apart(guess: Strands, truth: Strands) -> F64 {
  F64(max(guess, truth)) / F64(min(guess, truth))
}

fn factor(ratio: F64) -> Text {
  if ratio < 9.95 { ratio.to_fixed(1) } else { ratio.round().to_int_clamped().with_commas() }
}

pub table rank(score: Int) -> Str {
  0..=139   => "Dishwasher"
  140..=279 => "Dough kneader"
  280..=419 => "Apprentice puller"
  420..=559 => "Noodle chef"
  else      => "Master of the dragon's beard"
}

// Which way the guesses leaned. It goes by the middle bowl, which no wild guess can drag away.
pub fn leaning(bowls: [Bowl]) -> Text {
  require bowls.size % 2 == 1

  typical = bowls.sorted_by(bowl => F64(bowl.guess) / F64(bowl.routine.count()))[bowls.size / 2]
  ratio = times_apart(typical.guess, typical.routine.count())
  if ratio < 1.15 {
    return "On a typical bowl, your gut leaned neither high nor low."
  }

  side = if typical.guess < typical.routine.count() { "behind" } else { "ahead of" }
  "On a typical bowl, your gut ran {factor(ratio)}× {side} the noodles."
}

pub fn worst_slip(bowl: Bowl) -> Text {
  Stretch { from, to } = bowl.worst_slip() else return "No stretch tripped you up."
  first = from.moves + 1
  moves = if first == to.moves { "move {first}" } else { "moves {first} to {to.moves}" }
  "You slipped most on {moves}. "
    + "The noodles went from {from.held.with_commas()} to {to.held.with_commas()}, "
    + "and your gut from {from.guess.with_commas()} to {to.guess.with_commas()}."
}
