// Results, put into words.
import ./routine { Strands }
import ./scoring { full_points, points }
import ./trouble { Bowl, Trouble }

pub fn miss(guess: Strands, truth: Strands) -> Text {
  if points(guess, truth) == full_points { return "spot on" }
  ratio = F64(max(guess, truth)) / F64(min(guess, truth))
  "{factor(ratio)}× too {if guess < truth { "low" } else { "high" }}"
}

pub fn how_far_off(trouble: Trouble) -> Text {
  if trouble.total == 0 { "spot on" } else { "{factor(trouble.doublings().exp2())}× off" }
}

fn factor(ratio: F64) -> Text {
  if ratio < 9.95 { ratio.to_fixed(1) } else { ratio.round().to_int_clamped().with_commas() }
}

pub table rank(score: Int) -> Str {
  0..=139   => "Dishwasher"
  140..=279 => "Dough kneader"
  280..=419 => "Apprentice puller"
  420..=559 => "Noodle chef"
  else      => "Master of the dragon's beard"
}

// Which way the guesses leaned. The mean is geometric, so a double and a half cancel out.
pub fn leaning(bowls: [Bowl]) -> Text {
  require bowls.size > 0

  doublings = bowls.sum(bowl => (F64(bowl.guess) / F64(bowl.routine.count())).log2())
  ratio = (doublings.abs() / F64(bowls.size)).exp2()
  if ratio < 1.15 { return "On average, your gut leaned neither high nor low." }
  "On average, your gut ran {factor(ratio)}× {if doublings < 0.0 { "behind" } else { "ahead of" }} the noodles."
}
