// Results, put into words.
import ./routine { Strands }
import ./scoring { full_points, points }

pub fn miss(guess: Strands, truth: Strands) -> Text {
  if points(guess, truth) == full_points { return "spot on" }
  ratio = F64(max(guess, truth)) / F64(min(guess, truth))
  "{factor(ratio)}× too {if guess < truth { "low" } else { "high" }}"
}

fn factor(ratio: F64) -> Text {
  if ratio < 9.95 { ratio.to_fixed(1) } else { ratio.round().to_int_clamped().with_commas() }
}
