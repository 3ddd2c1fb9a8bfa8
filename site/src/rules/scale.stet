// The guessing scale, which runs from a handful to ten million in round numbers.
import ./routine { Strands, most_strands }

// Each is about 8% more than the last, so a doubling is the same distance anywhere on the scale.
const leading_digits = [
  10, 11, 12, 13, 14, 15, 16, 17, 18, 20, 22, 24, 25, 27, 30,
  32, 35, 37, 40, 43, 46, 50, 55, 60, 65, 70, 75, 80, 85, 90,
]

// The guess at each of the slider's positions.
pub const guesses: List<Strands> = list_guesses()

fn list_guesses() -> List<Strands> {
  var found: List<Strands> = [5, 6, 7, 8, 9]
  for zeros in 0..=5 {
    for digits in leading_digits { found.push(digits * 10.pow(zeros)) }
  }

  found.push(most_strands)
  found
}

// How far along the scale a count lies, from 0 to 1.
pub fn position(count: Int) -> F64 {
  F64(guesses.partition_point(guess => guess < count)) / F64(guesses.size - 1)
}

pub table in_words(count: Strands) -> Str {
  1..=9             => "a handful"
  10..=23           => "a mouthful"
  24..=99           => "dozens"
  100..=999         => "hundreds"
  1000..=9999       => "thousands"
  10_000..=99_999   => "tens of thousands"
  100_000..=999_999 => "hundreds of thousands"
  else              => "millions"
}
