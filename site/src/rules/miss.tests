fn rounded(guess: Product, truth: Product) -> F64 {
  (F64(Miss { guess, truth }.steps()) / F64(doubling)).exp2()
}

expect rounded(24, 192) == 8.0 and rounded(1536, 192) == 8.0
expect rounded(900, 1000) == 1.0 and rounded(899, 1000) > 1.11

test "a miss is rounded down by less than one part in a million, from the least to the most" {
  var guess = 1
  while guess < 9_000_000 {
    exact = 10_000_000.0 / F64(guess)
    expect exact * 0.999999 < rounded(guess, 10_000_000) <= exact
    guess += 1 + guess / 1000
  }
}

test "the largest miss that a stretch could have is rounded no more than that" {
  expect 0.999999e14 < rounded(1, 100_000_000_000_000) <= 1e14
}
