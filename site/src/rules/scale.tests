import ./scoring { points }

expect guesses.first() == 5 and guesses.last() == 10_000_000
expect position(5) == 0.0 and position(10_000_000) == 1.0
expect in_words(999) == "hundreds" and in_words(1000) == "thousands"

test in_words {
  9         => "a handful"
  10        => "a mouthful"
  24        => "dozens"
  99        => "dozens"
  100       => "hundreds"
  9999      => "thousands"
  10_000    => "tens of thousands"
  99_999    => "tens of thousands"
  100_000   => "hundreds of thousands"
  999_999   => "hundreds of thousands"
  1_000_000 => "millions"
}

test "the guesses rise, and a count between two of them gets full points from one" {
  for i in 1..guesses.size {
    (low, high) = (guesses[i - 1], guesses[i])
    expect low < high

    // This is the first count that's too far above the lower guess.
    missed = min(low * 10 / 9 + 1, high)
    expect points(low, missed - 1) == 100 and points(high, missed) == 100
  }
}

test "each power of ten takes the same length of the scale" {
  power = 10.pow(each(1..=6))
  expect (position(power * 10) - position(power)).is_near(30.0 / 185.0, 0.0001)
}

test "there are 30 round guesses to each power of ten" {
  positions = [0, 1, 5, 20, 30, 35, 44, 49, 65, 95, 104, 120, 143, 155, 176, 185]
  expect positions.map(at => Int(guesses[at])) == [
    5, 6, 10, 32, 70, 100, 200, 300, 1000, 10_000, 20_000, 70_000, 400_000, 1_000_000, 5_000_000,
    10_000_000,
  ]
}
