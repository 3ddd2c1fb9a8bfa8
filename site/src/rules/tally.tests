expect beats(32).map(beat => beat.counted) == [1, 2, 3, 4, 5, 6, 7, 8, 9, 10, 20, 30, 31, 32]

expect beats(2104)[26..].map(beat => beat.counted)
  == [900, 1000, 2000, 2100, 2101, 2102, 2103, 2104]

expect beats(1).size == 1 and beats(10_000_000).size == 64 and beats(9_999_999).size == 117

expect places(3010) == ["3 thousands", "1 ten"]

expect places(1_250_402)
  == ["1 million", "2 hundred thousands", "5 ten thousands", "4 hundreds", "2 ones"]

expect places(10_000_000) == ["10 millions"] and places(0).is_empty()
