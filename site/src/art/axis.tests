import ../rules/routine { Strands }

expect plain(192).ticks == [0, 50, 100, 150, 200] and plain(192).height_of(50) == 0.25
expect plain(260).ticks == [0, 100, 200, 300] and plain(501).ticks == [0, 200, 400, 600]
expect plain(1_400_000).ticks.map(short) == ["0", "500k", "1M", "1.5M"]
expect tenfold(166_000_000).ticks[7..].map(short) == ["10M", "100M", "1B"]
expect tenfold(1000).ticks == [1, 10, 100, 1000]
expect tenfold(1001).height_of(100).is_near(0.5, 0.0001)

test "an axis reaches its count, with no step to spare" (most: Strands) {
  for ticks in [plain(most).ticks, tenfold(most).ticks] {
    expect ticks[ticks.size - 2] <= most <= ticks[ticks.size - 1]
  }

  expect plain(most).ticks.size <= 6
}

// The number that a label gives, such as "139,392" or "1M".
pub fn read_label(label: Str) -> Int {
  digits = label.replace(",", "").replace("k", "000").replace("M", "000000")
  digits.to_int() else panic("a label reads {label}")
}
