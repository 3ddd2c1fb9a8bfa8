// A graph's axis of counts.

// `ticks` run from the bottom of the axis to its top.
pub data Axis { ticks: List<Int>, is_logarithmic: Bool }

// Up to five equal steps of a round size.
pub fn plain(most: Int) -> Axis {
  var power = 1
  while power * 50 < most { power *= 10 }
  step = power * ([1, 2, 5].first_where(digit => digit * power * 5 >= most) else 10)
  Axis { ticks: List.filled_by(most.ceil_div(step) + 1, i => i * step), is_logarithmic: false }
}

// Each step is ten times the last.
pub fn tenfold(most: Int) -> Axis {
  var ticks: List<Int> = [1, 10]
  while ticks[ticks.size - 1] < most { ticks.push(ticks[ticks.size - 1] * 10) }
  Axis { ticks, is_logarithmic: true }
}

// How far up the axis a count lies, from 0 to 1.
pub fn Axis.height_of(self, count: Int) -> F64 {
  top = F64(@ticks[@ticks.size - 1])
  if @is_logarithmic { F64(count).ln() / top.ln() } else { F64(count) / top }
}

pub fn short(count: Int) -> Text {
  // A lesson's gut can run far past the end of the scale, between two guesses.
  if count >= 1_000_000_000 { return "{F64(count) / 1_000_000_000.0}B" }
  if count >= 1_000_000 { return "{F64(count) / 1_000_000.0}M" }
  if count >= 1000 { "{F64(count) / 1000.0}k" } else { "{count}" }
}
