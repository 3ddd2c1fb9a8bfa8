import random
import ../rules/menu { courses }

test "both lines stay on the graph when a routine ends below its peak" {
  // The seventh bowl is served like this now and then, when the cook runs out of moves.
  var rng = random.new(1230)
  routine = courses[6].cook(:join, edit rng)
  counts = routine.stages.map(stage => Int(stage.held))
  expect counts.max() == 2 * routine.count()

  bowl = Bowl { routine, guess: each(5, 1_000_000, 10_000_000) }
  side = axis_for(bowl, each(false, true))
  for count in counts + intuition.felt_counts(bowl) { expect 0.0 <= side.height_of(count) <= 1.0 }
}
