import ./miss { doubling }
import ./samples { taught, with_a_late_toss, with_a_slow_start, with_a_toss, with_cuts }

fn stretches(bowl: Bowl) -> List<Stretch> {
  var found = List<Stretch>()
  for index in 0..bowl.routine.moves.size {
    if found.last() != bowl.stretch_at(index) { found.push(bowl.stretch_at(index)) }
  }

  found
}

fn misses(bowl: Bowl) -> List<Text> {
  stretches(bowl).map(stretch => (F64(stretch.steps()) / F64(doubling)).exp2().to_fixed(2))
}

test "a slip is blamed where it was made, whatever the bowl scores" {
  (carried, caught) = (taught([10], with_a_toss(50)), taught([10], with_a_toss(200)))
  expect carried.points() == 25 and misses(carried) == ["4.00", "1.00"]
  expect caught.points() == 100 and misses(caught) == ["4.00", "1.00"]
}

test "a stretch's miss is 1 from just 90%, or if its later guess would score 100" {
  expect misses(taught([20], with_a_toss(90))) == ["2.00", "1.00"]
  expect misses(taught([20], with_a_toss(85))) == ["2.00", "1.18"]
  expect misses(taught([10], with_a_toss(100))) == ["4.00", "2.00"]
  expect misses(taught([37], with_a_toss(220))) == ["1.00", "1.00"]
}

test "a stretch grows from the guess before it, and not from the count" {
  bowl = taught([40], with_a_toss(25))
  expect bowl.points() == 12 and misses(bowl) == ["1.00", "8.00"]
  expect misses(taught([130], with_a_late_toss(32))) == ["1.00", "4.06"]
  expect misses(taught([90], with_cuts(100))) == ["1.00", "1.80"]
  expect misses(taught([24], with_cuts(12))) == ["4.00", "4.00"]
}

test "being out by the same factor on the other side is a slip" {
  expect misses(taught([20], with_a_toss(400))) == ["2.00", "4.00"]
}

test "a stretch runs on past a fifth move that had no stop" {
  answers = [Answer { moves: 10, guess: 96 }]
  bowl = Bowl { ..with_a_slow_start(1152), is_lesson: true, answers }
  expect stretches(bowl).map(stretch => (stretch.from.moves + 1, stretch.to.moves))
    == [(1, 10), (11, 12)]
  expect misses(bowl) == ["2.00", "1.00"]
}
