import random
import ./bowl { Answer }
import ./lesson { next_question }
import ./menu { courses }
import ./routine { Strands, scripted }
import ./samples { taught, with_a_late_toss, with_a_toss, with_thirds }

test "a low guess is a gut that felt each doubling as less" {
  bowl = Bowl { routine: scripted(4, [:fold, :cut, :fold, :fold]), guess: 16 }
  expect felt_counts(bowl) == [4, 6, 8, 11, 16] and felt_doubling(bowl).to_fixed(2) == "1.41"
}

test "an exact guess follows the count through every kind of move" {
  bowl = Bowl { routine: scripted(3, [:fold, :thirds, :toss, :cut, :join]), guess: 27 }
  expect felt_counts(bowl) == [3, 6, 18, 9, 18, 27]
}

test "a wild guess never feels like less than one strand" {
  bowl = Bowl { routine: scripted(2, [:toss, :fold, :thirds]), guess: 10_000_000 }
  expect felt_counts(bowl) == [2, 1, 2, 10_000_000]
}

test "the gut's line runs from the opening handful to the guess" (seed: u32, guess: Strands) {
  var rng = random.new(seed)
  routine = courses[seed % 7].cook(none, edit rng)
  felt = felt_counts(Bowl { routine, guess })
  expect felt.size == routine.moves.size + 1
  expect felt.first() == Int(routine.start()) and felt.last() == Int(guess)
}

test "a lesson's line passes through each guess, and drifts evenly between them" {
  bowl = taught([40], with_a_toss(25))
  expect felt_counts(bowl) == [5, 10, 20, 10, 20, 40, 25, 25, 25] and marked_stages(bowl) == [5, 8]
  expect felt_counts(taught([130], with_a_late_toss(32))) == [4, 8, 16, 32, 65, 130, 32, 32]
  expect marked_stages(with_a_toss(25)) == []
}

test "a lesson's bowl with no stop still drifts evenly" {
  bowl = taught([], with_thirds(9))
  expect felt_counts(bowl) == [4, 4, 6, 9, 9, 9] and marked_stages(bowl) == [5]
}

test "a lesson's line is never under one strand, and can pass the end of the scale" {
  routine = scripted(2, [:toss, :thirds, :thirds, :thirds, :thirds, :thirds, :fold, :toss, :fold])
  expect felt_counts(taught([5], Bowl { routine, guess: 5 }))[..3] == [2, 1, 1]
  expect felt_counts(taught([10_000_000], with_a_late_toss(10_000_000)))[6] == 5_000_000
  expect felt_counts(taught([10_000_000], Bowl { routine, guess: 10_000_000 })).max() == 24_494_897
}

test "whatever the guesses, a lesson's line is the nearest whole numbers to an even drift" (
  seed: u32,
  guesses: [Strands; 6],
) {
  var rng = random.new(seed)
  routine = courses[seed % 7].cook(none, edit rng)
  var answers = List<Answer>(), exact: List<F64> = [F64(routine.start())], share = 1.0
  for guess in guesses {
    (from, to) = (exact.size - 1, next_question(routine, exact.size - 1))
    if from == to { break }
    answers.push(Answer { moves: to, guess })
    factor = (F64(guess) / F64(routine.stages[to].held) / share).pow(1.0 / F64(to - from))
    for stage in routine.stages[from + 1..to + 1] {
      share *= factor
      exact.push(share * F64(stage.held))
    }
  }

  last = answers.pop() else panic("every routine ends with a guess")
  felt = felt_counts(Bowl { routine, guess: last.guess, is_lesson: true, answers })
  expect felt.size == exact.size
  for answer in answers + [last] { expect felt[answer.moves] == answer.guess }
  for moves, figure in felt { expect F64(figure).is_near(max(exact[moves], 1.0), 0.5001) }
}
