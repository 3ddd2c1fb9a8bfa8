import random
import ./menu { courses }
import ./routine { Strands, scripted }

test "a low guess is a gut that felt each doubling as less" {
  bowl = Bowl { routine: scripted(4, [:fold, :cut, :fold, :fold]), guess: 16 }
  expect felt_counts(bowl) == [4, 6, 8, 11, 16] and felt_doubling(bowl).to_fixed(2) == "1.41"
}

test "an exact guess follows the count through every kind of move" {
  bowl = Bowl { routine: scripted(3, [:fold, :thirds, :toss, :cut, :join]), guess: 27 }
  expect felt_counts(bowl) == [3, 6, 18, 9, 18, 27]
}

test "a wild guess never feels like less than one strand" {
  bowl = Bowl { routine: scripted(2, [:toss, :fold, :thirds]), guess: 10_000_000 }
  expect felt_counts(bowl) == [2, 1, 2, 10_000_000]
}

test "the gut's line runs from the opening handful to the guess" (seed: u32, guess: Strands) {
  var rng = random.new(seed)
  routine = courses[seed % 7].cook(none, edit rng)
  felt = felt_counts(Bowl { routine, guess })
  expect felt.size == routine.moves.size + 1
  expect felt.first() == Int(routine.start()) and felt.last() == Int(guess)
}
