import ./routine { Handful, scripted }
import ./samples { with_a_toss, with_cuts, with_thirds }

// These lose 0, 75 and 50 points.
fn three_bowls() -> List<Bowl> {
  [
    Bowl { routine: scripted(2, [:fold, :fold, :cut]), guess: 16 },
    Bowl { routine: scripted(2, [:fold, :thirds, :thirds]), guess: 9 },
    Bowl { routine: scripted(4, [:toss, :fold, :thirds]), guess: 24 },
  ]
}

test "a move's trouble is the average loss over the times that it was made" {
  // Folds are (0 + 0 + 75 + 50) / 4, and thirds are (75 + 75 + 50) / 3.
  expect Move.all.map(move => trouble(three_bowls(), move)) == [32, 0, 67, 50, 0]
  expect ranked(three_bowls()) == [:thirds, :toss, :fold, :cut, :join]
}

test "the two worst moves take turns as the special" {
  expect next_special(three_bowls(), none) == :thirds
  expect next_special(three_bowls(), :thirds) == :toss
  expect next_special(three_bowls(), :toss) == :thirds
}

test "there's no special until a point has been lost" {
  expect next_special([], none) is none
  expect next_special(three_bowls()[..1], none) is none
}

test "the higher average is the special, even if both round to the same trouble" {
  // These lose 49 and 50 points, so folds average 49.1 and thirds 50.
  bowls = [
    Bowl { routine: scripted(5, List.filled(8, Move.fold)), guess: 2500 },
    Bowl { routine: scripted(4, [:fold, :thirds]), guess: 12 },
  ]
  expect bowls.map(bowl => Int(bowl.points())) == [51, 50]
  expect trouble(bowls, :fold) == 50 and trouble(bowls, :thirds) == 50
  expect next_special(bowls, none) == :thirds
}

fn tasting(first: Strands, second: Strands, third: Strands) -> List<Bowl> {
  [with_cuts(first), with_thirds(second), with_a_toss(third)]
}

test "of two misses that both score nothing, the larger brings the special" {
  bowls = tasting(20_000, 8_500_000, 200)
  expect bowls.map(bowl => Int(bowl.points())) == [0, 0, 100]
  expect next_special(bowls, none) == :thirds
  expect next_special(bowls, :thirds) == :cut
}

test "a miss counts the same whether it's high or low, and more finely than its points" {
  expect tasting(24, 2400, 200).map(bowl => Int(bowl.points())) == [12, 12, 100]
  expect next_special(tasting(24, 2400, 200), none) == :thirds
  expect next_special(tasting(24, 2200, 200), none) == :cut
}

// A bowl of any shape. Moves that the cook can't make are left out.
data Played { start: Handful, moves: [Move; 10], guess: Strands }

fn Played.bowl(self) -> Bowl { Bowl { routine: scripted(@start, @moves), guess: @guess } }

// A move's trouble as README.md defines it, with nothing rounded.
fn model_trouble(bowls: [Bowl], move: Move) -> F64 {
  var logarithms = List<F64>()
  for bowl in bowls {
    (guess, count) = (F64(bowl.guess), F64(bowl.routine.count()))
    factor = if bowl.points() == 100 { 1.0 } else { max(guess / count, count / guess) }
    for made in bowl.routine.moves {
      if made == move { logarithms.push(factor.ln()) }
    }
  }

  if logarithms.is_empty() { 1.0 } else { (logarithms.sum() / F64(logarithms.size)).exp() }
}

// A miss may be rounded down by one part in a million.
const rounding = 1.000001

test "the special goes with the largest misses, whatever their size" (
  plays: [Played; 3],
  last: Move?,
) {
  bowls = plays.map(played => played.bowl())
  special = next_special(bowls, last)
  most = special.map(move => model_trouble(bowls, move)) else 1.0
  expect special is none or (special != last and most > 1.0)
  for move in Move.all {
    expect last == move or model_trouble(bowls, move) <= most * rounding
  }
}

test "the moves are ranked by their misses, worst first" (plays: [Played; 7]) {
  bowls = plays.map(played => played.bowl())
  moves = ranked(bowls)
  expect moves.size == 5 and Move.all.all(move => moves.has(move))
  for i in 1..5 {
    expect model_trouble(bowls, moves[i]) <= model_trouble(bowls, moves[i - 1]) * rounding
  }
}
