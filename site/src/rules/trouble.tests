import ./bowl { Answer }
import ./routine { Handful, Strands, scripted }
import ./scoring { points }
import ./samples { taught, with_a_toss, with_cuts, with_thirds }

// These miss by 1, 4 and 2.
fn three_bowls() -> List<Bowl> {
  [
    Bowl { routine: scripted(2, [:fold, :fold, :cut]), guess: 16 },
    Bowl { routine: scripted(2, [:fold, :thirds, :thirds]), guess: 9 },
    Bowl { routine: scripted(4, [:toss, :fold, :thirds]), guess: 24 },
  ]
}

// The troubles of fold, cut, thirds, toss and join.
fn troubles(bowls: [Bowl], places: u8) -> List<Text> {
  Move.all.map(move => trouble(bowls, move).doublings().exp2().to_fixed(places))
}

test "a move's trouble is the geometric mean of the misses, over the times that it was made" {
  // Folds are the fourth root of 1 × 1 × 4 × 2, and thirds the cube root of 4 × 4 × 2.
  expect troubles(three_bowls(), 3) == ["1.682", "1.000", "3.175", "2.000", "1.000"]
  expect ranked(three_bowls()) == [:thirds, :toss, :fold, :cut, :join]
}

test "the two worst moves take turns as the special" {
  expect next_special(three_bowls(), none) == :thirds
  expect next_special(three_bowls(), :thirds) == :toss
  expect next_special(three_bowls(), :toss) == :thirds
}

test "there's no special until a point has been lost" {
  expect next_special([], none) is none
  expect next_special(three_bowls()[..1], none) is none
}

test "the higher average is the special, even if the bill gives both as 2.0× off" {
  // These miss by 1.953 and 2.
  bowls = [
    Bowl { routine: scripted(5, List.filled(8, Move.fold)), guess: 2500 },
    Bowl { routine: scripted(4, [:fold, :thirds]), guess: 12 },
  ]
  expect bowls.map(bowl => Int(bowl.points())) == [51, 50]
  expect troubles(bowls, 1) == ["2.0", "1.0", "2.0", "1.0", "1.0"]
  expect next_special(bowls, none) == :thirds and ranked(bowls)[..2] == [:thirds, :fold]
}

fn tasting(first: Strands, second: Strands, third: Strands) -> List<Bowl> {
  [with_cuts(first), with_thirds(second), with_a_toss(third)]
}

test "of two misses that both score nothing, the larger brings the special" {
  bowls = tasting(20_000, 8_500_000, 200)
  expect bowls.map(bowl => Int(bowl.points())) == [0, 0, 100]
  expect troubles(bowls, 1) == ["41.9", "104.2", "29513.9", "1.0", "1.0"]
  expect next_special(bowls, none) == :thirds
  expect next_special(bowls, :thirds) == :cut
}

test "a miss counts the same whether it's high or low, and more finely than its points" {
  expect tasting(24, 2400, 200).map(bowl => Int(bowl.points())) == [12, 12, 100]
  expect next_special(tasting(24, 2400, 200), none) == :thirds
  expect next_special(tasting(24, 2200, 200), none) == :cut
}

test "a bowl that scores 100 has a miss of 1, and a tie goes to the earlier move" {
  bowls = tasting(24, 320, 50)
  expect troubles(bowls, 2) == ["3.36", "8.00", "1.00", "4.00", "4.00"]
  expect ranked(bowls) == [:cut, :toss, :join, :fold, :thirds]
  expect next_special(bowls, none) == :cut and next_special(bowls, :cut) == :toss
}

test "near guesses that all score 100 bring no special" {
  bowls = tasting(180, 270, 220)
  expect Move.all.all(move => trouble(bowls, move).doublings() == 0.0)
  expect next_special(bowls, none) is none
}

test "in a lesson, each move takes its own stretch's miss, even if the bowl scores 100" {
  bowls = [taught([10], with_a_toss(each(50, 200)))]
  expect troubles(bowls, 2) == ["2.52", "1.00", "1.00", "4.00", "1.00"]
  expect next_special(bowls, none) == :toss
}

test "a lesson finds the joins that an ordinary game would put down to tosses" {
  bowls = [
    taught([90], with_cuts(100)),
    taught([], with_thirds(300)),
    taught([40], with_a_toss(25)),
  ]
  expect bowls.map(bowl => Int(bowl.points())) == [52, 100, 12]
  expect troubles(bowls, 2) == ["1.49", "1.00", "1.00", "1.00", "8.00"]
  expect next_special(bowls, none) == :join and ranked(bowls)[..2] == [:join, :fold]
  expect next_special(tasting(100, 300, 25), none) == :toss
}

// A bowl of any shape. Moves that the cook can't make are left out.
data Played { start: Handful, moves: [Move; 10], guess: Strands }

fn Played.bowl(self) -> Bowl { Bowl { routine: scripted(@start, @moves), guess: @guess } }

// A move's trouble as README.md defines it, with nothing rounded.
fn model_trouble(bowls: [Bowl], move: Move) -> F64 {
  var logarithms = List<F64>()
  for bowl in bowls {
    (guess, count) = (F64(bowl.guess), F64(bowl.routine.count()))
    factor = if bowl.points() == 100 { 1.0 } else { max(guess / count, count / guess) }
    for made in bowl.routine.moves {
      if made == move { logarithms.push(factor.ln()) }
    }
  }

  if logarithms.is_empty() { 1.0 } else { (logarithms.sum() / F64(logarithms.size)).exp() }
}

// A miss may be rounded down by one part in a million.
const rounding = 1.000001

test "the special goes with the largest misses, whatever their size" (
  plays: [Played; 3],
  last: Move?,
) {
  bowls = plays.map(played => played.bowl())
  special = next_special(bowls, last)
  most = special.map(move => model_trouble(bowls, move)) else 1.0
  expect special is none or (special != last and most > 1.0)
  for move in Move.all {
    expect last == move or model_trouble(bowls, move) <= most * rounding
  }
}

test "the moves are ranked by their misses, worst first" (plays: [Played; 7]) {
  bowls = plays.map(played => played.bowl())
  moves = ranked(bowls)
  expect moves.size == 5 and Move.all.all(move => moves.has(move))
  for i in 1..5 {
    expect model_trouble(bowls, moves[i]) <= model_trouble(bowls, moves[i - 1]) * rounding
  }
}

test "each trouble is within the rounding of its exact value" (plays: [Played; 7]) {
  bowls = plays.map(played => played.bowl())
  for move in Move.all {
    (found, exact) = (trouble(bowls, move).doublings().exp2(), model_trouble(bowls, move))
    expect exact / rounding <= found <= exact * rounding
  }
}

// A lesson's bowl of any shape, with a guess ready for each move that might be followed by one.
data Taught { start: Handful, moves: [Move; 17], guesses: [Strands; 17] }

// A move's trouble in a lesson, as README.md defines it. This also returns the bowls.
fn model_lesson(plays: [Taught], move: Move) -> (List<Bowl>, F64) {
  var bowls = List<Bowl>(), logarithms = List<F64>()
  for played in plays {
    routine = scripted(played.start, played.moves)
    var answers = List<Answer>(), times = 0, guess: Strands = played.start, count = guess
    for index, made in routine.moves {
      if made == move { times += 1 }
      (new_guess, new_count) = (played.guesses[index], routine.stages[index + 1].held)
      if index + 1 < routine.moves.size {
        if index % 5 != 4 or new_count < 5 { continue }
        answers.push(Answer { moves: index + 1, guess: new_guess })
      }

      (felt, real) = (F64(new_guess) / F64(guess), F64(new_count) / F64(count))
      is_fine =
        min(felt, real) / max(felt, real) > 0.9 - 1e-14 or points(new_guess, new_count) == 100
      logarithms.grow_by(times, if is_fine { 0.0 } else { (felt / real).ln().abs() })
      (times, guess, count) = (0, new_guess, new_count)
    }

    bowls.push(Bowl { routine, guess, is_lesson: true, answers })
  }

  (bowls, (logarithms.sum() / F64(max(logarithms.size, 1))).exp())
}

test "each trouble in a lesson is within the rounding of its exact value" (plays: [Taught; 3]) {
  for move in Move.all {
    (bowls, exact) = model_lesson(plays, move)
    expect exact / rounding <= trouble(bowls, move).doublings().exp2() <= exact * rounding
  }
}
