import ./intuition { felt_counts }

fn pass(edit game: Game, seconds: Int) {
  for _ in 0..seconds * 4 { game.tick(250) }
}

fn serve(edit game: Game, guess: Strands) {
  pass(edit game, 25)
  game.guess(guess)
  pass(edit game, 1)
  game.finish_count()
  pass(edit game, 1)
  game.go_on()
}

test "a perfect game has seven bowls, 700 points and no specials" (seed: u16) {
  var game = Game(seed)
  for _ in 0..7 {
    expect game.phase == :watching and game.special is none
    serve(edit game, game.routine.count())
  }

  expect game.phase == :finished and game.score() == 700
}

test "the fourth bowl features the move from the tasting that went worst" {
  (missed_round, expected) = each((0, Move.cut), (1, Move.thirds), (2, Move.toss))
  var game = Game(7)
  for round in 0..3 {
    serve(edit game, game.routine.count() / (if round == missed_round { 8 } else { 2 }))
  }

  expect game.special == expected and game.routine.times(expected) >= 3
}

test "the score waits for the count, which ends by itself" {
  var game = Game(1)
  pass(edit game, 25)
  game.guess(game.routine.count() * 2)
  pass(edit game, 3)
  expect game.score() == 0
  pass(edit game, 10)
  expect game.phase == :reviewing and game.score() == 50
}

test "a second press doesn't skip the count or the review" {
  var game = Game(1)
  pass(edit game, 25)
  game.guess(10)
  game.finish_count()
  expect game.phase == :counting(10)
  pass(edit game, 1)
  game.finish_count()
  game.go_on()
  expect game.phase == :reviewing
}

test "the first three bowls introduce every move" (seed: u32) {
  var game = Game(seed)
  lessons: List<List<Move>> = [[:fold, :cut], [:fold, :thirds], [:fold, :toss, :join]]
  for lesson in lessons {
    expect Move.all.filter(move => game.routine.moves.has(move)) == lesson
    serve(edit game, 100)
  }
}

test "any seven guesses play out to a bill that can be graphed" (seed: u32, guesses: [Strands; 7]) {
  var game = Game(seed)
  for guess in guesses { serve(edit game, guess) }
  expect game.phase == :finished and game.served.map(bowl => bowl.guess) == guesses
  for bowl in game.served {
    expect 4 <= bowl.routine.moves.size <= 30
    expect felt_counts(bowl).last() == Int(bowl.guess)
  }
}
