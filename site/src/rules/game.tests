import ./intuition { felt_counts }
import ./routine { scripted }
import ./samples { with_a_late_toss, with_a_slow_start, with_a_toss, with_cuts, with_thirds }

fn pass(edit game: Game, seconds: Int) {
  for _ in 0..seconds * 4 { game.tick(250) }
}

fn serve(edit game: Game, guess: Strands) {
  pass(edit game, 25)
  game.guess(guess)
  pass(edit game, 1)
  game.finish_count()
  pass(edit game, 1)
  game.go_on()
}

test "a perfect game has seven bowls, 700 points and no specials" (seed: u16) {
  var game = Game(seed)
  for _ in 0..7 {
    expect game.phase == :watching and game.special is none
    serve(edit game, game.routine.count())
  }

  expect game.phase == :finished and game.score() == 700
}

test "the fourth bowl features the move from the tasting that went worst" {
  (missed_round, expected) = each((0, Move.cut), (1, Move.thirds), (2, Move.toss))
  var game = Game(7)
  for round in 0..3 {
    serve(edit game, game.routine.count() / (if round == missed_round { 8 } else { 2 }))
  }

  expect game.special == expected and game.routine.times(expected) >= 3
}

test "the score waits for the count, which ends by itself" {
  var game = Game(1)
  pass(edit game, 25)
  game.guess(game.routine.count() * 2)
  pass(edit game, 3)
  expect game.score() == 0
  pass(edit game, 10)
  expect game.phase == :reviewing and game.score() == 50
}

test "a second press doesn't skip the count or the review" {
  var game = Game(1)
  pass(edit game, 25)
  game.guess(10)
  game.finish_count()
  expect game.phase == :counting(10)
  pass(edit game, 1)
  game.finish_count()
  game.go_on()
  expect game.phase == :reviewing
}

test "the first three bowls introduce every move" (seed: u32) {
  var game = Game(seed)
  repertoires: List<List<Move>> = [[:fold, :cut], [:fold, :thirds], [:fold, :toss, :join]]
  for repertoire in repertoires {
    expect Move.all.filter(move => game.routine.moves.has(move)) == repertoire
    serve(edit game, 100)
  }
}

test "any seven guesses play out to a bill that can be graphed" (seed: u32, guesses: [Strands; 7]) {
  var game = Game(seed)
  for guess in guesses { serve(edit game, guess) }
  expect game.phase == :finished and game.served.map(bowl => bowl.guess) == guesses
  for bowl in game.served {
    expect 4 <= bowl.routine.moves.size <= 30
    expect felt_counts(bowl).last() == Int(bowl.guess)
  }
}

fn starting_with(routine: Routine, is_lesson: Bool) -> Game {
  Game { luck: random.new(1).stand_in(), is_lesson, routine }
}

// Plays as far as the final question, and returns the moves that a stop came after.
fn answer_each_stop(edit game: Game, guess: Strands) -> List<Int> {
  var stops = List<Int>()
  loop {
    pass(edit game, 30)
    if game.phase == :guessing { return stops }
    stops.push(game.next_question())
    game.answer(guess)
  }
}

fn stops_in(routine: Routine, is_lesson: Bool = true) -> List<Int> {
  var game = starting_with(routine, is_lesson)
  answer_each_stop(edit game, 10)
}

test "a lesson stops after every fifth move, unless it's the last or leaves under 5 strands" {
  for bowl in [with_cuts(5), with_a_toss(5), with_a_late_toss(5)] {
    expect stops_in(bowl.routine) == [5]
  }

  expect stops_in(with_thirds(5).routine) == []
  expect stops_in(with_a_slow_start(5).routine) == [10]
  expect stops_in(scripted(4, [:toss, :fold, :fold, :join, :toss, :fold])) == [5]  // Just 5.
}

test "a routine of 30 moves has five stops in a lesson, and none in an ordinary game" {
  routine = scripted(5, List.filled_by(30, i => [Move.fold, Move.toss, Move.cut][i % 3]))
  expect routine.moves.size == 30
  expect stops_in(routine) == [5, 10, 15, 20, 25]
  expect stops_in(routine, is_lesson: false) == []
}

test "a stop waits for one answer, and a second later the next move gets its whole time" {
  var game = starting_with(with_cuts(5).routine, true)
  game.answer(7)
  pass(edit game, 70)
  game.guess(8)
  expect game.phase == :stopped and game.answers.is_empty()
  game.answer(90)
  game.answer(9)
  expect game.answers == [Answer { moves: 5, guess: 90 }]
  for _ in 0..1000 {
    expect game.routine_cue() == :pause(5)
    game.tick(1)
  }

  for _ in 0..900 {
    expect game.routine_cue() is :step(5, _)
    game.tick(1)
  }

  expect game.routine_cue() == :pause(6) and game.served.is_empty()
}

test "a lesson shows each move once and in order, however late its frames are" (
  seed: u32,
  frames: [u16; 5],
  guesses: [Strands; 7],
) {
  var game = Game(seed, is_lesson: true), frame = 0
  for guess in guesses {
    var shown = List<Int>()
    while game.phase != :guessing {
      if game.phase == :stopped { game.answer(guesses[frame % 7]) }
      if game.routine_cue() is :step(index, _) and shown.last() != index { shown.push(index) }
      game.tick(if frame % 6 == 5 { 100 } else { frames[frame % 6] })
      frame += 1
    }

    expect shown == List.filled_by(game.routine.moves.size, index => index)
    serve(edit game, guess)
  }

  expect game.phase == :finished and game.served.map(bowl => bowl.guess) == guesses
}

fn reloaded(game: Game) -> Game {
  text = game.to_keep()?.written() else panic("the bill has been shown")
  read_kept(text) else panic("can't read {text}")
}

// Does what the phase calls for, once it's been a second.
fn take_a_turn(edit game: Game, guesses: [Strands]) {
  pass(edit game, 1)
  guess = guesses[(game.round + game.answers.size) % guesses.size]
  match game.phase {
    :watching => pass(edit game, 1)
    :stopped => game.answer(guess)
    :guessing => game.guess(guess)
    :counting(_) => game.finish_count()
    :reviewing | :finished => game.go_on()
  }
}

test "a game ends as it would have, wherever it's reloaded" (
  seed: u32,
  is_lesson: Bool,
  guesses: [Strands; 7],
  reloads: [Bool; 11],
) {
  set_time_limit(2m)
  var steady = Game(seed, is_lesson: is_lesson), broken = Game(seed, is_lesson: is_lesson), turn = 0
  while steady.phase != :finished { take_a_turn(edit steady, guesses) }
  while broken.phase != :finished {
    if reloads[turn % 11] { broken = reloaded(broken) }
    take_a_turn(edit broken, guesses)
    turn += 1
  }

  expect broken == steady
}

test "a reload takes a routine back to the start of what was showing, and no further" {
  (time, start) = each((1999, 0), (2000, 2000), (4699, 3800), (4700, 4700), (7799, 7400))
  var game = starting_with(with_cuts(5).routine, false)
  for _ in 0..time { game.tick(1) }
  expect reloaded(game).phase == :watching and reloaded(game).elapsed == start
}

test "what's kept isn't read if it's damaged, or breaks a rule of the game" {
  var game = starting_with(with_cuts(5).routine, true)
  _ = answer_each_stop(edit game, 90)
  serve(edit game, 100)
  text = game.written()
  expect read_kept(text) == game
  for damaged in ["", "noodles", "null", "\{}", text[..text.size - 1]] {
    expect read_kept(damaged) is none
  }

  for (sound, unsound) in [
    (`"held":192`, `"held":193`),
    (`"guess":100`, `"guess":0`),
    (`"moves":5`, `"moves":4`),
    (`"round":1`, `"round":2`),
    (`"round":1`, `"round":7`),
    (`"watching"`, `"reviewing"`),
    (`"is_lesson":true`, `"is_lesson":false`),
    (`"elapsed":0`, `"elapsed":-1`),
  ] {
    expect text.contains(sound) and read_kept(text.replace(sound, unsound)) is none
  }
}

// A game that has just come to this phase of `bowl`, after the earlier ones, as it would be kept.
pub fn kept_at(phase: Phase, earlier: [Bowl], bowl: Bowl) -> Text {
  Game {
    ..Game(1, is_lesson: bowl.is_lesson),
    served: earlier,
    round: earlier.size,
    routine: bowl.routine,
    answers: bowl.answers,
    phase,
  }.written()
}
