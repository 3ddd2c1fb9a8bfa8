// A game, from its first routine to its final score.
import json { Json }
import random { Rng }
import ./bowl { Answer, Bowl, are_in_order }
import ./compose { features }
import ./lesson { is_a_stop }
import ./menu { courses, tasting_bowls }
import ./routine { Move, Routine, Strands }
import ./scoring
import ./timing { Cue, Timeline, longest_frame }
import ./trouble { next_special }

// A phase ignores buttons for this long, so that a double click doesn't rush through it.
const settling_time = 400

// Only a lesson is ever `stopped`, to ask how many so far.
pub type Phase = watching | stopped | guessing | counting(guess: Strands) | reviewing | finished

// A random generator's state, which unlike the generator itself can be compared, and is proved to
// read back as it was written. No generator is ever all zeros.
type Luck = (u64, u64, u64, u64) where it != (0, 0, 0, 0)

// The count is on the guessing scale, and it has grown, which the gut's line needs.
spec fn is_fit_to_serve(routine: Routine) -> Bool {
  5 <= routine.count() <= 10_000_000 and routine.count() > routine.start()
}

spec fn comes_next(before: Phase, after: Phase) -> Bool {
  match before {
    :watching => after is :stopped | :guessing
    :stopped => after == :watching
    :guessing => after is :counting(_)
    :counting(_) => after == :reviewing
    :reviewing => after is :watching | :finished
    :finished => false
  }
}

// When a move begins, in milliseconds, if the cook went on from move `first`. The opening handful
// has two seconds, and an answer is followed by one.
spec fn start_of_move(index: Int, first: Int, pace: Int) -> Int {
  (if first == 0 { 2000 } else { 1000 }) + (index - first) * pace
}

// Each stop up to move `last` has an answer, and nothing else has.
spec fn has_each_answer(answers: [Answer], routine: Routine, last: Int) -> Bool {
  (every answer in answers { is_a_stop(routine, answer.moves) }) and every moves in 0..=last {
    not is_a_stop(routine, moves) or any answer in answers { answer.moves == moves }
  }
}

fn last_answered(answers: [Answer]) -> Int { answers.last()?.moves else 0 }

pub type Game {
  luck: Luck,
  pub readonly is_lesson: Bool = false,
  // A bowl is added once it's been counted, so that the score can't spoil the count.
  pub readonly served: List<Bowl> = [],
  pub readonly round: Int = 0,
  pub readonly routine: Routine,
  pub readonly special: Move? = none,
  // The guesses at this bowl's stops so far.
  pub readonly answers: List<Answer> = [],
  pub readonly phase: Phase = :watching,
  // The milliseconds since this phase began.
  pub readonly elapsed: Int = 0,
}
  // First come the claims on a game's state, and then those on how its methods change it. Each
  // half follows the order of "What's proved" in README.md.
  //
  // STATE. The later claims rely on this one.
  claim 0 <= @round < courses.size and @elapsed >= 0
  // Routines: every one that's served ends on the scale, with more strands than it began with.
  claim is_fit_to_serve(@routine)
  claim every bowl in @served { is_fit_to_serve(bowl.routine) }
  // A lesson asks at each stop in turn, and the final question waits until none is left.
  claim are_in_order(@answers, @routine)
  claim if @is_lesson { has_each_answer(@answers, @routine, last_answered(@answers)) }
  claim if @phase == :stopped {
    is_a_stop(@routine, lesson.next_question(@routine, last_answered(@answers)))
  }
  claim if @is_lesson and @phase is not :watching | :stopped {
    lesson.next_question(@routine, last_answered(@answers)) == @routine.moves.size
  }
  claim every bowl in @served {
    if bowl.is_lesson {
      has_each_answer(bowl.answers, bowl.routine, bowl.routine.moves.size)
    }
  }
  // An ordinary game never stops.
  claim if not @is_lesson { @answers.is_empty() and @phase != :stopped }
  // Bowls and points: each bowl is recorded once, with the routine that was played.
  claim if @phase is :reviewing | :finished {
    @served.size == @round + 1 and @served[@round].routine == @routine
  } else {
    @served.size == @round
  }
  // The bill has seven bowls.
  claim if @phase == :finished { @served.size == 7 }
  // A lesson's bowls are all a lesson's, and an ordinary game has none of those.
  claim every bowl in @served { bowl.is_lesson == @is_lesson }
  // Misses and specials: the first three bowls have no special.
  claim if @round < 3 { @special is none }
  // The special is made at least three times.
  claim if @special is some(special) {
    features(@routine, special) and @routine.moves.count(move => move == special) >= 3
  }
  //
  // METHODS.
  // Routines: each plays from its opening, goes on from each stop, and is never swapped or hurried.
  // The game asks a question only after a frame in which the move before it was already over.
  claim every method {
    if old @phase != :watching {
      if @phase == :watching { @elapsed == 0 }
    } else if @phase == :watching {
      @routine == old @routine and old @elapsed <= @elapsed <= old @elapsed + 250
    } else {
      @routine == old @routine
        and @phase is :stopped | :guessing
        and old @elapsed >= start_of_move(@next_question(), @last_question(), courses[@round].pace)
    }
  }
  // A new routine or special comes only after a review.
  claim every method {
    if @routine != old @routine or @special != old @special {
      old @phase == :reviewing and @phase == :watching
    }
  }
  // A stop waits for the player's own answer, however long that takes.
  claim every method except [answer] {
    if old @phase == :stopped { @phase == :stopped }
  }
  // Leaving a stop adds one answer, which stays until the next bowl begins with none.
  claim every method {
    if old @phase == :stopped and @phase != :stopped {
      @answers.size == old @answers.size + 1
        and @answers[..old @answers.size] == old @answers
        and @last_question() == old @next_question()
    } else if old @phase == :reviewing and @phase == :watching {
      @answers.is_empty()
    } else {
      @answers == old @answers
    }
  }
  // Bowls and points: no phase is skipped or gone back to, so nobody gets a second look or a second
  // guess.
  claim every method { @phase == old @phase or comes_next(old @phase, @phase) }
  // The final question waits for the player's own guess.
  claim every method except [guess] {
    if old @phase == :guessing { @phase == :guessing }
  }
  // A guess that's locked in stays so, until it's recorded with the routine that it was for.
  // Nothing else touches the record, so a bowl is never changed or removed.
  claim every method {
    if old @phase is :counting(guess) and @phase != old @phase {
      @served
        == old @served
          + [Bowl { routine: old @routine, guess, is_lesson: @is_lesson, answers: old @answers }]
    } else {
      @served == old @served
    }
  }
  // A lesson stays a lesson.
  claim every method { @is_lesson == old @is_lesson }
  // Misses and specials: after the tasting, each bowl's special comes from the player's troubles.
  claim every method {
    if @round != old @round and @round >= 3 { @special == next_special(@served, old @special) }
  }

// The reader tests the claims on the state, so it refuses a game that breaks one.
Game is Json { is_saved = true }

pub fn Game.new(seed: Int, is_lesson: Bool = false) -> Game {
  claim result.round == 0 and result.phase == :watching and result.elapsed == 0
  claim result.is_lesson == is_lesson and result.answers.is_empty()

  var rng = random.new(seed)
  routine = courses[0].cook(none, edit rng)
  Game { luck: rng.stand_in(), is_lesson, routine }
}

pub fn Game.score(self) -> Int {
  claim result == @served.sum(bowl => scoring.points(bowl.guess, bowl.routine.count()))

  @served.sum(bowl => Int(bowl.points()))
}

// The score that counts toward the best game. It's final once the last bowl is served.
pub fn Game.score_to_keep(self) -> Int? {
  claim if @is_lesson or @served.size < 7 { result is none } else { result == @score() }

  if @is_lesson or @served.size < courses.size { none } else { @score() }
}

pub fn Game.has_settled(self) -> Bool { @elapsed >= settling_time }

pub fn Game.is_last_round(self) -> Bool { @round == courses.size - 1 }

// The moves that had been made by the latest answer, or 0 before the first.
pub fn Game.last_question(self) -> Int { last_answered(@answers) }

// The moves that are made by the question that's coming, or is being asked.
pub fn Game.next_question(self) -> Int {
  if @is_lesson { lesson.next_question(@routine, @last_question()) } else { @routine.moves.size }
}

fn Game.routine_timeline(self) -> Timeline {
  timing.of_moves(@last_question(), @next_question(), courses[@round].pace)
}

pub fn Game.routine_cue(self) -> Cue {
  // Each move is the one to show for the whole of its time, at this bowl's pace.
  spec pace = courses[@round].pace
  spec first = @last_question()
  spec end = @next_question()
  claim match result {
    :opening(_) => first == 0 and @elapsed < start_of_move(0, 0, pace)
    :step(index, _) => first <= index < end
      and start_of_move(index, first, pace) <= @elapsed < start_of_move(index + 1, first, pace)
    :pause(moves) => (moves == end and @elapsed >= start_of_move(end, first, pace))
      or (moves == first and first > 0 and @elapsed < start_of_move(first, first, pace))
  }

  @routine_timeline().cue(@elapsed)
}

// The running total, while a bundle is being counted.
pub fn Game.counted(self) -> Int {
  claim if @phase is :counting(_) { result == timing.counted_by(@elapsed, @routine.count()) }
  claim if @phase is :watching | :stopped | :guessing { result == 0 }

  if @phase is :counting(_) { timing.counted_by(@elapsed, @routine.count()) } else { 0 }
}

// The special of the bowl after the one that's being reviewed.
pub fn Game.coming_special(self) -> Move? {
  if @served.size < tasting_bowls or @is_last_round() { return none }
  next_special(@served, @special)
}

// The game to come back to after a reload. It's none once the bill has been shown.
pub fn Game.to_keep(self) -> Game? {
  // Nothing changes but the clock, so no bowl or guess is lost, and no phase is gone back to.
  claim (result is none) == (@phase == :finished)
  claim if result is some(kept) { kept == Game { ..self, elapsed: kept.elapsed } }

  // The move that was showing gets its whole time again, and no other is repeated or skipped.
  spec pace = courses[@round].pace
  claim if result is some(kept) {
    kept.elapsed == match @routine_cue() {
      :step(index, _) if @phase == :watching => start_of_move(index, @last_question(), pace)
      :pause(moves) if @phase == :watching and moves > @last_question() =>
        start_of_move(moves, @last_question(), pace)
      else => 0
    }
  }

  if @phase == :finished { return none }
  elapsed = if @phase == :watching { @routine_timeline().start_of_cue(@elapsed) } else { 0 }
  Game { ..self, elapsed }
}

pub fn Game.written(self) -> Text {
  claim read_kept(result) == @to_keep()

  json.encode(self)
}

// Returns none unless the text is a game that's still being played.
pub fn read_kept(text: Str) -> Game? { (try json.try_decode<Game>(text)).to_keep() }

// However often a game is kept and read back, it's where the first reload left it.
pub proof fn a_kept_game_waits(game: Game) {
  claim if game.to_keep() is some(kept) { kept.to_keep() == kept }
}

pub fn Game.tick(edit self, milliseconds: Int) {
  claim @routine == old @routine and @elapsed <= old @elapsed + longest_frame

  // The game keeps real time, unless a frame is late.
  claim if @phase == old @phase { @elapsed == old @elapsed + milliseconds.clamp(0, 250) }

  // The question does come, within half a second of the move before it.
  claim if @phase == :watching {
    @elapsed < start_of_move(@next_question(), @last_question(), courses[@round].pace) + 500
  }

  @elapsed += milliseconds.clamp(0, longest_frame)
  match @phase {
    :watching if @elapsed >= @routine_timeline().length() => {
      @phase = if @next_question() < @routine.moves.size { :stopped } else { :guessing }
      @elapsed = 0
    }
    :counting(_) if @elapsed >= timing.of_count(@routine.count()).length() => @finish_count()
    else => {}
  }
}

pub fn Game.answer(edit self, strands: Strands) {
  // A stop takes the first guess that it's given, and any more are ignored.
  claim if old @phase == :stopped {
    @phase == :watching
      and @answers == old @answers + [Answer { moves: old @next_question(), guess: strands }]
  } else {
    identical(self, old self)
  }

  if @phase != :stopped { return }
  @answers.push(Answer { moves: @next_question(), guess: strands })
  (@phase, @elapsed) = (:watching, 0)
}

pub fn Game.guess(edit self, strands: Strands) {
  // Nobody can guess early, or change a guess once the count has begun.
  claim if old @phase == :guessing {
    @phase == :counting(strands)
  } else {
    identical(self, old self)
  }

  if @phase == :guessing { (@phase, @elapsed) = (:counting(strands), 0) }
}

pub fn Game.finish_count(edit self) {
  // The guess that's scored is the one that was locked in.
  claim if @phase != old @phase { old @phase == :counting(@served[@round].guess) }

  :counting(guess) = @phase else return
  if not @has_settled() { return }

  // allow(slow-guard): a bowl has five answers at most, and is recorded once.
  @served.push(Bowl { routine: @routine, guess, is_lesson: @is_lesson, answers: @answers })
  (@phase, @elapsed) = (:reviewing, 0)
}

pub fn Game.go_on(edit self) {
  claim @served == old @served

  // The special that the review announced is the one that's served.
  claim if @round != old @round { @special == old @coming_special() }

  if @phase != :reviewing or not @has_settled() { return }
  if @is_last_round() {
    (@phase, @elapsed) = (:finished, 0)
    return
  }

  var rng = Rng.from_stand_in(@luck) else panic("only a state of all zeros is refused")
  @special = @coming_special()
  @round += 1
  @routine = courses[@round].cook(@special, edit rng)
  @luck = rng.stand_in()
  @answers.clear()
  (@phase, @elapsed) = (:watching, 0)
}
