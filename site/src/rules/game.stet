// A game, from its first routine to its final score.
import random { Rng }
import ./bowl { Bowl }
import ./compose { features }
import ./menu { courses, tasting_bowls }
import ./routine { Move, Routine, Strands }
import ./scoring
import ./timing { Cue, Timeline, longest_frame }
import ./trouble { next_special }

// A phase ignores buttons for this long, so that a double click doesn't rush through it.
const settling_time = 400

pub type Phase = watching | guessing | counting(guess: Strands) | reviewing | finished

// The count is on the guessing scale, and it has grown, which the gut's line needs.
spec fn is_fit_to_serve(routine: Routine) -> Bool {
  5 <= routine.count() <= 10_000_000 and routine.count() > routine.start()
}

spec fn comes_next(before: Phase, after: Phase) -> Bool {
  match before {
    :watching => after == :guessing
    :guessing => after is :counting(_)
    :counting(_) => after == :reviewing
    :reviewing => after is :watching | :finished
    :finished => false
  }
}

// When a move begins, in milliseconds. The opening handful has the first two seconds.
spec fn start_of_move(index: Int, pace: Int) -> Int { 2000 + index * pace }

pub type Game {
  rng: Rng,
  // A bowl is added once it's been counted, so that the score can't spoil the count.
  pub readonly served: List<Bowl> = [],
  pub readonly round: Int = 0,
  pub readonly routine: Routine,
  pub readonly special: Move? = none,
  pub readonly phase: Phase = :watching,
  // The milliseconds since this phase began.
  pub readonly elapsed: Int = 0,
}
  claim 0 <= @round < courses.size and @elapsed >= 0
  // Each bowl is scored once, and against the routine that was played.
  claim if @phase is :reviewing | :finished {
    @served.size == @round + 1 and @served[@round].routine == @routine
  } else {
    @served.size == @round
  }
  claim if @special is some(special) {
    features(@routine, special) and @routine.moves.count(move => move == special) >= 3
  }
  claim if @round < 3 { @special is none }
  claim is_fit_to_serve(@routine)
  claim every bowl in @served { is_fit_to_serve(bowl.routine) }
  // A routine plays from its opening, and is never swapped or hurried. The game asks for a guess
  // only after a frame in which the last move was already over.
  claim every method {
    if old @phase != :watching {
      if @phase == :watching { @elapsed == 0 }
    } else if @phase == :watching {
      @routine == old @routine and old @elapsed <= @elapsed <= old @elapsed + 250
    } else {
      @routine == old @routine
        and @phase == :guessing
        and old @elapsed >= start_of_move(@routine.moves.size, courses[@round].pace)
    }
  }
  // A bowl that's been recorded is never changed or removed.
  claim every method {
    @served.size >= old @served.size and @served[..old @served.size] == old @served
  }
  // A guess that's locked in stays so, until it's recorded with the routine that it was for.
  claim every method {
    if old @phase is :counting(guess) and @phase != old @phase {
      @served == old @served + [Bowl { routine: old @routine, guess }]
    } else {
      @served == old @served
    }
  }
  // A new routine or special comes only after a review, and the bill only after the seventh.
  claim every method {
    if @routine != old @routine or @special != old @special {
      old @phase == :reviewing and @phase == :watching
    }
  }
  claim if @phase == :finished { @served.size == 7 }
  // No phase is skipped or gone back to, so nobody gets a second look or a second guess.
  claim every method { @phase == old @phase or comes_next(old @phase, @phase) }
  // The question waits for the player's own guess, however long that takes.
  claim every method except [guess] {
    if old @phase == :guessing { @phase == :guessing }
  }
  // After the tasting, each bowl's special comes from the player's troubles.
  claim every method {
    if @round != old @round and @round >= 3 { @special == next_special(@served, old @special) }
  }

pub fn Game.new(seed: Int) -> Game {
  claim result.round == 0 and result.phase == :watching and result.elapsed == 0

  var rng = random.new(seed)
  routine = courses[0].cook(none, edit rng)
  Game { rng, routine }
}

pub fn Game.score(self) -> Int {
  claim result == @served.sum(bowl => scoring.points(bowl.guess, bowl.routine.count()))

  @served.sum(bowl => Int(bowl.points()))
}

pub fn Game.has_settled(self) -> Bool { @elapsed >= settling_time }

pub fn Game.is_last_round(self) -> Bool { @round == courses.size - 1 }

fn Game.routine_timeline(self) -> Timeline { timing.of_routine(@routine, courses[@round].pace) }

pub fn Game.routine_cue(self) -> Cue {
  // Each move is the one to show for the whole of its time, at this bowl's pace.
  spec pace = courses[@round].pace
  claim match result {
    :opening(_) => @elapsed < start_of_move(0, pace)
    :step(index, _) => 0 <= index < @routine.moves.size
      and start_of_move(index, pace) <= @elapsed < start_of_move(index + 1, pace)
    :pause => @elapsed >= start_of_move(@routine.moves.size, pace)
  }

  @routine_timeline().cue(@elapsed)
}

// The running total, while a bundle is being counted.
pub fn Game.counted(self) -> Int {
  claim if @phase is :counting(_) { result == timing.counted_by(@elapsed, @routine.count()) }

  if @phase is :counting(_) { timing.counted_by(@elapsed, @routine.count()) } else { 0 }
}

// The special of the bowl after the one that's being reviewed.
pub fn Game.coming_special(self) -> Move? {
  if @served.size < tasting_bowls or @is_last_round() { return none }
  next_special(@served, @special)
}

pub fn Game.tick(edit self, milliseconds: Int) {
  claim @routine == old @routine and @elapsed <= old @elapsed + longest_frame

  // The game keeps real time, unless a frame is late.
  claim if @phase == old @phase { @elapsed == old @elapsed + milliseconds.clamp(0, 250) }

  // The question does come, within half a second of the last move.
  claim if @phase == :watching {
    @elapsed < start_of_move(@routine.moves.size, courses[@round].pace) + 500
  }

  @elapsed += milliseconds.clamp(0, longest_frame)
  match @phase {
    :watching if @elapsed >= @routine_timeline().length() => (@phase, @elapsed) = (:guessing, 0)
    :counting(_) if @elapsed >= timing.of_count(@routine.count()).length() => @finish_count()
    else => {}
  }
}

pub fn Game.guess(edit self, strands: Strands) {
  // Nobody can guess early, or change a guess once the count has begun.
  claim if old @phase == :guessing {
    @phase == :counting(strands)
  } else {
    identical(self, old self)
  }

  if @phase == :guessing { (@phase, @elapsed) = (:counting(strands), 0) }
}

pub fn Game.finish_count(edit self) {
  // The guess that's scored is the one that was locked in.
  claim if @phase != old @phase { old @phase == :counting(@served[@round].guess) }

  :counting(guess) = @phase else return
  if not @has_settled() { return }
  @served.push(Bowl { routine: @routine, guess })
  (@phase, @elapsed) = (:reviewing, 0)
}

pub fn Game.go_on(edit self) {
  claim @served == old @served

  // The special that the review announced is the one that's served.
  claim if @round != old @round { @special == old @coming_special() }

  if @phase != :reviewing or not @has_settled() { return }
  if @is_last_round() {
    (@phase, @elapsed) = (:finished, 0)
    return
  }

  @special = @coming_special()
  @round += 1
  @routine = courses[@round].cook(@special, edit @rng)
  (@phase, @elapsed) = (:watching, 0)
}
