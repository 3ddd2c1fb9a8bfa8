// The game that's being played, the clock that moves it on, and the best score.
import storage
import ./demo
import ./rules/game { Game }
import ./rules/routine { Strands }

pub var current = Game(0)
pub var has_begun = false
var demo_time = 0

pub live demo_cue = demo.cue(@demo_time)

// The game changes on every frame, so the panels follow just these parts of it.
pub live is_lesson = @current.is_lesson
pub live phase = @current.phase
pub live round = @current.round
pub live served = @current.served
pub live last_answer = @current.answers.last()?.guess
pub live counted = @current.counted()
pub live score = @current.score()
live score_to_keep = @current.score_to_keep()

live saved_best = storage.slot("best-score", 0)
pub live best_score = @saved_best.value

pub fn begin(as_lesson: Bool = false) {
  if @has_begun and not @current.has_settled() { return }
  take_up(Game(Random.below(1 << 48), is_lesson: as_lesson))
}

pub fn take_up(take game: Game) { (@current, @has_begun) = (game, true) }

pub fn abandon() { @has_begun = false }

pub fn answer(strands: Strands) { @current.answer(strands) }

pub fn guess(strands: Strands) { @current.guess(strands) }

pub fn skip_count() { @current.finish_count() }

pub fn go_on() { @current.go_on() }

// The score is kept as soon as it's final, whether or not the player stays for the bill.
task keep_best_score {
  restart on @score_to_keep

  final_score = @score_to_keep else return
  @saved_best.change(best => best = max(best, final_score))
}

// A hidden tab gets no frames, so the cook waits for a player who looks away.
task keep_time {
  var last_frame = (await Window.next_frame()).to_int_clamped()
  loop {
    now = (await Window.next_frame()).to_int_clamped()
    if @has_begun { @current.tick(now - last_frame) } else { @demo_time += now - last_frame }
    last_frame = now
  }
}
