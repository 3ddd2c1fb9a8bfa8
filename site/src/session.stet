// The game that's being played, and the clock that moves it on.
import browser
import storage
import ./demo
import ./handover
import ./history
import ./rules/game { Game, read_kept }
import ./rules/routine { Strands }

// The game that this tab was playing before it was reloaded. It waits here, where no clock runs.
pub var kept: Game? = load_game()

pub var current = Game(0)
pub var has_begun = false
pub var is_unsaved = false
var demo_time = 0

pub live demo_cue = demo.cue(@demo_time)

// The game changes on every frame, so the panels follow just these parts of it.
pub live is_lesson = @current.is_lesson
pub live phase = @current.phase
pub live round = @current.round
pub live served = @current.served
pub live last_answer = @current.answers.last()?.guess
pub live counted = @current.counted()
pub live score = @current.score()
live score_to_keep = @current.score_to_keep()
live game_to_keep = @current.to_keep()

live saved_best = storage.slot("best-score", 0)
pub live best_score = @saved_best.value

pub fn begin(as_lesson: Bool = false) {
  if @has_begun and not @current.has_settled() { return }
  @current = Game(Random.below(1 << 48), is_lesson: as_lesson)
  @kept = none
  @has_begun = true
}

fn load_game() -> Game? {
  handover.arrive()
  read_kept(try handover.kept_game())
}

pub fn go_back() {
  @current = @kept.take() else return
  @has_begun = true
}

pub fn answer(strands: Strands) { @current.answer(strands) }

pub fn guess(strands: Strands) { @current.guess(strands) }

pub fn skip_count() { @current.finish_count() }

pub fn go_on() { @current.go_on() }

// The score is kept as soon as it's final, whether or not the player stays for the bill.
task keep_best_score {
  restart on @score_to_keep

  final_score = @score_to_keep else return
  @saved_best.change(best => best = max(best, final_score))
}

// A phone may drop the page with no warning, so the game is kept at each move and each phase.
task keep_game {
  run while @has_begun
  restart on @game_to_keep

  handover.keep_game(@game_to_keep?.written())
  @is_unsaved = @game_to_keep is not none and handover.kept_game() is none
  history.discard_other_pages()
}

// Not every browser discards an outdated page. It has nothing to play while its reload is on the
// way.
task reload_if_outdated {
  await history.wait_until_outdated()
  (@has_begun, @kept) = (false, none)
  window.location.reload()
}

// A hidden tab gets no frames, so the cook waits for a player who looks away.
task keep_time {
  var last_frame = (await Window.next_frame()).to_int_clamped()
  loop {
    now = (await Window.next_frame()).to_int_clamped()
    if @has_begun { @current.tick(now - last_frame) } else { @demo_time += now - last_frame }
    last_frame = now
  }
}
