import ../rules/tally
import ../rules/timing
import ../session

pub view Counting(guess: Int) {
  live counted = timing.counted_by(session.current.elapsed, session.current.routine.count())

  <div class="spread">
    <div class="words">
      <p class="gut">"You guessed {guess.with_commas()}"</p>
      <p class="figure truth">{@counted.with_commas()}</p>
      <p class="muted places">
        if @counted == 0 {
          "Zooming in on the cut end…"
        } else {
          {tally.places(@counted).join(" + ")}
        }
      </p>
    </div>
    <button autofocus on.click={session.skip_count()}>"Skip"</button>
  </div>
}
