import ../rules/tally
import ../session

pub view Counting(guess: Int) {
  <div class="spread">
    <div class="words">
      <p class="gut">"You guessed {guess.with_commas()}"</p>
      <p class="figure truth">{session.counted.with_commas()}</p>
      <p class="muted places">
        if session.counted == 0 {
          "Zooming in on the cut end…"
        } else {
          {tally.places(session.counted).join(" + ")}
        }
      </p>
    </div>
    <button autofocus on.click={session.skip_count()}>"Skip"</button>
  </div>
}
