import ../rules/bowl { Bowl }
import ../rules/intuition { felt_doubling }
import ../rules/wording
import ../session
import ./working { Working }

pub view Review(bowl: Bowl) {
  var shows_working = false

  // This goes through every move so far, so it isn't worked out again on each frame.
  var coming_special = session.current.coming_special()

  <div class="spread">
    <div class="words" id="verdict">
      <h2>
        <span class="truth">"{bowl.routine.count().with_commas()} noodles. "</span>
        <span class="gut">"You guessed {bowl.guess.with_commas()}."</span>
      </h2>
      <p class="miss">
        "That's {wording.miss(bowl.guess, bowl.routine.count())}, for "
        <b>{bowl.points().with_noun("point", "points")}</b>
        if bowl.is_lesson {
          ". {wording.worst_slip(bowl)}"
        } else {
          ". It's as if each ×2 felt like ×{felt_doubling(bowl).to_fixed(2)}."
        }
      </p>
      if @coming_special is some(special) {
        <p class="muted coming">
          "Across your bowls so far, you've slipped on {special.plural}. Expect more of them."
        </p>
      }
    </div>
    if @shows_working { <Working bowl={bowl} on.close={@shows_working = false}/> }
    <div class="buttons">
      <button on.click={@shows_working = true}>"Move by move"</button>
      <button class="primary" aria-describedby="verdict" autofocus on.click={session.go_on()}>
        if session.current.is_last_round() { "See the bill" } else { "Next bowl" }
      </button>
    </div>
  </div>
}
