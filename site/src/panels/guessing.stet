import ../rules/scale
import ../session

const marks = [
  (10, "10"), (100, "100"), (1000, "1,000"), (10_000, "10k"), (100_000, "100k"),
  (1_000_000, "1M"), (10_000_000, "10M"),
]

pub view Guessing(is_final: Bool) {
  // The slider starts at the bottom every time, where it suggests no answer.
  var position = 0
  var has_moved = false
  live strands = scale.guesses[@position]

  fn lock_in() {
    if not @has_moved { return }
    if is_final { session.guess(@strands) } else { session.answer(@strands) }
  }

  <div class="panel">
    <div class="spread">
      <div class="words" id="question">
        <h2>
          if is_final { "How many noodles now?" } else { "How many so far?" }
        </h2>
        <p class="muted">
          "Only those in hand count. "
          if is_final {
            "Guess double or half, and you get 50 of 100 points."
          } else {
            "This guess isn't scored."
          }
          if session.last_answer is some(said) {
            " " <span class="gut reminder">"Last time you said {said.with_commas()}."</span>
          }
        </p>
      </div>
      <p class="reading">
        <span class="figure gut">
          if @has_moved { {@strands.with_commas()} } else { "?" }
        </span>
        <span class="muted">
          if @has_moved { {scale.in_words(@strands)} } else { "slide to guess" }
        </span>
      </p>
    </div>
    <div class="spread">
      <div class="scale">
        <input
          type="range"
          aria-label="Your guess"
          aria-describedby="question"
          aria-valuetext="{@strands.with_commas()} strands"
          min="0"
          max={scale.guesses.size - 1}
          autofocus
          value={edit @position}
          on.input={@has_moved = true}
          on.keydown.enter.prevent={lock_in()}
        />
        <div class="marks" aria-hidden="true">
          for (count, label) in marks key count {
            <span style.left="{100.0 * scale.position(count)}%">{label}</span>
          }
        </div>
      </div>
      <button class="primary" disabled={not @has_moved} on.click={lock_in()}>
        if is_final { "Count them" } else { "Carry on" }
      </button>
    </div>
  </div>
}
