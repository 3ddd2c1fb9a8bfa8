import ../demo
import ../keeping
import ../session
import ../sound

pub view Welcome() {
  live showing: Int? = if session.demo_cue is :step(index, _) { index } else { none }

  fn start(as_lesson: Bool) {
    sound.unlock()
    session.begin(as_lesson: as_lesson)
  }

  fn resume() {
    sound.unlock()
    keeping.resume()
  }

  <div class="panel">
    <div class="spread">
      <div class="words">
        <h2>"Can your gut keep up with the cook?"</h2>
        <p class="muted">"Five moves, too fast for arithmetic. Watch, then guess the strands."</p>
      </div>
      <div class="buttons">
        if keeping.kept is some(game) {
          <button class="primary" autofocus on.click={resume()}>
            "Back to bowl {game.round + 1}"
          </button>
          <button on.click={start(false)}>"Start cooking"</button>
        } else {
          <button class="primary" autofocus on.click={start(false)}>"Start cooking"</button>
        }
        <button on.click={start(true)}>"Take a lesson"</button>
      </div>
    </div>
    <ul class="moves" aria-label="The moves">
      for index, move in demo.showcase.moves key index {
        <li class.showing={@showing == index}>
          <b>"{move.label} {move.sign}"</b> <small>{move.meaning}</small>
        </li>
      }
    </ul>
  </div>
}
