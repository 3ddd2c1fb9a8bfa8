import ../demo
import ../session
import ../sound

pub view Welcome() {
  live showing: Int? = if session.demo_cue is :step(index, _) { index } else { none }

  fn start() {
    sound.unlock()
    session.begin()
  }

  <div class="panel">
    <div class="spread">
      <div class="words">
        <h2>"Can your gut keep up with the cook?"</h2>
        <p class="muted">"Five moves, too fast for arithmetic. Watch, then guess the strands."</p>
      </div>
      <button class="primary" autofocus on.click={start()}>"Start cooking"</button>
    </div>
    <ul class="moves" aria-label="The moves">
      for index, move in demo.lesson.moves key index {
        <li class.showing={@showing == index}>
          <b>"{move.label} {move.sign}"</b> <small>{move.meaning}</small>
        </li>
      }
    </ul>
  </div>
}
