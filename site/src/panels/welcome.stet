import ../rules/routine { Move }
import ../session

pub view Welcome() {
  <div class="panel">
    <div class="spread">
      <div class="words">
        <h2>"Can your gut keep up with the cook?"</h2>
        <p class="muted">"Five moves, too fast for arithmetic. Watch, then guess the strands."</p>
      </div>
      <button class="primary" autofocus on.click={session.begin()}>"Start cooking"</button>
    </div>
    <ul class="moves" aria-label="The moves">
      for move in Move.all {
        <li><b>"{move.label} {move.sign}"</b> <small>{move.meaning}</small></li>
      }
    </ul>
  </div>
}
