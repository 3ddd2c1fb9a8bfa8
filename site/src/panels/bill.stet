import widgets/toasts
import ../rules/scoring { full_points }
import ../rules/trouble { Bowl, ranked }
import ../rules/wording
import ../session

pub view Bill(bowls: [Bowl], score: Int) {
  live total = "{score} of {bowls.size * full_points}"

  fn copy_result() {
    text = "How Many Noodles Now: {@total}, {wording.rank(score)}\n"
      + bowls.map(bowl => "🍜{bowl.points()}").join(" ")
    is_copied = await Clipboard.write(text)
    toasts.show(if is_copied { "Copied your result." } else { "This browser wouldn't copy it." })
  }

  <div class="spread">
    <div class="panel">
      // The focus comes here and not to a button, so that a held Enter doesn't sweep the bill away.
      <div class="words" id="bill" tabindex="-1" autofocus>
        <h2><span class="truth">"{@total}. "</span>"{wording.rank(score)}."</h2>
        <p>{wording.leaning(bowls)}</p>
        <p class="muted">"Your best game is {session.best_score}."</p>
      </div>
      <div class="buttons">
        <button class="primary" on.click={session.begin()}>"Play again"</button>
        <button on.click={await copy_result()}>"Copy result"</button>
      </div>
    </div>
    <Troubles bowls={bowls}/>
  </div>
}

view Troubles(bowls: [Bowl]) {
  <div class="troubles">
    <h3>"Points lost per bowl, by the moves in it"</h3>
    <ol>
      for move in ranked(bowls) {
        lost = trouble.trouble(bowls, move)
        <li>
          <span>"{move.label} "</span>
          <span class="bar" style.width="{lost}%"></span>
          <b>"{lost}"</b>
        </li>
      }
    </ol>
  </div>
}
