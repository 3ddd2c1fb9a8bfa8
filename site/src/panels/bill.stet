import widgets/toasts
import ../rules/bowl { Bowl }
import ../rules/scoring { full_points }
import ../rules/trouble { ranked }
import ../rules/wording
import ../session

pub view Bill(bowls: [Bowl], score: Int) {
  live total = "{score} of {bowls.size * full_points}"

  fn copy_result() {
    kind = if session.is_lesson { " (lesson)" } else { "" }
    text = "How Many Noodles Now{kind}: {@total}, {wording.rank(score)}\n"
      + bowls.map(bowl => "🍜{bowl.points()}").join(" ")
    is_copied = await Clipboard.write(text)
    toasts.show(if is_copied { "Copied your result." } else { "This browser wouldn't copy it." })
  }

  <div class="spread">
    <div class="panel">
      // The focus comes here and not to a button, so that a held Enter doesn't sweep the bill away.
      <div class="words" id="bill" tabindex="-1" autofocus>
        <h2><span class="truth">"{@total}. "</span>"{wording.rank(score)}."</h2>
        <p>{wording.leaning(bowls)}</p>
        if session.is_lesson {
          <p class="muted">"Lessons don't count toward your best game."</p>
        } else {
          <p class="muted">"Your best game is {session.best_score}."</p>
        }
      </div>
      <div class="buttons">
        <button class="primary" on.click={session.begin()}>"Play again"</button>
        <button on.click={session.begin(as_lesson: true)}>"Take a lesson"</button>
        <button on.click={await copy_result()}>"Copy result"</button>
      </div>
    </div>
    <Troubles bowls={bowls}/>
  </div>
}

view Troubles(bowls: [Bowl]) {
  live moves = ranked(bowls)

  // Each doubling adds the same length to a bar. A full one is the worst trouble, or 8× if none
  // reaches that, so that a near miss doesn't look like a wild one.
  live full_bar = max(trouble.trouble(bowls, @moves[0]).doublings(), 3.0)

  <div class="troubles">
    <h3>
      "Average miss on {if session.is_lesson { "stretches" } else { "bowls" }} with each move"
    </h3>
    <ol>
      for move in @moves {
        average = trouble.trouble(bowls, move)
        <li>
          <span>"{move.label} "</span>
          <span class="bar" style.width="{100.0 * average.doublings() / @full_bar}%"></span>
          <b>{wording.how_far_off(average)}</b>
        </li>
      }
    </ol>
  </div>
}
