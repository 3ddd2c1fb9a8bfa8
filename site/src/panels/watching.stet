import ../rules/menu { courses }
import ../session

pub view Watching() {
  live routine = session.current.routine

  <div class="words" style.text-align="center">
    <p class="muted course">
      "Bowl {session.round + 1} of {courses.size}"
      if session.current.special is some(special) { ", with extra {special.plural}" }
    </p>
    <p class="figure" role="status">
      match session.current.routine_cue() {
        :opening(_) => "Starting with {@routine.start()} strands"
        :step(index, _) => {
          // Without a number, a screen reader wouldn't announce the second of two folds.
          <span class="sr-only">"{index + 1}. "</span>
          {@routine.moves[index].label}
        }
        :pause(moves) if moves == @routine.moves.size => "Done!"
        :pause(moves) if moves == session.current.last_question() => "Carrying on…"
        :pause(_) => "Hold on…"
      }
    </p>
  </div>
}
