import ../rules/menu { courses }
import ../session

// What the cook calls out. The moves are numbered so that a screen reader repeats a repeated one.
live call = match session.current.routine_timeline().cue(session.current.elapsed) {
  :opening(_) => "Starting with {session.current.routine.start()} strands"
  :step(index, _) => "{index + 1}. {session.current.routine.moves[index].label}"
  :pause => "Done!"
}

pub view Watching() {
  <div class="words" style.text-align="center">
    <p class="muted course">
      "Bowl {session.round + 1} of {courses.size}"
      if session.current.special is some(special) { ", with extra {special.plural}" }
    </p>
    <p class="figure" role="status">{@call}</p>
  </div>
}
