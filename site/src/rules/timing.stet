// When each part of a routine or a count is on screen. Times are in milliseconds.
import ./routine { Strands }
import ./tally

// A frame never moves time on by more than this, however late it is.
pub const longest_frame = 250

// How long a move takes. It's longer than any frame, so that no move goes unseen.
pub type Pace = Int where longest_frame < it <= 5000

// An opening, then some steps that all take the same time, and then a pause. One that carries on
// from an earlier timeline begins with step `first`, and opens with more of that one's pause.
pub data Timeline { opening: Int, first: Int = 0, steps: Int, step_time: Int, pause: Int }
  where step_time > 0

// Each `progress` runs from 0 to 1.
pub type Cue = opening(progress: F64) | step(index: Int, progress: F64) | pause(steps_done: Int)

// A routine's moves, from index `from` up to `to`.
pub fn of_moves(from: Int, to: Int, pace: Pace) -> Timeline {
  opening = if from == 0 { 2000 } else { 1000 }
  Timeline { opening, first: from, steps: to - from, step_time: pace, pause: 400 }
}

pub fn of_count(total: Strands) -> Timeline {
  steps = tally.beats(total).size
  Timeline { opening: 2200, steps, step_time: (5500 / steps).clamp(80, 170), pause: 1600 }
}

pub fn Timeline.length(self) -> Int { @opening + @steps * @step_time + @pause }

pub fn Timeline.steps_begun(self, elapsed: Int) -> Int {
  if elapsed < @opening { 0 } else { (elapsed - @opening) / @step_time + 1 }
}

pub fn Timeline.cue(self, elapsed: Int) -> Cue {
  begun = @steps_begun(elapsed)
  if begun == 0 and @first > 0 { return :pause(@first) }
  if begun == 0 { return :opening(F64(elapsed) / F64(@opening)) }
  if begun > @steps { return :pause(@first + @steps) }
  :step(@first + begun - 1, F64((elapsed - @opening) % @step_time) / F64(@step_time))
}

// When the opening, the step or the pause that's on screen began.
pub fn Timeline.start_of_cue(self, elapsed: Int) -> Int {
  begun = @steps_begun(elapsed)
  if begun == 0 { 0 } else { @opening + min(begun - 1, @steps) * @step_time }
}

// How many of `total` strands have been counted, this long into the count.
pub fn counted_by(elapsed: Int, total: Strands) -> Int {
  // The running total never passes the truth, and rests on it for the count's last second.
  claim 0 <= result <= total
  claim if elapsed >= of_count(total).length() - 1000 { result == total }

  match of_count(total).cue(elapsed) {
    :opening(_) => 0
    :step(index, _) => tally.beats(total)[index].counted
    :pause(_) => total
  }
}

pub proof fn no_frame_skips_a_move(from: Size, to: Size, pace: Pace, before: Size, after: Size) {
  require before <= after <= before + longest_frame

  spec timeline = of_moves(from, to, pace)
  claim timeline.steps_begun(after) <= timeline.steps_begun(before) + 1
}
