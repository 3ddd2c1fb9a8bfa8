// The slow routine that the cook repeats on the first screen, to teach the moves.
import ./rules/routine { scripted }
import ./rules/timing { Timeline }

pub const showcase = scripted(2, [:fold, :cut, :toss, :thirds, :join])

const timeline = Timeline { opening: 900, steps: showcase.moves.size, step_time: 1700, pause: 1600 }

pub fn cue(elapsed: Int) -> timing.Cue { timeline.cue(elapsed % timeline.length()) }
