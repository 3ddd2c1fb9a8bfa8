// The cook at work in the stall.
import ../rules/routine { Routine }
import ../rules/timing { Cue }
import ./cook
import ./geometry { at, ease, mix }
import ./ink { Frame, Pen, disc, faded, heading_font, placed, slab, write }
import ./noodles
import ./poses
import ./stall { Bounds }

// All the action fits in this much of the stall, and the scenery fills whatever is left.
const action_width = 640.0
const action_height = 560.0

// A `zoom` closes in on this point, which is the middle of the resting bundle.
const bundle_y = 327.0

pub fn draw(pen: Pen, frame: Frame, routine: Routine, cue: Cue, seconds: F64, zoom: F64 = 1.0) {
  scale = min(frame.width / action_width, frame.height / action_height)
  spare = frame.height / scale - action_height
  bounds = Bounds {
    half_width: frame.width / scale / 2.0,
    top: -0.8 * spare,
    bottom: action_height + 0.2 * spare,
  }

  pose = match cue {
    :opening(_) => poses.resting(routine.stages[0])
    :step(index, progress) => poses.moving(routine.stages[index], routine.moves[index], progress)
    :pause(moves) => poses.resting(routine.stages[moves])
  }

  origin = at(frame.width / 2.0, (bundle_y * (1.0 - zoom) - bounds.top) * scale)
  placed(pen, origin, () => {
    stall.draw_back(pen, bounds, seconds)
    cook.draw_body(pen, pose.hands, seconds)
    stall.draw_counter(pen, bounds, seconds)
    cook.draw_arms(pen, pose.hands)
    for piece in pose.ribbons { noodles.draw(pen, piece) }
    cook.draw_fists(pen, pose.hands)
    draw_flourishes(pen, routine, cue)
  }, scale: scale * zoom)
}

fn draw_flourishes(pen: Pen, routine: Routine, cue: Cue) {
  match cue {
    :opening(_) => draw_placard(pen, "{routine.start()}", "strands", 1.0)
    :step(index, progress) => {
      move = routine.moves[index]
      if move == :cut { draw_cleaver(pen, progress) }
      draw_flour_puff(pen, index, progress)
      draw_placard(pen, move.sign, move.label, progress)
    }
    :pause(_) => draw_placard(pen, "?", "strands", 1.0)
  }
}

// It pops at the start of each move, so that two folds in a row don't read as one.
fn draw_placard(pen: Pen, sign: Str, caption: Str, progress: F64) {
  settled = ease(progress * 4.0)
  placed(
    pen,
    at(-160.0, 132.0),
    () => {
      slab(pen, at(-53.0, -48.0), 112.0, 106.0, "rgb(0 0 0 / 0.3)", rounding: 14.0)
      slab(pen, at(-56.0, -53.0), 112.0, 106.0, ink.dough, rounding: 14.0)
      write(pen, sign, at(0.0, -13.0), heading_font(58.0), "#a8322d")
      write(pen, caption, at(0.0, 30.0), heading_font(25.0), ink.night)
    },
    scale: mix(0.75, 1.0, settled),
    turn: mix(-0.25, -0.06, settled),
  )
}

// The blade passes through the bundle a third of the way into the move.
fn draw_cleaver(pen: Pen, progress: F64) {
  swing = ease(progress * 2.2)
  faded(pen, min(progress * 10.0, (0.85 - progress) * 6.0), () => {
    placed(pen, at(mix(70.0, 0.0, swing), mix(190.0, 375.0, swing)), () => {
      slab(pen, at(10.0, -112.0), 17.0, 62.0, "#7a4526", rounding: 6.0)
      slab(pen, at(-28.0, -56.0), 56.0, 112.0, "#aeb6c8", rounding: 5.0)
      slab(pen, at(-28.0, -56.0), 11.0, 112.0, "#f2f6ff", rounding: 4.0)
      disc(pen, at(14.0, 41.0), 5.0, "#555b70")
    }, turn: mix(0.5, -0.15, swing))
  })
}

// Each move shakes a little flour off the bundle.
fn draw_flour_puff(pen: Pen, move_index: Int, progress: F64) {
  faded(pen, 0.7 * (1.0 - progress), () => {
    for speck in 0..28 {
      angle = F64(speck + 7 * move_index) * 2.4
      drift = at(angle.cos(), angle.sin()).times(30.0 + 80.0 * progress.sqrt())
      disc(
        pen,
        at(F64(speck - 14) * 12.0, 320.0).plus(drift),
        1.0 + F64(speck % 3) * 0.6,
        ink.dough,
      )
    }
  })
}
