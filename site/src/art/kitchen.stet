// The cook at work in the stall.
import ./cook { Hands }
import ./geometry { at }
import ./ink { Frame, Pen, placed }
import ./stall { Bounds }

// All the action fits in this much of the stall, and the scenery fills whatever is left.
const action_width = 640.0
const action_height = 560.0

pub fn draw(pen: Pen, frame: Frame, seconds: F64) {
  scale = min(frame.width / action_width, frame.height / action_height)
  spare = frame.height / scale - action_height
  bounds = Bounds {
    half_width: frame.width / scale / 2.0,
    top: -0.8 * spare,
    bottom: action_height + 0.2 * spare,
  }

  hands = Hands { left: at(-215.0, 285.0), right: at(215.0, 285.0) }
  placed(pen, at(frame.width / 2.0, -bounds.top * scale), () => {
    stall.draw_back(pen, bounds, seconds)
    cook.draw_body(pen, hands, seconds)
    stall.draw_counter(pen, bounds, seconds)
    cook.draw_arms(pen, hands)
    cook.draw_fists(pen, hands)
  }, scale: scale)
}
