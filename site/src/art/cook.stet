// The cook, whose arms and eyes follow wherever the hands are.
import browser
import math { pi }
import ./geometry { Point, at }
import ./ink { Pen, disc, line, oval, placed, shape, slab }

const skin = "#e9ae80"
const shaded_skin = "#cf9066"
const hair = "#1b1420"
const jacket = "#27345f"
const sleeve = "#31417a"
const linen = "#f6efe2"

// Left and right are as the player sees them.
pub data Hands { left: Point, right: Point }

pub fn draw_body(pen: Pen, hands: Hands, seconds: F64) {
  slab(pen, at(-94.0, 208.0), 188.0, 290.0, jacket, rounding: 52.0)
  slab(pen, at(-19.0, 185.0), 38.0, 30.0, shaded_skin)
  shape(pen, [at(-28.0, 208.0), at(28.0, 208.0), at(0.0, 248.0)], shaded_skin)
  line(pen, [at(-29.0, 211.0), at(0.0, 250.0)], 9.0, "#5a6db3")
  line(pen, [at(29.0, 211.0), at(-26.0, 285.0)], 9.0, "#5a6db3")
  slab(pen, at(-95.0, 410.0), 190.0, 40.0, "#8f2b29")

  gaze = hands.left.toward(hands.right, 0.5).minus(at(0.0, 285.0)).times(0.05)
  place = at(gaze.x, 148.0 + gaze.y + 1.5 * (seconds * 2.0).sin())
  placed(pen, place, () => draw_head(pen, gaze, seconds), turn: gaze.x * 0.012)
}

fn draw_head(pen: Pen, gaze: Point, seconds: F64) {
  disc(pen, at(0.0, -66.0), 17.0, hair)
  oval(pen, at(0.0, -16.0), 53.0, 44.0, hair)
  for side in [-1.0, 1.0] { disc(pen, at(side * 52.0, 8.0), 10.0, shaded_skin) }
  oval(pen, at(0.0, 8.0), 52.0, 45.0, skin)
  slab(pen, at(-54.0, -38.0), 108.0, 21.0, linen, rounding: 8.0)
  line(pen, [at(72.0, -44.0), at(54.0, -28.0), at(76.0, -20.0)], 9.0, linen)
  placed(pen, gaze, () => draw_face(pen, seconds.floor_mod(4.0) > 3.86))
}

fn draw_face(pen: Pen, is_blinking: Bool) {
  for side in [-1.0, 1.0] {
    oval(pen, at(side * 19.0, 6.0), 4.5, if is_blinking { 1.0 } else { 6.0 }, hair)
    line(pen, [at(side * 12.0, -8.0), at(side * 27.0, -6.0)], 3.5, hair)
    oval(pen, at(side * 32.0, 22.0), 9.0, 6.0, "#e88d72")
  }

  oval(pen, at(0.0, 17.0), 6.0, 4.0, shaded_skin)
  pen.fill_style = "#7c2a2a"
  pen.begin_path()
  pen.ellipse(0, 28, 13, 11, 0, 0, pi)
  pen.fill()
}

pub fn draw_arms(pen: Pen, hands: Hands) {
  for (side, hand) in [(-1.0, hands.left), (1.0, hands.right)] {
    shoulder = at(side * 72.0, 240.0)

    // The elbow swings out and down as the hand comes nearer to the shoulder.
    slack = max(0.0, 92.0.powi(2) - (hand.minus(shoulder).length() / 2.0).powi(2)).sqrt()
    elbow = shoulder.toward(hand, 0.5).plus(at(side * 0.5, 0.7).times(slack))
    line(pen, [shoulder, elbow], 46.0, sleeve)
    disc(pen, elbow, 23.0, "#5a6db3")
    line(pen, [elbow, hand], 28.0, skin)
  }
}

// The fists are drawn after the noodles, so that they close over the ends.
pub fn draw_fists(pen: Pen, hands: Hands) {
  for hand in [hands.left, hands.right] {
    disc(pen, hand, 22.0, shaded_skin)
    disc(pen, hand.plus(at(0.0, -1.5)), 20.5, skin)
    for x in [-8.0, 0.0, 8.0] {
      line(pen, [hand.plus(at(x, 4.0)), hand.plus(at(x, 15.0))], 2.0, shaded_skin)
    }
  }
}
