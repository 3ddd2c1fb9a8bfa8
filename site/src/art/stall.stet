// The noodle stall. The cook stands at x = 0, and y runs down from 0 to 560.
import browser
import math { pi }
import ./geometry { Point, at }
import ./ink { Pen, disc, glow, line, oval, placed, shape, slab }

const counter_top = 440.0

// The part of the stall that the canvas shows, which depends on its shape.
pub data Bounds { half_width: F64, top: F64, bottom: F64 }

pub fn draw_back(pen: Pen, bounds: Bounds, seconds: F64) {
  (left, height) = (-bounds.half_width, bounds.bottom - bounds.top)
  slab(pen, at(left, bounds.top), 2.0 * bounds.half_width, height, "#241b2f")
  planks = (bounds.half_width / 70.0).to_int_clamped()
  for plank in -planks..=planks {
    slab(pen, at(F64(plank) * 70.0, bounds.top), 2.0, height, "#1c1526")
  }

  glow(pen, at(0.0, 220.0), 420.0, "255 140 70", 0.42)
  draw_curtain(pen, bounds, seconds)
  for side in [-1.0, 1.0] {
    hook = at(side * min(430.0, bounds.half_width - 50.0), bounds.top)
    placed(pen, hook, () => draw_lantern(pen), turn: 0.04 * (seconds * 1.1 + side).sin())
  }
}

fn draw_curtain(pen: Pen, bounds: Bounds, seconds: F64) {
  flaps = (bounds.half_width / 96.0).to_int_clamped() + 1
  for flap in -flaps..=flaps {
    placed(pen, at(F64(flap) * 96.0, bounds.top), () => {
      sway = 2.5 * (seconds * 1.4 + F64(flap) * 0.9).sin()
      shape(
        pen,
        [at(-48.0, 0.0), at(48.0, 0.0), at(45.0 + sway, 46.0), at(-45.0 + sway, 46.0)],
        "#a8322d",
      )
      disc(pen, at(sway / 2.0, 24.0), 10.0, "#f3dcb0")
      disc(pen, at(sway / 2.0, 24.0), 6.5, "#a8322d")
    })
  }
}

fn draw_lantern(pen: Pen) {
  center = at(0.0, 128.0)
  glow(pen, center, 170.0, "255 130 60", 0.35)
  line(pen, [at(0.0, 0.0), center], 2.0, "#120d18")
  line(pen, [center, at(0.0, 204.0)], 4.0, "#d9973b")
  slab(pen, at(-16.0, 78.0), 32.0, 100.0, "#3a2220", rounding: 4.0)
  for (across, color) in [
    (42.0, "#dd4a30"), (31.0, "#ef6a38"), (19.0, "#fb9248"), (7.0, "#ffc070"),
  ] {
    oval(pen, center, across, 44.0, color)
  }
}

pub fn draw_counter(pen: Pen, bounds: Bounds, seconds: F64) {
  (left, width) = (-bounds.half_width, 2.0 * bounds.half_width)
  slab(pen, at(left, counter_top), width, bounds.bottom - counter_top, "#3d2419")
  slab(pen, at(left, counter_top), width, 106.0, "#5e3822")
  slab(pen, at(left, counter_top), width, 94.0, "#8a5631")
  draw_flour(pen)
  slab(pen, at(78.0, 462.0), 232.0, 62.0, "#c89a58", rounding: 16.0)
  slab(pen, at(84.0, 466.0), 220.0, 51.0, "#33202a", rounding: 12.0)
  placed(pen, at(-420.0, 490.0), () => draw_pot(pen, seconds))
  for level in reverse 0..4 { draw_bowl(pen, at(430.0, 456.0 - F64(level) * 17.0)) }
}

fn draw_flour(pen: Pen) {
  oval(pen, at(-110.0, 488.0), 140.0, 24.0, "rgb(255 245 225 / 0.12)")
  for speck in 0..60 {
    (angle, reach) = (F64(speck) * 2.4, (F64(speck) / 60.0).sqrt())
    place = at(-110.0 + 165.0 * reach * angle.cos(), 488.0 + 32.0 * reach * angle.sin())
    disc(pen, place, 0.8 + F64(speck % 3) * 0.5, "rgb(255 245 225 / 0.4)")
  }
}

fn draw_pot(pen: Pen, seconds: F64) {
  slab(pen, at(-88.0, -66.0), 176.0, 11.0, "#3b3e4e", rounding: 5.0)
  slab(pen, at(-70.0, -96.0), 140.0, 106.0, "#666b80", rounding: 16.0)
  slab(pen, at(-52.0, -66.0), 9.0, 60.0, "#8c91a6", rounding: 4.0)
  oval(pen, at(0.0, -90.0), 74.0, 15.0, "#a4a9bb")
  oval(pen, at(0.0, -90.0), 65.0, 10.0, "#c98d45")
  for puff in 0..9 {
    age = (seconds * 0.22 + F64(puff) / 9.0).floor_mod(1.0)
    place = at(26.0 * (F64(puff) * 2.1 + age * 4.0).sin(), -100.0 - 160.0 * age)
    glow(pen, place, 30.0 + 36.0 * age, "255 240 225", 0.2 * (age * pi).sin())
  }
}

fn draw_bowl(pen: Pen, rim: Point) {
  pen.fill_style = "#e9e0d2"
  pen.begin_path()
  pen.ellipse(rim.x, rim.y, 56, 44, 0, 0, pi)
  pen.fill()
  line(pen, [rim.plus(at(-55.0, 0.0)), rim.plus(at(55.0, 0.0))], 6.0, "#3a5a9b")
}
