// The count. The view dives into the bundle's cut end, and backs out as the strands are counted.
import ../rules/routine { Strands }
import ../rules/timing { Timeline }
import ./axis
import ./geometry { Point, at, ease }
import ./ink { Frame, Pen, disc, faded, slab }
import ./sheaves { Sheaf }

// A sheaf with a smaller radius than this, in pixels, is drawn as one spot. The whole bundle
// leaves much of the picture empty, so there's time to draw it more finely.
const zoomed_detail = 9.0
const whole_detail = 4.5

// The key's two lines end above the highest label.
const key_corners = [at(12.0, 8.0), at(12.0, 37.0)]

table Shade    | strand: Str | wrapper: Str {
  uncounted    | "#94866f"   | "rgb(200 120 70 / 0.07)"
  guessed      | ink.teal    | "rgb(111 216 208 / 0.17)"
  beyond_guess | ink.gold    | "rgb(255 194 75 / 0.17)"
}

// `reach` is the radius, in strands, that fills the picture around `focus`.
data Shot {
  frame: Frame,
  focus: Point,
  reach: F64,
  detail: F64,
  total: Int,
  counted: Int,
  guess: Int,
}

data SheafLabel { text: Text, center: Point, size: F64 }

pub fn draw(pen: Pen, frame: Frame, total: Strands, guess: Strands, elapsed: Int, is_calm: Bool) {
  nest = sheaves.nested_firsts(total)
  level = level_at(timing.of_count(total), elapsed, F64(nest.size - 1), is_calm)
  (focus, reach) = aim(nest, level)
  detail = if level == F64(nest.size - 1) { whole_detail } else { zoomed_detail }
  shot = Shot {
    frame,
    focus,
    reach,
    detail,
    total,
    counted: timing.counted_by(elapsed, total),
    guess,
  }

  slab(pen, at(0.0, 0.0), frame.width, frame.height, ink.night)
  shot.draw_sheaf(pen, sheaves.whole(total))
  if shot.counted > 0 { ink.key(pen, "Within your guess", key_corners[0], ink.teal) }
  if shot.counted > guess { ink.key(pen, "Beyond it", key_corners[1], ink.gold) }
}

// Level 0 shows the first ten strands, level 1 the first hundred, and `top` the whole bundle. For
// someone who has asked for less motion, the view cuts from one level to the next.
fn level_at(timeline: Timeline, elapsed: Int, top: F64, is_calm: Bool) -> F64 {
  if timeline.cue(elapsed) is :opening(progress) {
    return if is_calm { 0.0 } else { top * (1.0 - ease((progress - 0.35) / 0.65)) }
  }

  // Each level takes nine beats, and the view starts to back out just before it's full.
  beats = F64(elapsed - timeline.opening) / F64(timeline.step_time)
  climbed = max(beats - 8.0, 0.0) / 9.0
  level = min(climbed.floor() + ease(climbed.floor_mod(1.0) * 1.3), top)
  if is_calm { level.ceil() } else { level }
}

fn aim(nest: [Sheaf], level: F64) -> (Point, F64) {
  index = level.to_int_clamped(0, nest.size - 1)
  inner = nest[index]
  outer = nest.get(index + 1) else return (inner.center, inner.radius)
  reach = inner.radius * (outer.radius / inner.radius).pow(level - F64(index))
  (inner.center.toward(outer.center, (reach - inner.radius) / (outer.radius - inner.radius)), reach)
}

// A sheaf's center and radius on the canvas, or none if it's out of the picture.
fn Shot.locate(self, sheaf: Sheaf) -> (Point, F64)? {
  middle = at(@frame.width, @frame.height).times(0.5)
  scale = 0.92 * min(middle.x, middle.y) / @reach
  (offset, radius) = (sheaf.center.minus(@focus).times(scale), sheaf.radius * scale)
  if offset.x.abs() > middle.x + radius or offset.y.abs() > middle.y + radius { return none }
  (middle.plus(offset), radius)
}

fn Shot.draw_sheaf(self, pen: Pen, sheaf: Sheaf) {
  (center, radius) = @locate(sheaf) else return
  if sheaf.strands == 1 or radius < @detail {
    return draw_strand_end(pen, center, radius * 0.88, @shade_of(sheaf))
  }

  disc(pen, center, radius * 0.98, @shade_of(sheaf).wrapper)
  parts = sheaf.parts()
  for part in parts { @draw_sheaf(pen, part) }

  // Only the parts that are one size down from the whole picture are labeled. Single strands are
  // only labeled in the whole bundle, whose labels have to add up to the count.
  if parts[0].strands == 1 and sheaf.strands != @total { return }
  size = parts[0].radius / @reach
  faded(pen, min((size - 0.15) * 25.0, (0.65 - size) * 8.0), () => {
    for label in @labels(parts, (text, type_size) => ink.tag_width(pen, text, type_size)) {
      ink.tag(pen, label.text, label.center, label.size, ink.dough)
    }
  })
}

// A label that's wider than its sheaf could reach its neighbor's, so a full sheaf then has a short
// one. Only the last part can be less than full, and that has every digit.
fn Shot.labels(self, parts: [Sheaf], width_of: fn(Str, F64) -> F64) -> List<SheafLabel> {
  var found = List<SheafLabel>()
  for part in parts {
    if @shade_of(part) == :uncounted { continue }
    (center, radius) = @locate(part) else continue
    (digits, size) = (part.strands.with_commas(), (radius * 0.24).clamp(11.0, 22.0))
    is_short = part.strands == parts[0].strands and width_of(digits, size) > 2.0 * radius
    text = if is_short { axis.short(part.strands) } else { digits }
    found.push(SheafLabel { text, center: center.plus(at(0.0, radius)), size })
  }

  found
}

// A sheaf takes its color from its last strand.
fn Shot.shade_of(self, sheaf: Sheaf) -> Shade {
  last = sheaf.before + sheaf.strands
  if last > @counted { :uncounted } else if last <= @guess { :guessed } else { :beyond_guess }
}

fn draw_strand_end(pen: Pen, center: Point, radius: F64, shade: Shade) {
  disc(pen, center, radius, shade.strand)
  if radius > zoomed_detail {
    disc(pen, center.minus(at(0.08, 0.1).times(radius)), radius * 0.74, "rgb(255 255 255 / 0.16)")
  }
}
