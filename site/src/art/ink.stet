// The colors and the simple marks that every picture is made of.
import browser
import math { tau }
import ../audience { Audience, Label, Mark, Stroke }
import ./geometry { Area, Point, at }

pub type Pen = CanvasRenderingContext2D

// The canvas's size, in CSS pixels.
pub data Frame { width: F64, height: F64 }

// These match the variables in style.css.
pub const night = "#14121f"
pub const dough = "#fbeecb"
pub const faint = "#b4abc4"
pub const gold = "#ffc24b"
pub const teal = "#6fd8d0"

const veil = "rgb(20 18 31 / 0.85)"

// Whether the audience has asked for this picture's lines and dots.
var is_followed = false
var marks = List<Mark>()

// Runs `draw`, and then tells the audience what it drew.
pub fn picture(draw: fn()) {
  (@is_followed, @marks) = (Audience.wants_strokes(), [])
  draw()
  Audience.see(@marks)
}

pub fn heading_font(size: F64) -> Text {
  "700 {size}px 'Iowan Old Style', 'Palatino Linotype', Palatino, serif"
}

pub fn label_font(size: F64) -> Text { "600 {size}px system-ui, sans-serif" }

pub fn oval(pen: Pen, center: Point, across: F64, down: F64, color: Str) {
  pen.fill_style = color
  pen.begin_path()
  pen.ellipse(center.x, center.y, across, down, 0, 0, tau)
  pen.fill()
}

pub fn disc(pen: Pen, center: Point, radius: F64, color: Str) {
  oval(pen, center, radius, radius, color)
  if @is_followed {
    @marks.push(:stroke(Stroke { points: [center], width: 2.0 * radius, color }))
  }
}

pub fn slab(pen: Pen, corner: Point, width: F64, height: F64, color: Str, rounding: F64 = 0.0) {
  pen.fill_style = color
  pen.begin_path()
  pen.round_rect(corner.x, corner.y, width, height, rounding)
  pen.fill()
}

// `tint` is a color's red, green and blue, as in "255 160 80".
pub fn glow(pen: Pen, center: Point, radius: F64, tint: Str, strength: F64) {
  light = pen.create_radial_gradient(center.x, center.y, 0, center.x, center.y, radius)
  light.add_color_stop(0, "rgb({tint} / {strength.to_fixed(3)})")
  light.add_color_stop(1, "rgb({tint} / 0)")
  pen.fill_style = light
  pen.fill_rect(center.x - radius, center.y - radius, 2.0 * radius, 2.0 * radius)
}

pub fn line(pen: Pen, points: [Point], width: F64, color: Str) {
  pen.stroke_style = color
  pen.line_width = width
  outline(pen, points)
  pen.stroke()
  if @is_followed { @marks.push(:stroke(Stroke { points, width, color })) }
}

pub fn shape(pen: Pen, points: [Point], color: Str) {
  pen.fill_style = color
  outline(pen, points)
  pen.fill()
}

fn outline(pen: Pen, points: [Point]) {
  pen.begin_path()
  for point in points { pen.line_to(point.x, point.y) }
}

pub fn write(
  pen: Pen,
  text: Str,
  place: Point,
  font: Str,
  color: Str,
  align: CanvasTextAlign = :center,
) {
  pen.font = font
  pen.fill_style = color
  pen.text_align = align
  pen.text_baseline = :middle
  pen.fill_text(text, place.x, place.y)
  @marks.push(:words(Label { text, place, area: area_of(pen.measure_text(text), place), color }))
}

fn area_of(letters: TextMetrics, place: Point) -> Area {
  (left, ascent) = (letters.actual_bounding_box_left, letters.actual_bounding_box_ascent)
  Area {
    corner: place.minus(at(left, ascent)),
    width: left + letters.actual_bounding_box_right,
    height: ascent + letters.actual_bounding_box_descent,
  }
}

fn pill(pen: Pen, corner: Point, width: F64, height: F64) {
  slab(pen, corner, width, height, veil, rounding: height / 2.0)
  @marks.push(:backing(Area { corner, width, height }))
}

// Words on a dark pill, which can be read over anything.
pub fn tag(pen: Pen, text: Str, center: Point, size: F64, color: Str) {
  width = tag_width(pen, text, size)
  corner = center.minus(at(width / 2.0, size * 0.8))
  pill(pen, corner, width, size * 1.5)
  write(pen, text, center, label_font(size), color)
}

pub fn tag_width(pen: Pen, text: Str, size: F64) -> F64 {
  text_width(pen, text, label_font(size)) + size
}

// One line of a picture's key, which says what a color means.
pub fn key(pen: Pen, text: Str, corner: Point, color: Str) {
  font = label_font(13.0)
  pill(pen, corner, text_width(pen, text, font) + 40.0, 28.0)
  disc(pen, corner.plus(at(15.0, 14.0)), 5.0, color)
  write(pen, text, corner.plus(at(28.0, 15.0)), font, color, align: :left)
}

pub fn text_width(pen: Pen, text: Str, font: Str) -> F64 {
  pen.font = font
  pen.measure_text(text).width
}

// Runs `draw` with the origin moved to `place`, and then puts the pen back as it was.
pub fn placed(pen: Pen, place: Point, draw: fn(), scale: F64 = 1.0, turn: F64 = 0.0) {
  pen.save()
  pen.translate(place.x, place.y)
  pen.rotate(turn)
  pen.scale(scale, scale)
  draw()
  pen.restore()
}

pub fn faded(pen: Pen, opacity: F64, draw: fn()) {
  if opacity <= 0.0 { return }
  before = pen.global_alpha
  pen.global_alpha = before * min(opacity, 1.0)
  draw()
  pen.global_alpha = before
}
