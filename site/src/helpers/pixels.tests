// Helpers that read the canvas.
import test_tabs { BoundingBox, BrowserTab, TestColor, css, wait }
import ../art/geometry { Area, Point, at, is_on_canvas }
import ./spectator { Memory, words_under }

pub fn is_dough(color: TestColor) -> Bool { color.r > 200 and color.g > 190 }

pub fn is_gold(color: TestColor) -> Bool { color.r > 200 and color.g > 150 and color.b < 130 }

pub fn is_teal(color: TestColor) -> Bool { color.r < 150 and color.g > 170 and color.b > 170 }

// Gold, teal, or the blend where they meet.
pub fn is_bright(color: TestColor) -> Bool { color.g > 150 }

pub fn color_at(tab: BrowserTab, point: Point) -> TestColor {
  tab.color_at(css("canvas"), point.x, point.y)
}

// The point that's `height` of the way up one of a graph's columns.
pub fn graph_point(tab: BrowserTab, column: Int, columns: Int, height: F64) -> Point {
  box = tab.bounding_box(css("canvas"))
  x = 56.0 + (F64(column) + 0.5) * (box.width - 76.0) / F64(columns)
  at(x, box.height - 44.0 - height * (box.height - 140.0))
}

pub fn graph_color(tab: BrowserTab, column: Int, columns: Int, height: F64) -> TestColor {
  color_at(tab, graph_point(tab, column, columns, height))
}

// The canvas, measured in the stall's own units.
pub data Stall { tab: BrowserTab, box: BoundingBox }

pub fn Stall.new(tab: BrowserTab) -> Stall { Stall { tab, box: tab.bounding_box(css("canvas")) } }

fn Stall.point(self, x: F64, y: F64) -> Point {
  at(@box.width / 2.0, 0.0).plus(at(x, y).times(@box.height / 560.0))
}

pub fn Stall.color(self, x: F64, y: F64) -> TestColor { color_at(@tab, @point(x, y)) }

// Whether any noodles cross an upright line, which is looked at in every pixel.
pub fn Stall.has_noodles(self, x: F64, top: F64, bottom: F64) -> Bool {
  start = @point(x, top)
  pixels = 1 + (@point(x, bottom).y - start.y).to_int_clamped()
  List.filled_by(pixels, down => color_at(@tab, start.plus(at(0.0, F64(down))))).any(is_dough)
}

// Where the "Log scale" switch lies on the canvas, if it's showing.
pub fn switch_area(tab: BrowserTab) -> Area? {
  if tab.count(css("#stage label")) == 0 { return none }
  (canvas, switch) = (tab.bounding_box(css("canvas")), tab.bounding_box(css("#stage label")))
  corner = at(switch.x - canvas.x, switch.y - canvas.y)
  Area { corner, width: switch.width, height: switch.height }
}

// The words in the next picture that are under anything, or run off the canvas.
pub fn unreadable_words(tab: BrowserTab) -> List<Text> {
  Memory.set_following(true)
  wait(250ms)
  Memory.set_following(false)
  if Memory.strokes().is_empty() { panic("every picture has lines or dots") }
  canvas = tab.bounding_box(css("canvas"))
  var words = Memory.covered_words()
  for label in Memory.labels() {
    if not is_on_canvas(label.area, canvas.width, canvas.height) { words.push(label.text) }
  }

  if switch_area(tab) is some(switch) { words.append(words_under(Memory.labels(), switch)) }

  words
}
