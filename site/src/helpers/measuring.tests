// Helpers that measure the page, on screens of every size.
import test_tabs { BoundingBox, BrowserTab, css }

// Phones, upright and sideways, a tablet and a desktop.
pub const screens = [(320, 568), (375, 667), (667, 331), (844, 340), (730, 900), (1280, 800)]

pub fn is_in_sight(tab: BrowserTab, target: Str, window_height: Int) -> Bool {
  box = tab.bounding_box(target)
  box.y.round() >= 0.0 and (box.y + box.height).round() <= F64(window_height)
}

// What `find` finds on each screen. It leaves the window small, as that's quick to draw.
pub fn on_each_screen(tab: BrowserTab, find: fn() -> List<Text>) -> List<Text> {
  var found = List<Text>()
  for (width, height) in screens {
    tab.resize(width, height)
    found.append(find().map(fault => "{fault} at {width}×{height}"))
  }

  tab.resize(390, 700)
  found
}

// The least padding that app.css gives the panel below the picture, in pixels. Its top has the
// least in a short window, and its bottom and its sides have the least in the phone's layout.
const top_padding = 8.0
const bottom_padding = 14.4
const widest_phone = 720.0

fn side_padding(page_width: F64) -> F64 {
  if page_width <= widest_phone { 16.0 } else { 28.0 }
}

// What's inside the padding of the dialog, which may scroll, or else of the panel below the
// picture.
fn room_for_buttons(tab: BrowserTab, panel: Str) -> BoundingBox {
  if panel == "dialog" { return tab.bounding_box(css("dialog .panel")) }
  BoundingBox { x, y, width, height } = tab.bounding_box(css(panel))
  side = side_padding(tab.bounding_box(css("html")).width)
  BoundingBox {
    x: x + side,
    y: y + top_padding,
    width: width - 2.0 * side,
    height: height - top_padding - bottom_padding,
  }
}

fn stray_buttons(tab: BrowserTab) -> List<Text> {
  panel = if tab.count(css("dialog")) > 0 { "dialog" } else { ".dock" }
  names = tab.texts(css("{panel} button"))
  if names.is_empty() { return [] }
  room = room_for_buttons(tab, panel)
  var found = List<Text>()
  for index, box in tab.bounding_boxes(css("{panel} button")) {
    is_inside = -0.1 <= box.x - room.x <= room.width - box.width + 0.1
      and -0.1 <= box.y - room.y <= room.height - box.height + 0.1
    if not is_inside { found.push("{names[index]} strays") }
  }

  found
}

// Nothing that holds words is too narrow for them, nothing has to be scrolled sideways, and every
// button is inside its panel's padding.
pub fn misfits(tab: BrowserTab) -> List<Text> {
  holders = css("html, main, h1, h2, h3, p, li, button, label, dialog, :has(> table), table *")
  on_each_screen(tab, () => {
    var faults = stray_buttons(tab)
    if tab.overflows_horizontally(holders) { faults.push("words are cut") }
    faults
  })
}
