// Helpers that measure the page, on screens of every size.
import test_tabs { BrowserTab }

// Phones, upright and sideways, a tablet and a desktop.
pub const screens = [(320, 568), (375, 667), (667, 331), (844, 340), (730, 900), (1280, 800)]

pub fn is_in_sight(tab: BrowserTab, target: Str, window_height: Int) -> Bool {
  box = tab.bounding_box(target)
  box.y.round() >= 0.0 and (box.y + box.height).round() <= F64(window_height)
}

// What `find` finds on each screen. It leaves the window small, as that's quick to draw.
pub fn on_each_screen(tab: BrowserTab, find: fn() -> List<Text>) -> List<Text> {
  var found = List<Text>()
  for (width, height) in screens {
    tab.resize(width, height)
    found.append(find().map(fault => "{fault} at {width}×{height}"))
  }

  tab.resize(390, 700)
  found
}
