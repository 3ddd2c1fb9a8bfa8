// Helpers that measure the page, on screens of every size.
import test_tabs { BrowserTab }

// Phones, upright and sideways, a tablet and a desktop.
pub const screens = [(320, 568), (375, 667), (667, 331), (844, 340), (730, 900), (1280, 800)]

pub fn is_in_sight(tab: BrowserTab, target: Str, window_height: Int) -> Bool {
  box = tab.bounding_box(target)
  box.y.round() >= 0.0 and (box.y + box.height).round() <= F64(window_height)
}
