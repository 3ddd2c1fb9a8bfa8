import test_tabs { BrowserTab, TestColor, css, wait }
import ./player { start_game }

with test_tabs

fn is_dough(color: TestColor) -> Bool { color.r > 200 and color.g > 190 }

test "the cook starts with as many strands as the page says" {
  set_time_limit(3m)
  tab = start_game()
  wait(500ms)

  // Count the strands that cross the cook's chest.
  box = tab.bounding_box(css("canvas"))
  column = List.filled_by(
    70,
    y => is_dough(tab.color_at(css("canvas"), box.width / 2.0, box.height / 2.0 + F64(y))),
  )
  strands = List.filled_by(69, y => column[y + 1] and not column[y]).count(is_edge => is_edge)
  expect tab.texts(css(".figure")) == ["Starting with {strands} strands"]
}
