import test_tabs { BrowserTab, TestColor, becomes_true, css, wait }
import ./art/geometry { Point, at }
import ./art/sheaves
import ./player { guess, start_game, ten, watch }

with test_tabs

fn is_dough(color: TestColor) -> Bool { color.r > 200 and color.g > 190 }

fn is_gold(color: TestColor) -> Bool { color.r > 200 and color.g > 150 and color.b < 130 }

fn is_teal(color: TestColor) -> Bool { color.r < 150 and color.g > 170 and color.b > 170 }

fn color_at(tab: BrowserTab, point: Point) -> TestColor {
  tab.color_at(css("canvas"), point.x, point.y)
}

test "the cook starts with as many strands as the page says" {
  set_time_limit(3m)
  tab = start_game()
  wait(500ms)

  // Count the strands that cross the cook's chest.
  box = tab.bounding_box(css("canvas"))
  column = List.filled_by(
    70,
    y => is_dough(tab.color_at(css("canvas"), box.width / 2.0, box.height / 2.0 + F64(y))),
  )
  strands = List.filled_by(69, y => column[y + 1] and not column[y]).count(is_edge => is_edge)
  expect tab.texts(css(".figure")) == ["Starting with {strands} strands"]
}

test "the close-up ends on every strand, with the guessed ones in their own color" {
  set_time_limit(3m)
  tab = start_game()
  truth = watch(tab).count()
  tab.resize(800, 800)
  guess(tab, ten)
  expect becomes_true(9s, () => tab.texts(css(".figure")) == [truth.with_commas()])
  wait(1s)

  box = tab.bounding_box(css("canvas"))
  scale = 0.46 * box.height / sheaves.whole(truth).radius
  var unopened: List<sheaves.Sheaf> = [sheaves.whole(truth)], colors = List<TestColor>()
  while unopened.pop() is some(sheaf) {
    unopened.append(sheaf.parts())
    place = at(box.width, box.height).times(0.5).plus(sheaf.center.times(scale))
    if sheaf.strands == 1 { colors.push(color_at(tab, place)) }
  }

  expect (colors.count(is_teal), colors.count(is_gold)) == (10, truth - 10)
}
