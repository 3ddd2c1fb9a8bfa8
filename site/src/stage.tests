import test_tabs { BrowserTab, TestColor, becomes_true, css, wait }
import ./art/geometry { at }
import ./art/sheaves
import ./pixels { color_at, graph_color, is_gold, is_teal }
import ./player { guess, hundred, play_bowl, start_game, ten, watch }

with test_tabs

fn is_dough(color: TestColor) -> Bool { color.r > 200 and color.g > 190 }

test "the cook starts with as many strands as the page says" {
  set_time_limit(3m)
  tab = start_game()
  wait(500ms)

  // Count the strands that cross the cook's chest.
  box = tab.bounding_box(css("canvas"))
  column = List.filled_by(
    70,
    y => is_dough(tab.color_at(css("canvas"), box.width / 2.0, box.height / 2.0 + F64(y))),
  )
  strands = List.filled_by(69, y => column[y + 1] and not column[y]).count(is_edge => is_edge)
  expect tab.texts(css(".figure")) == ["Starting with {strands} strands"]
}

test "the close-up ends on every strand, with the guessed ones in their own color" {
  set_time_limit(3m)
  tab = start_game()
  truth = watch(tab).count()
  tab.resize(800, 800)
  guess(tab, ten)
  expect becomes_true(9s, () => tab.texts(css(".figure")) == [truth.with_commas()])
  wait(1s)

  box = tab.bounding_box(css("canvas"))
  scale = 0.46 * box.height / sheaves.whole(truth).radius
  var unopened: List<sheaves.Sheaf> = [sheaves.whole(truth)], colors = List<TestColor>()
  while unopened.pop() is some(sheaf) {
    unopened.append(sheaf.parts())
    place = at(box.width, box.height).times(0.5).plus(sheaf.center.times(scale))
    if sheaf.strands == 1 { colors.push(color_at(tab, place)) }
  }

  expect (colors.count(is_teal), colors.count(is_gold)) == (10, truth - 10)
}

test "the graph has the count and the gut after each move, on either scale" {
  set_time_limit(3m)
  tab = start_game()
  counts = play_bowl(tab, hundred).counts
  expect counts == [3, 6, 12, 24, 48, 96, 192]
  expect tab.texts(css(".miss"))
    == ["That's 1.9× too low, for 52 points. It's as if each ×2 felt like ×1.79."]
  tab.resize(800, 1000)
  wait(2s)

  // The gut's line covers the count's until they've had a few moves in which to part.
  felt = [3, 5, 10, 17, 31, 56, 100]
  for column in 3..7 {
    expect is_gold(graph_color(tab, column, 7, F64(counts[column]) / 200.0))
    expect is_teal(graph_color(tab, column, 7, F64(felt[column]) / 200.0))
  }

  tab.click("Log scale")
  wait(500ms)
  for column in 1..7 {
    expect is_gold(graph_color(tab, column, 7, F64(counts[column]).log10() / 3.0))
    expect is_teal(graph_color(tab, column, 7, F64(felt[column]).log10() / 3.0))
  }
}

test "with reduced motion, the count cuts straight to the first ten strands" {
  set_time_limit(3m)
  tab = start_game()
  tab.set_reduced_motion(true)
  _ = watch(tab)
  guess(tab, ten)
  wait(250ms)
  first_look = List.filled_by(30, x => color_at(tab, at(F64(x) * 12.0, 150.0)))
  wait(1500ms)
  expect List.filled_by(30, x => color_at(tab, at(F64(x) * 12.0, 150.0))) == first_look
}
