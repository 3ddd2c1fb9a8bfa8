import test_tabs { css, open_tab, wait }
import ./helpers/pixels { Stall, graph_color, is_dough, is_gold, is_teal }
import ./helpers/player { play_bowl, start_game }

with test_tabs

test "the cook starts with as many strands as the page says" {
  set_time_limit(3m)
  tab = start_game()
  wait(500ms)

  // Count the strands that cross the cook's chest.
  box = tab.bounding_box(css("canvas"))
  column = List.filled_by(
    70,
    y => is_dough(tab.color_at(css("canvas"), box.width / 2.0, box.height / 2.0 + F64(y))),
  )
  strands = List.filled_by(69, y => column[y + 1] and not column[y]).count(is_edge => is_edge)
  expect tab.texts(css(".figure")) == ["Starting with {strands} strands"]
}

test "the graph has the count and the gut after each move, on either scale" {
  set_time_limit(3m)
  tab = start_game()
  counts = play_bowl(tab, 100).counts
  expect counts == [3, 6, 12, 24, 48, 96, 192]
  expect tab.texts(css(".miss"))
    == ["That's 1.9× too low, for 52 points. It's as if each ×2 felt like ×1.79."]
  tab.resize(800, 1000)
  wait(2s)

  // The gut's line covers the count's until they've had a few moves in which to part.
  felt = [3, 5, 10, 17, 31, 56, 100]
  for column in 3..7 {
    expect is_gold(graph_color(tab, column, 7, F64(counts[column]) / 200.0))
    expect is_teal(graph_color(tab, column, 7, F64(felt[column]) / 200.0))
  }

  tab.click("Log scale")
  wait(500ms)
  for column in 1..7 {
    expect is_gold(graph_color(tab, column, 7, F64(counts[column]).log10() / 3.0))
    expect is_teal(graph_color(tab, column, 7, F64(felt[column]).log10() / 3.0))
  }
}

test "the cook acts out the move that's named, and what's tossed waits on the tray" {
  set_time_limit(3m)
  tab = open_tab("/")
  tab.set_frame_rate(10)
  var seen = List<Text>()
  for _ in 0..6 {
    // Each wait ends just before the middle of a move.
    wait(1700ms)
    var sights = tab.texts(css(".showing b"))
    if Stall(tab).has_noodles(180.0, 140.0, 192.0) { sights.push("air") }
    if Stall(tab).has_noodles(194.0, 480.0, 500.0) { sights.push("tray") }
    seen.push(sights.join(", "))
  }

  expect seen == ["Fold ×2", "Cut ×2", "Toss ÷2, air", "Thirds ×3, tray", "Join +, tray", ""]
}

test "on a phone that's held sideways, each routine starts with the whole cook in sight" {
  set_time_limit(3m)
  tab = start_game()
  tab.resize(844, 390)
  _ = play_bowl(tab, 10)
  tab.scroll_by(css("canvas"), 0.0, 400.0)
  expect tab.bounding_box(css("canvas")).y < 0.0
  tab.click("Next bowl")
  wait(1s)
  expect tab.bounding_box(css("canvas")).y >= 0.0
}
