// That what the page shows can be seen, on screens of every size.
import test_tabs { css }
import ./player { play_bowl, start_game, thousand }

with test_tabs

test "the working shows every digit of a count over 100,000" {
  set_time_limit(5m)
  tab = start_game()
  while play_bowl(tab, thousand).count() < 100_000 { tab.click("Next bowl") }
  tab.resize(1280, 800)
  tab.click("Move by move")
  expect not tab.overflows_horizontally(css("td, td *"))
}
