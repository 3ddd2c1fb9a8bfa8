import test_tabs { css }
import ./player { play_bowl, start_game, thousand }

with test_tabs

test "a final score is kept even if the player leaves without seeing the bill" {
  set_time_limit(5m)
  tab = start_game()
  for round in 1..=7 {
    _ = play_bowl(tab, thousand)
    if round < 7 { tab.click("Next bowl") }
  }

  expect tab.texts(css(".score")) == ["248 points"]
  tab.reload()
  expect tab.stored(:local, "best-score") == "248"
}
