// That a player needn't scroll to see what matters, on screens of every size.
import test_tabs { css, wait }
import ./helpers/measuring { is_in_sight, misfits, screens }
import ./helpers/player { guess, play_bowl, start_game, start_lesson, watch }
import ./helpers/sights { out_of_sight, play_in_sight }

with test_tabs

test "every picture begins wholly in sight, and so does the slider, whatever the screen" {
  set_time_limit(8m)
  tab = start_game()

  // The last bowl and the bill get the shortest screen.
  shortest = (667, 331)
  for round, screen in screens.reversed() + [shortest] {
    tab.resize(screen.0, screen.1)
    if round > 0 { tab.click("Next bowl") }
    _ = play_in_sight(tab, screen, _ => {})
  }

  tab.click("See the bill")
  wait(250ms)
  expect out_of_sight(tab, shortest, [css("canvas"), css("h2")]) == []
}

test "each stop's question is in sight, and so is the cook again after it, whatever the screen" {
  set_time_limit(8m)
  tab = start_lesson()
  for round, screen in screens.reversed() {
    tab.resize(screen.0, screen.1)
    if round > 0 { tab.click("Next bowl") }
    expect play_in_sight(tab, screen, _ => {}) > 0
  }
}

test "after a reload, the way back fits and is in sight, and so is what it leads to" {
  set_time_limit(10m)
  tab = start_lesson()
  for round, screen in screens {
    tab.resize(screen.0, screen.1)
    if round > 0 { tab.click("Next bowl") }
    _ = play_in_sight(tab, screen, scene => {
      // A move starts again after a reload, so it would never end.
      if scene == :later_move { return }
      tab.reload()
      wait(500ms)
      expect out_of_sight(tab, screen, ["Back to bowl {round + 1}"]) == []
      tab.press("enter")
      wait(500ms)
    })
  }

  tab.click("Next bowl")
  tab.reload()
  expect tab.is_visible("Back to bowl 7") and misfits(tab) == []
}

test "on a phone that's held sideways, the count plays in sight" {
  set_time_limit(3m)
  tab = start_game()
  tab.resize(667, 331)
  _ = watch(tab)
  guess(tab, 1000)
  wait(1s)
  expect is_in_sight(tab, css("canvas"), 331)
}

test "on a phone that's held sideways, each routine starts with the whole cook in sight" {
  set_time_limit(3m)
  tab = start_game()
  tab.resize(844, 390)
  _ = play_bowl(tab, 10)
  tab.scroll_by(css("canvas"), 0.0, 400.0)
  expect tab.bounding_box(css("canvas")).y < 0.0
  tab.click("Next bowl")
  wait(1s)
  expect tab.bounding_box(css("canvas")).y >= 0.0
}
