// That a player needn't scroll to see what matters, on screens of every size.
import test_tabs { becomes_true, css, wait }
import ./helpers/measuring { is_in_sight, misfits, screens }
import ./helpers/player {
  answer, guess, guess_and_skip, play_bowl, start_game, start_lesson, watch,
}

with test_tabs

test "every picture begins wholly in sight, and so does the slider, whatever the screen" {
  set_time_limit(8m)
  tab = start_game()
  var hidden = List<Text>()

  // The last bowl and the bill get the shortest screen.
  for round, (width, height) in screens.reversed() + [(667, 331)] {
    tab.resize(width, height)
    if round > 0 { tab.click("Next bowl") }
    wait(250ms)
    var checks: List<(Text, Bool)> = [("the cook", is_in_sight(tab, css("canvas"), height))]
    _ = watch(tab)
    checks.push(("the slider", is_in_sight(tab, "Your guess", height)))
    guess(tab, 1000)
    wait(750ms)
    checks.push(("the count", is_in_sight(tab, css("canvas"), height)))
    checks.push(("its total", is_in_sight(tab, css(".figure"), height)))
    tab.click("Skip")
    wait(750ms)
    checks.push(("the graph", is_in_sight(tab, css("canvas"), height)))
    checks.push(("the verdict", is_in_sight(tab, css("h2"), height)))
    for (sight, is_seen) in checks {
      if not is_seen { hidden.push("{sight} at {width}×{height}") }
    }
  }

  tab.click("See the bill")
  wait(250ms)
  expect hidden == []
  expect is_in_sight(tab, css("canvas"), 331) and is_in_sight(tab, css("h2"), 331)
}

test "each stop's question is in sight, and so is the cook again after it, whatever the screen" {
  set_time_limit(8m)
  tab = start_lesson()
  var hidden = List<Text>()
  for (width, height) in screens.reversed() {
    tab.resize(width, height)
    var seen = watch(tab)
    expect tab.is_visible("Carry on")
    loop {
      for sight in ["Your guess", css("#question"), css(".figure")] {
        if not is_in_sight(tab, sight, height) { hidden.push("{sight} at {width}×{height}") }
      }

      if tab.is_visible("Count them") { break }
      answer(tab, 1000)
      seen.watch_on(tab, 250, _ => {
        if not is_in_sight(tab, css("canvas"), height) {
          hidden.push("the cook at {width}×{height}")
        }
      })
    }

    guess_and_skip(tab, 1000)
    tab.click("Next bowl")
  }

  expect hidden == []
}

test "after a reload, the way back fits and is in sight, and so is what it leads to" {
  set_time_limit(8m)
  tab = start_lesson()
  var hidden = List<Text>()
  for round, (width, height) in screens {
    back = "Back to bowl {round + 1}"
    tab.resize(width, height)
    for step in 0..3 {
      sights: List<Text> = match step {
        0 => [css("canvas")]
        1 => {
          _ = watch(tab)
          ["Your guess", css("#question"), css(".figure")]
        }
        else => {
          while not tab.is_visible("Count them") {
            answer(tab, 1000)
            expect becomes_true(9s, () => tab.is_visible("Your guess"))
          }

          guess_and_skip(tab, 1000)
          [css("canvas"), css("h2")]
        }
      }

      tab.reload()
      wait(500ms)
      if not is_in_sight(tab, back, height) { hidden.push("{back} at {width}×{height}") }
      tab.press("enter")
      wait(500ms)
      for sight in sights {
        if not is_in_sight(tab, sight, height) { hidden.push("{sight} at {width}×{height}") }
      }
    }

    tab.click("Next bowl")
  }

  tab.reload()
  expect tab.is_visible("Back to bowl 7") and hidden + misfits(tab) == []
}

test "on a phone that's held sideways, the count plays in sight" {
  set_time_limit(3m)
  tab = start_game()
  tab.resize(667, 331)
  _ = watch(tab)
  guess(tab, 1000)
  wait(1s)
  expect is_in_sight(tab, css("canvas"), 331)
}

test "on a phone that's held sideways, each routine starts with the whole cook in sight" {
  set_time_limit(3m)
  tab = start_game()
  tab.resize(844, 390)
  _ = play_bowl(tab, 10)
  tab.scroll_by(css("canvas"), 0.0, 400.0)
  expect tab.bounding_box(css("canvas")).y < 0.0
  tab.click("Next bowl")
  wait(1s)
  expect tab.bounding_box(css("canvas")).y >= 0.0
}
