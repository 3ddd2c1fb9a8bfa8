// That each panel has room for its words and buttons, on screens of every size.
import test_tabs { open_tab, wait }
import ./helpers/measuring { misfits }
import ./helpers/player {
  go_on, guess_and_skip, slide_to, start_game, start_lesson, watch, watch_lesson,
}

with test_tabs

test "the welcome's words and buttons fit every screen" {
  set_time_limit(3m)
  expect misfits(open_tab("/")) == []
}

test "the words and buttons fit at every point in a game, even with the longest guesses" {
  set_time_limit(8m)
  tab = start_game()
  for round in 1..=7 {
    expect misfits(tab) == []
    _ = watch(tab)
    slide_to(tab, 10_000_000)
    expect misfits(tab) == []
    tab.click("Count them")
    wait(750ms)
    expect misfits(tab) == []
    tab.click("Skip")
    wait(750ms)
    expect misfits(tab) == []
    go_on(tab, round)
  }

  expect misfits(tab) == []
}

test "the words and buttons fit at every point in a lesson, even with the longest guesses" {
  set_time_limit(10m)
  tab = start_lesson()
  for round in 1..=7 {
    _ = watch_lesson(tab, seen => {
      if seen.answers.size == 1 and round == 3 { expect misfits(tab) == [] }
      10_000_000
    })

    slide_to(tab, 10_000_000)
    expect misfits(tab) == []
    guess_and_skip(tab, 10_000_000)
    expect misfits(tab) == []
    go_on(tab, round)
  }

  expect misfits(tab) == []
}
