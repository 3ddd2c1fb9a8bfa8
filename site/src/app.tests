// An ordinary game, from its first routine to its bill.
import test_tabs { becomes_true, css, wait }
import ./helpers/expected { expected_points }
import ./helpers/player { go_on, play_bowl, start_game, watch }

with test_tabs

test "each bowl runs at its own pace, and is scored against what the called moves make" {
  set_time_limit(3m)
  tab = start_game()
  var score = 0
  for round in 1..=7 {
    expect tab.has_text(css(".course"), "Bowl {round} of 7")
    seen = play_bowl(tab, 1000)
    pace = [900, 800, 740, 680, 620, 560, 500][round - 1]
    expect (seen.move_time - seen.moves.size * pace).abs() < 250
    truth = seen.count()
    points = expected_points(1000, truth)
    score += points
    expect tab.texts(css("h2")) == ["{truth.with_commas()} noodles. You guessed 1,000."]
    expect tab.texts(css(".miss b")) == [points.with_noun("point", "points")]
    expect tab.texts(css(".bowls .served")).last() == "{points}"
    expect tab.texts(css(".score")) == ["{score} points"]
    expect tab.is_visible(css(".coming")) == (3 <= round < 7)
    go_on(tab, round)
  }

  // The second click of a double click doesn't throw the bill away.
  tab.click("Play again")
  expect tab.has_text(css("h2"), "{score} of 700.")
  wait(750ms)
  tab.click("Play again")
  expect tab.texts(css(".score")) == ["0 points"] and tab.is_visible("Bowl 1 of 7")
}

test "the cook waits while the tab is hidden" {
  set_time_limit(3m)
  tab = start_game()
  expect becomes_true(5s, () => tab.texts(css(".figure"))[0].starts_with("1. "))
  tab.hide()
  wait(1m)
  tab.show()
  wait(250ms)
  expect tab.texts(css(".figure"))[0].starts_with("1. ")
}

test "clicking and typing at random breaks nothing" {
  set_time_limit(5m)
  tab = start_game()
  _ = watch(tab)
  tab.run_random_steps(40)
}
