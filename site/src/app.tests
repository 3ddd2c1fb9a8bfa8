import test_tabs { becomes_true, css, open_tab, wait }
import ./helpers/expected { expected_points, expected_trouble }
import ./helpers/pixels { graph_color, is_gold, is_teal }
import ./helpers/player { Seen, go_on, play_bowl, start_game, watch }

with test_tabs

test "each bowl runs at its own pace, and is scored against what the called moves make" {
  set_time_limit(3m)
  tab = start_game()
  var score = 0
  for round in 1..=7 {
    expect tab.has_text(css(".course"), "Bowl {round} of 7")
    seen = play_bowl(tab, 1000)
    pace = [900, 800, 740, 680, 620, 560, 500][round - 1]
    expect (seen.move_time - seen.moves.size * pace).abs() < 250
    truth = seen.count()
    points = expected_points(1000, truth)
    score += points
    expect tab.texts(css("h2")) == ["{truth.with_commas()} noodles. You guessed 1,000."]
    expect tab.texts(css(".miss b")) == [points.with_noun("point", "points")]
    expect tab.texts(css(".bowls .served")).last() == "{points}"
    expect tab.texts(css(".score")) == ["{score} points"]
    expect tab.is_visible(css(".coming")) == (3 <= round < 7)
    go_on(tab, round)
  }

  // The second click of a double click doesn't throw the bill away.
  tab.click("Play again")
  expect tab.has_text(css("h2"), "{score} of 700.")
  wait(750ms)
  tab.click("Play again")
  expect tab.texts(css(".score")) == ["0 points"] and tab.is_visible("Bowl 1 of 7")
}

test "the scale runs from a handful to millions" {
  set_time_limit(3m)
  tab = start_game()
  _ = watch(tab)
  tab.press("end")
  expect tab.texts(css(".reading span")) == ["10,000,000", "millions"]
  tab.press("home")
  expect tab.texts(css(".reading span")) == ["5", "a handful"]
}

test "a press on the scale, just above one of its marks, guesses what that mark says" {
  set_time_limit(3m)
  tab = start_game()
  _ = watch(tab)
  expect tab.texts(css(".marks span")) == ["10", "100", "1,000", "10k", "100k", "1M", "10M"]
  for (width, is_touched) in [(390, true), (1280, false)] {
    tab.resize(width, 800)
    slider = tab.bounding_box("Your guess")
    for index, mark in tab.bounding_boxes(css(".marks span")) {
      (x, y) = (mark.x + mark.width / 2.0 - slider.x, slider.height / 2.0)
      if is_touched {
        tab.finger_down("Your guess", x, y)
        tab.finger_up()
      } else {
        tab.point_at("Your guess", x, y)
        tab.pointer_down()
        tab.pointer_up()
      }

      strands = 10.pow(index + 1).with_commas()
      expect tab.texts(css(".figure")) == [strands]
      expect tab.attribute("Your guess", "aria-valuetext") == "{strands} strands"
    }
  }
}

test "a bowl can be played by keyboard, but Enter alone isn't a guess" {
  set_time_limit(3m)
  tab = start_game()
  _ = watch(tab)
  tab.press("enter")
  expect tab.is_focused("Your guess") and tab.is_disabled("Count them")
  tab.press("right")
  tab.press("enter")
  tab.press("enter")
  expect tab.is_visible("You guessed 6")
  for _ in 0..2 {
    wait(1s)
    tab.press("enter")
  }

  expect tab.is_visible("Bowl 2 of 7")
  _ = watch(tab)
  expect tab.value("Your guess") == "0" and tab.is_disabled("Count them")
}

test "a wild miss on the bowl with thirds brings more thirds" {
  set_time_limit(3m)
  tab = start_game()
  for guessed in [100, 10_000_000] {
    _ = play_bowl(tab, guessed)
    expect tab.count(css(".coming")) == 0
    tab.click("Next bowl")
  }

  _ = play_bowl(tab, 1000)
  expect tab.has_text(css(".coming"), "slipped on folds in thirds")
  tab.click("Next bowl")
  expect tab.is_visible("Bowl 4 of 7, with extra folds in thirds")
  moves = play_bowl(tab, 10).moves
  expect moves.count(move => move == "Thirds") * 3 > moves.size
}

test "the cook waits while the tab is hidden" {
  set_time_limit(3m)
  tab = start_game()
  expect becomes_true(5s, () => tab.texts(css(".figure"))[0].starts_with("1. "))
  tab.hide()
  wait(1m)
  tab.show()
  wait(250ms)
  expect tab.texts(css(".figure"))[0].starts_with("1. ")
}

test "the bill adds up the game, graphs it, and keeps the best score" {
  set_time_limit(5m)
  tab = start_game()
  earlier_best = each(1, 650)
  tab.store(:local, "best-score", "{earlier_best}")
  var bowls = List<Seen>()
  for round in 1..=7 {
    bowls.push(play_bowl(tab, 10))
    go_on(tab, round)
  }

  points = bowls.map(seen => expected_points(10, seen.count()))
  expect tab.texts(css("h2")) == ["{points.sum()} of 700. Dishwasher."]
  expect tab.has_text(css("#bill"), "behind the noodles")
  expect tab.is_visible("Your best game is {max(points.sum(), earlier_best)}.")
  expect tab.stored(:local, "best-score") == "{max(points.sum(), earlier_best)}"
  for move in ["Fold", "Cut", "Thirds", "Toss", "Join"] {
    trouble = expected_trouble(bowls.map(seen => (seen, 10)), move)
    expect tab.texts(css(".troubles li"))
      .has("{move} {trouble.round().to_int_clamped().with_commas()}× off")
  }

  expect not tab.overflows_horizontally(css("html"))
  tab.click("Copy result")
  expect tab.copied()
    == "How Many Noodles Now: {points.sum()} of 700, Dishwasher\n{points.map(won => "🍜{won}").join(" ")}"

  tab.resize(900, 900)
  wait(500ms)
  for column, seen in bowls {
    expect is_gold(graph_color(tab, column, 7, F64(seen.count()).log10() / 7.0))
    expect is_teal(graph_color(tab, column, 7, 1.0 / 7.0))
  }
}

test "the sound stays off after a reload" {
  tab = open_tab("/")
  expect tab.attribute("Sound", "aria-pressed") == "true"
  tab.click("Sound")
  tab.reload()
  expect tab.attribute("Sound", "aria-pressed") == "false"
}

test "clicking and typing at random breaks nothing" {
  set_time_limit(5m)
  tab = start_game()
  _ = watch(tab)
  tab.run_random_steps(40)
}
