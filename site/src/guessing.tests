// The slider, and the guesses that it gives.
import test_tabs { css, wait }
import ./helpers/player { start_game, watch }
import ./helpers/reloading { at_question }
import ./rules/samples { with_cuts }

with test_tabs

test "a press on the resting thumb isn't a guess, but sliding away and back guesses 5" {
  set_time_limit(3m)
  tab = at_question(with_cuts(5))

  // The thumb is 30 pixels wide, on a slider that's 44 high.
  tab.point_at("Your guess", 15.0, 22.0)
  tab.pointer_down()
  tab.pointer_up()
  expect tab.texts(css(".figure")) == ["?"] and tab.is_disabled("Count them")

  tab.press("right")
  tab.press("left")
  expect tab.texts(css(".reading span")) == ["5", "a handful"]
  tab.click("Count them")
  expect tab.texts(css(".places")) == ["Zooming in on the cut end…"]
  wait(750ms)
  tab.click("Skip")
  expect tab.texts(css(".miss"))
    == ["That's 38× too low, for 2 points. It's as if each ×2 felt like ×1.09."]
}

test "the scale runs from a handful to millions" {
  set_time_limit(3m)
  tab = start_game()
  _ = watch(tab)
  tab.press("end")
  expect tab.texts(css(".reading span")) == ["10,000,000", "millions"]
  tab.press("home")
  expect tab.texts(css(".reading span")) == ["5", "a handful"]
}

test "a press on the scale, just above one of its marks, guesses what that mark says" {
  set_time_limit(3m)
  tab = start_game()
  _ = watch(tab)
  expect tab.texts(css(".marks span")) == ["10", "100", "1,000", "10k", "100k", "1M", "10M"]
  for (width, is_touched) in [(390, true), (1280, false)] {
    tab.resize(width, 800)
    slider = tab.bounding_box("Your guess")
    for index, mark in tab.bounding_boxes(css(".marks span")) {
      (x, y) = (mark.x + mark.width / 2.0 - slider.x, slider.height / 2.0)
      if is_touched {
        tab.finger_down("Your guess", x, y)
        tab.finger_up()
      } else {
        tab.point_at("Your guess", x, y)
        tab.pointer_down()
        tab.pointer_up()
      }

      strands = 10.pow(index + 1).with_commas()
      expect tab.texts(css(".figure")) == [strands]
      expect tab.attribute("Your guess", "aria-valuetext") == "{strands} strands"
    }
  }
}

test "a bowl can be played by keyboard, but Enter alone isn't a guess" {
  set_time_limit(3m)
  tab = start_game()
  _ = watch(tab)
  tab.press("enter")
  expect tab.is_focused("Your guess") and tab.is_disabled("Count them")
  tab.press("right")
  tab.press("enter")
  tab.press("enter")
  expect tab.is_visible("You guessed 6")
  for _ in 0..2 {
    wait(1s)
    tab.press("enter")
  }

  expect tab.is_visible("Bowl 2 of 7")
  _ = watch(tab)
  expect tab.value("Your guess") == "0" and tab.is_disabled("Count them")
}
