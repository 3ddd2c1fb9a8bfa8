// The slider, and the guesses that it gives.
import test_tabs { css, wait }
import ./helpers/reloading { at_question }
import ./rules/samples { with_cuts }

with test_tabs

test "a press on the resting thumb isn't a guess, but sliding away and back guesses 5" {
  set_time_limit(3m)
  tab = at_question(with_cuts(5))

  // The thumb is 30 pixels wide, on a slider that's 44 high.
  tab.point_at("Your guess", 15.0, 22.0)
  tab.pointer_down()
  tab.pointer_up()
  expect tab.texts(css(".figure")) == ["?"] and tab.is_disabled("Count them")

  tab.press("right")
  tab.press("left")
  expect tab.texts(css(".reading span")) == ["5", "a handful"]
  tab.click("Count them")
  expect tab.texts(css(".places")) == ["Zooming in on the cut end…"]
  wait(750ms)
  tab.click("Skip")
  expect tab.texts(css(".miss"))
    == ["That's 38× too low, for 2 points. It's as if each ×2 felt like ×1.09."]
}
