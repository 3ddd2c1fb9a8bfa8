// A lesson's stops, and what it scores.
import test_tabs { css, wait }
import ./audience { Audience }
import ./helpers/player {
  Seen, all_or_nothing, go_on, guess_and_skip, open_small_tab, start_lesson, watch, watch_lesson,
}
import ./helpers/spectator { Memory, Spectator, words }
import ./rules/scale

with test_tabs

test "a stop waits for the slider, takes one guess, and goes on a second later"
    with Audience, Memory = Spectator() {
  set_time_limit(3m)
  tab = open_small_tab()
  tab.press("tab")
  tab.press("enter")
  expect watch(tab).counts == [3, 6, 12, 24, 48, 96]
  expect Memory.new_notes().size == 10
  wait(1m)
  tab.press("enter")
  expect tab.texts(css("h2")) == ["How many so far?"] and words() == ["?", "strands"]
  expect tab.is_focused("Your guess") and tab.is_disabled("Carry on")
  expect tab.value("Your guess") == "0" and tab.count(css(".reminder")) == 0

  tab.set_frame_rate(20)
  wait(250ms)
  tab.press("right")
  tab.press("enter")
  tab.press("enter")
  var calls = List<Text>()
  for _ in 0..48 {
    calls.push(tab.texts(css(".figure"))[0])
    if calls.last() == "Carrying on…" {
      expect words() == ["?", "strands"] and Memory.new_notes().is_empty()
    }

    wait(50ms)
  }

  expect calls
    == List<Text>.filled(20, "Carrying on…")
      + List<Text>.filled(18, "6. Fold")
      + List<Text>.filled(8, "Done!")
      + ["?", "?"]
  expect Memory.new_notes().size == 2
  expect tab.texts(css("h2, .reminder")) == ["How many noodles now?", "Last time you said 6."]
  expect tab.value("Your guess") == "0" and tab.is_disabled("Count them")
}

test "a lesson can be begun, and a stop answered, by touch or by mouse" {
  set_time_limit(3m)
  is_touched = each(true, false)
  tab = open_small_tab()
  if is_touched { tab.tap("Take a lesson") } else { tab.double_click("Take a lesson") }
  var seen = watch(tab)
  (slider, mark) = (tab.bounding_box("Your guess"), tab.bounding_boxes(css(".marks span"))[1])
  x = mark.x + mark.width / 2.0 - slider.x
  if is_touched {
    tab.finger_down("Your guess", x, 22.0)
    tab.finger_up()
    tab.tap("Carry on")
  } else {
    tab.point_at("Your guess", x, 22.0)
    tab.pointer_down()
    tab.pointer_up()
    tab.double_click("Carry on")
  }

  seen.watch_on(tab, 250, _ => {})
  expect seen.count() == 192 and tab.is_visible("Last time you said 100.")
}

// What a question's panel should say, and no more, before the slider is moved.
fn question(seen: Seen, is_final: Bool) -> List<Text> {
  (heading, worth) = if is_final {
    ("How many noodles now?", "Guess double or half, and you get 50 of 100 points.")
  } else {
    ("How many so far?", "This guess isn't scored.")
  }

  var hint = "Only those in hand count. {worth}"
  if seen.answers.last() is some((_, said)) {
    hint.add(" Last time you said {said.with_commas()}.")
  }

  [heading, hint, "?", "slide to guess"]
}

test "a lesson stops where it should, gives nothing away, and scores only its final guesses"
    with Audience, Memory = Spectator() {
  set_time_limit(8m)
  tab = start_lesson()
  tab.store(:local, "best-score", "300")
  var score = 0
  for round in 1..=7 {
    seen = watch_lesson(tab, so_far => {
      expect tab.texts(css("#question > *, .reading span")) == question(so_far, false)
      expect tab.value("Your guess") == "0" and tab.is_focused("Your guess")
      expect words() == ["?", "strands"]
      expect tab.texts(css(".score")) == ["{score} points"]

      // Each answer differs from the last, so that the reminder has to keep up.
      scale.guesses[5 + 4 * so_far.moves.size + round]
    })

    fifths = List.filled_by((seen.moves.size - 1) / 5, i => 5 * (i + 1))
    expect seen.answers.map(given => given.0) == fifths.filter(moves => seen.counts[moves] >= 5)
    expect tab.texts(css("#question > *, .reading span")) == question(seen, true)
    guess_and_skip(tab, all_or_nothing(seen.count(), round <= 5))
    if round <= 5 { score += 100 }
    go_on(tab, round)
  }

  expect tab.texts(css("#bill > *")) == [
    "500 of 700. Noodle chef.",
    "On a typical bowl, your gut leaned neither high nor low.",
    "Lessons don't count toward your best game.",
  ]
  expect tab.texts(css(".troubles h3")) == ["Average miss on stretches with each move"]
  tab.click("Copy result")
  expect tab.copied()
    == "How Many Noodles Now (lesson): 500 of 700, Noodle chef\n{"🍜100 ".repeat(5)}🍜0 🍜0"

  // "Play again" is an ordinary game, which has to beat the 300 and not the 500.
  wait(750ms)
  tab.click("Play again")
  for round in 1..=7 {
    count = watch(tab).count()
    expect tab.texts(css("h2, .reminder")) == ["How many noodles now?"]
    guess_and_skip(tab, all_or_nothing(count, round <= 2))
    go_on(tab, round)
  }

  expect tab.has_text(css("h2"), "200 of 700.") and tab.is_visible("Your best game is 300.")
  expect tab.stored(:local, "best-score") == "300"

  // The second click of a double click doesn't throw the bill away.
  tab.click("Take a lesson")
  wait(750ms)
  tab.click("Take a lesson")
  expect watch(tab).moves.size == 5 and tab.is_visible("How many so far?")
}

test "clicking and typing at random breaks nothing in a lesson" {
  set_time_limit(5m)
  tab = start_lesson()
  _ = watch(tab)
  tab.run_random_steps(40)
  expect tab.is_visible("Sound")
}
