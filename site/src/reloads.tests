// Resuming a game after the page is reloaded.
import test_tabs { BrowserTab, becomes_true, css, wait }
import ./audience { Audience }
import ./helpers/player {
  all_or_nothing, answer, go_on, guess, guess_and_skip, open_small_tab, play_bowl, play_lesson_bowl,
  play_to_review, slide_to, start_game, start_lesson, watch, watch_lesson,
}
import ./helpers/reloading {
  has_plain_welcome, is_a_lessons_review, offers, open_kept, reload_and_resume,
}
import ./helpers/spectator { Memory, Spectator }
import ./rules/bowl { Bowl }
import ./rules/game { kept_at }
import ./rules/samples { taught, with_a_toss, with_cuts, with_thirds }

with test_tabs

// Opens a tab at the start of a third bowl that makes 200, after these two.
fn after_two_bowls(first: Bowl, second: Bowl) -> BrowserTab {
  third = Bowl { ..with_a_toss(5), is_lesson: first.is_lesson }
  open_kept(kept_at(:watching, [first, second], third), 3)
}

test "a game comes back at its review, with its points and the special that it has earned" {
  set_time_limit(3m)
  tab = after_two_bowls(with_cuts(100), with_thirds(300))
  _ = play_bowl(tab, 25)
  reload_and_resume(tab, 3)
  expect tab.texts(css(".bowls .served, .score")) == ["52", "100", "12", "164 points"]
  expect tab.texts(css("h2, .coming")) == [
    "200 noodles. You guessed 25.",
    "Across your bowls so far, you've slipped on tosses. Expect more of them.",
  ]

  wait(750ms)
  tab.click("Next bowl")
  expect tab.is_visible("Bowl 4 of 7, with extra tosses")
}

test "a lesson comes back as a lesson, with the guesses at its stops" {
  set_time_limit(3m)
  tab = after_two_bowls(taught([90], with_cuts(100)), taught([], with_thirds(300)))
  _ = play_lesson_bowl(tab, [40, 25])
  tab.reload()
  tab.press("enter")
  expect tab.texts(css(".miss")) == [
    "That's 8.0× too low, for 12 points. You slipped most on moves 6 to 8. "
      + "The noodles went from 40 to 200, and your gut from 40 to 25.",
  ]

  tab.click("Move by move")
  expect tab.texts(css("tbody tr > :nth-child(4)"))
    == ["5", "10", "20", "10", "20", "★ 40", "25", "25", "★ 25"]
  tab.click("Close")
  wait(750ms)
  tab.click("Next bowl")
  expect tab.is_visible("Bowl 4 of 7, with extra joins")
  _ = watch(tab)
  expect tab.is_visible("How many so far?")
}

test "a kept game waits through more reloads, and nothing of it shows until it's asked for" {
  set_time_limit(3m)
  tab = start_game()
  play_to_review(tab, 2)
  review = tab.screen()
  tab.reload()
  wait(1m)
  expect tab.count(css(".progress, #stage label")) == 0
  reload_and_resume(tab, 2)
  expect tab.screen() == review
}

test "Log scale lasts from bowl to bowl, but a reload turns it off and closes the working" {
  set_time_limit(3m)
  tab = start_game()
  play_to_review(tab, 1)
  tab.click("Log scale")
  tab.click("Next bowl")
  _ = play_bowl(tab, 1000)
  expect tab.is_checked("Log scale")
  tab.click("Move by move")
  expect tab.count(css("dialog")) == 1
  reload_and_resume(tab, 2)
  expect not tab.is_checked("Log scale") and tab.count(css("dialog")) == 0
}

// Plays for exactly 400 points, and returns all that each review and the bill showed.
fn play_for_400(tab: BrowserTab, is_reloaded: Bool) -> List<Text> {
  var shown = List<Text>()
  for round in 1..=7 {
    guess_and_skip(tab, all_or_nothing(watch(tab).count(), round % 2 == 1))
    if is_reloaded { reload_and_resume(tab, round) }
    wait(750ms)
    shown.push(tab.screen())
    go_on(tab, round)
  }

  shown + [tab.screen()]
}

test "a game that's reloaded at every review has the same routines, bill and best score" {
  set_time_limit(8m)
  tab = start_game()
  tab.store(:local, "best-score", "300")
  opening = tab.stored(:session, "game")
  shown = play_for_400(tab, true)
  expect tab.has_text(css("h2"), "400 of 700.") and tab.is_visible("Your best game is 400.")
  tab.reload()
  expect has_plain_welcome(tab)

  // The same game is played again from its opening, with no further reload.
  tab.store(:local, "best-score", "300")
  tab.store(:session, "game", opening)
  reload_and_resume(tab, 1)
  expect play_for_400(tab, false) == shown

  // The game that's begun from a bill is kept in its turn.
  wait(750ms)
  tab.click("Play again")
  reload_and_resume(tab, 1)
  expect tab.texts(css(".score")) == ["0 points"]
}

test "beginning afresh puts an end to the game that was kept" {
  set_time_limit(5m)
  tab = start_game()
  play_to_review(tab, 5)
  tab.reload()
  expect offers(tab, 5)
  tab.click("Take a lesson")
  expect tab.texts(css(".score, .course")) == ["0 points", "Bowl 1 of 7"]
  _ = watch_lesson(tab, _ => 100)
  guess_and_skip(tab, 10_000_000)
  reload_and_resume(tab, 1)
  expect is_a_lessons_review(tab)

  // The lesson is gone at once, before the new game has a bowl.
  tab.reload()
  tab.click("Start cooking")
  reload_and_resume(tab, 1)
  expect tab.texts(css(".bowls .served, .course")) == ["Bowl 1 of 7"]
  _ = play_bowl(tab, 10_000_000)
  expect not is_a_lessons_review(tab)
}

test "each tab keeps its own game, and a new one has none" {
  set_time_limit(5m)
  first = start_game()
  play_to_review(first, 2)
  second = open_small_tab()
  expect has_plain_welcome(second)
  second.reload()
  expect has_plain_welcome(second)
  second.click("Take a lesson")
  _ = watch_lesson(second, _ => 100)
  guess_and_skip(second, 10_000_000)
  reviews = [first.screen(), second.screen()]
  for tab in [first, second] { tab.reload() }
  expect offers(first, 2) and offers(second, 1)
  first.click("Back to bowl 2")
  second.click("Back to bowl 1")
  expect [first.screen(), second.screen()] == reviews
  expect is_a_lessons_review(second) and not is_a_lessons_review(first)
}

test "if what was kept can't be read, the welcome is the plain one" {
  set_time_limit(3m)
  tab = start_game()
  play_to_review(tab, 1)
  text = tab.stored(:session, "game") else panic("nothing was kept")
  for damaged in ["noodles", text.replace(`"held":192`, `"held":1000`)] {
    tab.store(:session, "game", damaged)
    tab.reload()
    expect has_plain_welcome(tab)
    tab.click("Start cooking")
    expect tab.is_visible("Bowl 1 of 7")
  }
}

test "a routine goes on from the move that was showing, which gets its whole time" {
  set_time_limit(3m)
  tab = start_game()
  expect becomes_true(9s, () => tab.texts(css(".figure")) == ["5. Fold"])
  wait(500ms)
  tab.reload()
  wait(20s)
  tab.set_frame_rate(20)
  wait(250ms)
  tab.click("Back to bowl 1")
  var calls = List<Text>()
  for _ in 0..45 {
    calls.push(tab.texts(css(".figure"))[0])
    wait(50ms)
  }

  expect calls
    == List<Text>.filled(18, "5. Fold")
      + List<Text>.filled(18, "6. Fold")
      + List<Text>.filled(8, "Done!")
      + ["?"]
}

test "a reload gives no second look at a routine, and no second guess" {
  set_time_limit(3m)
  tab = start_lesson()
  _ = watch(tab)
  slide_to(tab, 1000)
  reload_and_resume(tab, 1)
  expect tab.texts(css("h2, .figure")) == ["How many so far?", "?"]
  expect tab.is_focused("Your guess") and tab.is_disabled("Carry on")

  answer(tab, 90)
  reload_and_resume(tab, 1)
  expect tab.texts(css(".figure")) == ["Carrying on…"]

  wait(3s)
  reload_and_resume(tab, 1)
  expect tab.texts(css("h2, .reminder")) == ["How many noodles now?", "Last time you said 90."]

  // The player has seen the whole count, but it hasn't been scored yet.
  guess(tab, 100)
  expect becomes_true(9s, () => tab.texts(css(".figure")) == ["192"])
  reload_and_resume(tab, 1)
  expect tab.is_visible("You guessed 100") and tab.texts(css(".score")) == ["0 points"]
  expect becomes_true(12s, () => tab.is_visible("Next bowl"))
  expect tab.texts(css(".bowls .served, .score")) == ["52", "52 points"]
  expect tab.has_text(css(".miss"), "your gut from 90 to 100.")

  // The bowl that's been reached is the one that has begun.
  wait(750ms)
  tab.click("Next bowl")
  reload_and_resume(tab, 2)
  expect tab.texts(css(".score, .course")) == ["52 points", "Bowl 2 of 7"]
}

test "the way back works by touch or by mouse, brings the sound back, and skips no review"
    with Audience, Memory = Spectator() {
  set_time_limit(3m)
  tab = start_game()
  play_to_review(tab, 1)
  for is_touched in [true, false] {
    _ = Memory.new_notes()
    tab.reload()
    wait(1s)
    expect Memory.new_notes().is_empty()
    if is_touched { tab.tap("Back to bowl 1") } else { tab.double_click("Back to bowl 1") }
    tab.click("Next bowl")
    expect tab.texts(css("h2")) == ["192 noodles. You guessed 1,000."]
    expect Memory.new_notes().size == 1
  }
}
