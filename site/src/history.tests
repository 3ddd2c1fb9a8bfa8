// The browser's Back and Forward buttons.
import test_tabs { BrowserTab, becomes_true, css, open_blank_tab, wait }
import ./helpers/player {
  guess_and_skip, make_small, open_small_tab, play_bowl, play_to_review, start_game, watch_lesson,
}
import ./helpers/reloading {
  has_plain_welcome, is_a_lessons_review, offers, open_kept, reload_and_resume,
}
import ./rules/game { kept_at }
import ./rules/samples { with_a_slow_start, with_cuts }

with test_tabs

// Leaves the page in the tab's history, and opens it again.
fn open_again(tab: BrowserTab) { tab.visit("/?again") }

// Six bowls have earned 210 points, and the seventh makes 1,152.
fn at_last_question() -> BrowserTab {
  earlier = [192, 192, 20, 100_000, 100_000, 100_000].map(guess => with_cuts(guess))
  open_kept(kept_at(:guessing, earlier, with_a_slow_start(5)), 7)
}

test "Back offers the tab's latest game, whatever the page showed when it was left" {
  set_time_limit(3m)
  left_at = each("a review", "a plain welcome", "a welcome with a game")
  tab = open_small_tab()
  if left_at == "a plain welcome" { open_again(tab) }
  tab.click("Start cooking")
  _ = play_bowl(tab, 100)
  expect tab.texts(css(".score")) == ["52 points"]
  if left_at == "a welcome with a game" { tab.reload() }
  if left_at != "a plain welcome" {
    open_again(tab)
    tab.click("Back to bowl 1")
    wait(750ms)
  }

  for _ in 2..=3 {
    tab.click("Next bowl")
    _ = play_bowl(tab, 1000)
  }

  review = tab.screen().lines()[1..].join("\n")
  tab.back()
  expect offers(tab, 3)
  tab.click("Back to bowl 3")
  expect tab.screen() == "at /\n{review}"
  reload_and_resume(tab, 3)
  expect tab.screen() == "at /\n{review}"
}

test "Back gives no second guess at a finished game's last bowl" {
  set_time_limit(3m)
  tab = at_last_question()
  open_again(tab)
  tab.click("Back to bowl 7")
  guess_and_skip(tab, 15)
  tab.click("See the bill")
  expect tab.has_text(css("h2"), "211 of 700.")
  tab.back()
  expect has_plain_welcome(tab) and tab.stored(:local, "best-score") == "211"
}

test "Back and Forward both lead to a lesson that has replaced the game" {
  set_time_limit(3m)
  tab = start_game()
  play_to_review(tab, 2)
  open_again(tab)
  tab.click("Take a lesson")
  _ = watch_lesson(tab, _ => 100)
  guess_and_skip(tab, 10_000_000)
  tab.back()
  expect offers(tab, 1)
  tab.click("Back to bowl 1")
  expect is_a_lessons_review(tab)

  wait(750ms)
  tab.click("Next bowl")
  _ = watch_lesson(tab, _ => 100)
  guess_and_skip(tab, 10_000_000)
  review = tab.texts(css(".progress, #verdict"))
  tab.forward()
  expect offers(tab, 2)
  tab.click("Back to bowl 2")
  expect tab.texts(css(".progress, #verdict")) == review and is_a_lessons_review(tab)
}

test "coming straight back loses no review, bill or unsaved game, even if another tab is playing" {
  set_time_limit(3m)
  left_at = each("a review", "a bill", "an unsaved review")
  tab = at_last_question()
  tab.set_storage_full(left_at == "an unsaved review")
  guess_and_skip(tab, 15)
  if left_at == "a bill" { tab.click("See the bill") }
  shown = tab.screen()
  open_again(tab)
  tab.set_storage_full(false)
  _ = play_bowl(start_game(), 1000)
  tab.back()
  expect tab.screen() == shown
}

test "Back doesn't bring back a bill or an unsaved game, once a later game hasn't been kept" {
  set_time_limit(3m)
  left_at = each("a bill", "an unsaved review")
  tab = at_last_question()
  tab.set_storage_full(true)
  guess_and_skip(tab, 15)
  if left_at == "a bill" { tab.click("See the bill") }
  open_again(tab)
  tab.set_storage_full(true)
  tab.click("Start cooking")
  play_to_review(tab, 1)
  tab.back()
  expect has_plain_welcome(tab)
}

test "with the storage full from the start, only a later game puts an end to the one that was left" {
  set_time_limit(3m)
  stays_full = each(true, false)
  tab = open_blank_tab()
  tab.set_storage_full(true)
  tab.visit("/")
  make_small(tab)
  tab.click("Start cooking")
  play_to_review(tab, 1)
  review = tab.screen()
  open_again(tab)
  tab.back()
  expect tab.screen() == review and tab.stored(:session, "tab") is none

  tab.set_storage_full(stays_full)
  open_again(tab)
  tab.set_storage_full(true)
  tab.click("Take a lesson")
  tab.back()
  expect has_plain_welcome(tab)
}

test "a page that's woken to find a different game kept is as if it had been reloaded" {
  set_time_limit(3m)
  tab = start_game()
  play_to_review(tab, 1)
  open_again(tab)

  // No page has played this, so none has had the frozen one discarded.
  tab.store(:session, "game", kept_at(:guessing, [with_cuts(100)], with_cuts(5)), is_heard: false)
  tab.back()
  expect becomes_true(1s, () => offers(tab, 2))
}

test "the notes of tabs that have gone don't pile up, and nothing else is dropped with them" {
  tab = start_game()
  tab.store(:local, "best-score", "211")
  for number in 100..130 { tab.store(:local, "note/{number}", "1") }
  tab.reload()
  notes = tab.stored_keys(:local).filter(key => key.starts_with("note/"))
  expect notes.size == 20 and notes.has("note/111") and not notes.has("note/110")
  expect offers(tab, 1) and tab.stored(:local, "best-score") == "211"
}

// A tab can outlive the version of the page that it began with.
test "the game, the tab's name and its note are stored under the keys that older pages used" {
  tab = start_game()
  game = tab.stored(:session, "game") else panic("nothing was kept")
  expect tab.stored_keys(:session) == ["game", "note", "showing", "tab"]
  expect tab.stored(:session, "note") == " ".repeat(64) and tab.stored_keys(:local) == []

  tab.reload()
  key = tab.stored(:session, "note") else panic("the note has no key")
  time = tab.stored(:session, "note-time") else panic("the note has no time")
  expect key.starts_with("note/") and tab.stored(:local, key) == "{time} {game}"
  expect tab.stored(:session, "showing") == "1"

  tab.click("Back to bowl 1")
  expect tab.stored(:session, "note-time") is none and tab.stored_keys(:local) == []
}
