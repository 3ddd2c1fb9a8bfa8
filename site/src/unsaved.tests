// Playing with the storage full, and the warning that a game isn't being kept.
import random
import test_tabs { BrowserTab, css, wait }
import ./helpers/measuring { screens }
import ./helpers/player {
  guess_and_skip, open_small_tab, play_to_review, slide_to, start_game, watch, watch_closely,
}
import ./helpers/reloading { has_plain_welcome, offers, open_kept }
import ./helpers/sights { out_of_sight, play_in_sight }
import ./rules/game { kept_at }
import ./rules/samples { with_cuts, with_thirds }

with test_tabs

const warning = "This game isn't saved. A reload would lose it."

fn is_warned(tab: BrowserTab) -> Bool { tab.has_text(css("body"), warning) }

// The storage fills up during the second bowl, which is then played to its review.
fn unsaved_review() -> BrowserTab {
  tab = open_kept(kept_at(:guessing, [with_cuts(100)], with_thirds(5)), 2)
  expect not is_warned(tab)
  tab.set_storage_full(true)
  guess_and_skip(tab, 300)
  expect tab.texts(css(".score")) == ["152 points"] and is_warned(tab)
  tab
}

test "the page warns that a reload would lose a game, and it does" {
  set_time_limit(3m)
  tab = unsaved_review()
  tab.reload()
  expect has_plain_welcome(tab) and not is_warned(tab)
}

test "the warning goes once the game is kept again" {
  set_time_limit(3m)
  tab = unsaved_review()
  tab.set_storage_full(false)
  tab.click("Next bowl")
  expect not is_warned(tab)
  tab.reload()
  expect offers(tab, 3)
}

// Does what the page is waiting for, if anything, and lets half a second pass.
fn play_on(tab: BrowserTab) {
  if tab.is_visible("Your guess") { slide_to(tab, 1000) }
  if tab.count(css(".dock button")) > 0 { tab.click(css(".dock button:last-child")) }
  wait(500ms)
}

test "however the storage fills and empties, the page warns just while a game isn't kept" {
  set_time_limit(8m)
  (button, seed) = each(("Start cooking", 1), ("Take a lesson", 2))
  tab = start_game(button: button)
  var rng = random.new(seed), is_full = false, warnings = 0
  while not tab.is_visible("Play again") {
    // It's full for the whole of the last bowl, so that the bill has a warning to take away.
    if rng.below(4) == 0 { is_full = not is_full }
    tab.set_storage_full(is_full or tab.count(css(".bowls .served")) >= 6)
    expect is_warned(tab) == (tab.stored(:session, "game") is none)
    if is_warned(tab) { warnings += 1 }
    play_on(tab)
  }

  expect warnings > 20 and not is_warned(tab)
  wait(500ms)
  tab.click("Play again")
  expect is_warned(tab)
}

test "the warning is said once, takes no focus, and doesn't hold up the cook" {
  set_time_limit(3m)
  tab = start_game()
  status = css("#stage [role=status]")
  expect tab.count(status) == 1 and not is_warned(tab)
  tab.focus("Sound")
  tab.set_storage_full(true)
  seen = watch_closely(tab, 250, _ => {
    expect tab.texts(status) == [warning] and tab.is_focused("Sound")
  })

  expect seen.count() == 192 and (seen.move_time - 6 * 900).abs() < 250
}

test "the warning is in sight, and so is all that would be without it, whatever the screen" {
  set_time_limit(8m)
  tab = start_game()
  tab.set_storage_full(true)
  wait(2500ms)
  line = css(".unsaved")
  for screen in screens {
    tab.resize(screen.0, screen.1)
    tab.reload()
    tab.click("Start cooking")
    _ = play_in_sight(tab, screen, scene => {
      if scene is :opening | :question { wait(750ms) }
      expect out_of_sight(tab, screen, [line]) == []

      // A short window has no room for the cook's call as well.
      if scene == :opening and screen.1 > 480 {
        expect out_of_sight(tab, screen, [css(".figure")]) == []
      }

      words = tab.bounding_box(line)
      expect not tab.bounding_boxes(css("header, canvas, .dock")).any(box => box.overlaps(words))
    })
  }
}

test "with the storage full, a game can be played to its bill" {
  set_time_limit(5m)
  tab = open_small_tab()
  tab.set_storage_full(true)
  tab.click("Start cooking")
  play_to_review(tab, 7)
  tab.click("See the bill")
  expect tab.has_text(css("h2"), "248 of 700.")
}

test "if the storage fills up, a reload doesn't offer a counted bowl to play again" {
  set_time_limit(3m)
  tab = start_game()
  _ = watch(tab)
  tab.set_storage_full(true)
  guess_and_skip(tab, 1000)
  tab.reload()
  expect has_plain_welcome(tab)
}
