// The warning that a game isn't being kept.
import test_tabs { BrowserTab, css, wait }
import ./player { guess_and_skip, has_plain_welcome, offers, position_of, resume, watch }
import ./rules/game { kept_at_question }
import ./rules/samples { with_cuts, with_thirds }

with test_tabs

const warning = "This game isn't saved. A reload would lose it."

fn is_warned(tab: BrowserTab) -> Bool { tab.has_text(css("body"), warning) }

// The storage fills up during the second bowl, which is then played to its review.
fn unsaved_review() -> BrowserTab {
  tab = resume(kept_at_question([with_cuts(100)], with_thirds(5)), 2)
  expect not is_warned(tab)
  tab.set_storage_full(true)
  guess_and_skip(tab, position_of(300))
  expect tab.texts(css(".score")) == ["152 points"] and is_warned(tab)
  tab
}

test "the page warns that a reload would lose a game, and it does" {
  set_time_limit(3m)
  tab = unsaved_review()
  tab.reload()
  expect has_plain_welcome(tab) and not is_warned(tab)
}

test "the warning goes once the game is kept again" {
  set_time_limit(3m)
  tab = unsaved_review()
  tab.set_storage_full(false)
  tab.click("Next bowl")
  expect not is_warned(tab)
  tab.reload()
  expect offers(tab, 3)
}
