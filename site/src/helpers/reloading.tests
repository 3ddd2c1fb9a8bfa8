// Helpers that reload the page, or open it at a kept game.
import test_tabs { BrowserTab, css }
import ../rules/bowl { Bowl }
import ../rules/game { kept_at }
import ./player { open_small_tab }

pub fn offers(tab: BrowserTab, bowl: Int) -> Bool {
  back = "Back to bowl {bowl}"
  tab.texts(css(".dock button")) == [back, "Start cooking", "Take a lesson"]
    and tab.texts(css(".primary")) == [back]
    and tab.is_focused(back)
}

pub fn has_plain_welcome(tab: BrowserTab) -> Bool {
  tab.texts(css(".dock button")) == ["Start cooking", "Take a lesson"]
    and tab.texts(css(".primary")) == ["Start cooking"]
    and tab.is_focused("Start cooking")
}

pub fn reload_and_resume(tab: BrowserTab, bowl: Int) {
  tab.reload()
  expect offers(tab, bowl)
  tab.click("Back to bowl {bowl}")
}

// Opens a tab, and resumes a game that it has kept.
pub fn open_kept(kept: Str, bowl: Int) -> BrowserTab {
  tab = open_small_tab()
  tab.store(:session, "game", kept)
  reload_and_resume(tab, bowl)
  tab
}

// Opens a tab at the final question of a game whose first bowl is this one.
pub fn at_question(bowl: Bowl) -> BrowserTab { open_kept(kept_at(:guessing, [], bowl), 1) }

pub fn is_a_lessons_review(tab: BrowserTab) -> Bool {
  tab.has_text(css(".miss"), "You slipped most")
}
