// The tab's kept game, as every page in its history has to find it.
//
// The browser freezes a page that's been left, and wakes it for Back or Forward with the game that
// it had then. Chromium discards a frozen page that's sent a message, and loads it afresh when it's
// next wanted. So a page sends one as it plays, which works even if the game can't be stored.
import browser

const game_key = "game"
const name_key = "tab"

// What a tab is called if its storage won't hold a name.
const nameless = "nameless"

// A channel isn't sent its own messages, so a page never has itself discarded.
var channel = BroadcastChannel(tab_name())

fn tab_name() -> Text {
  if Storage.get(:session, name_key) is some(name) { return name }
  name = "{Clock.now().ms()}"
  if Storage.set(:session, name_key, name) { name } else { nameless }
}

pub fn kept_game() -> Text? { Storage.get(:session, game_key) }

pub fn keep_game(game: Str?) {
  // An older copy would let the player go back and play a counted bowl again.
  if not Storage.set(:session, game_key, game) { _ = Storage.set(:session, game_key, none) }
  discard_other_pages()
}

fn discard_other_pages() {
  @channel.post_message("played")
  if @channel.name == nameless { return }

  // An earlier page of this tab may have opened while the storage was full.
  unnamed = BroadcastChannel(nameless)
  unnamed.post_message("played")
  unnamed.close()
}

// Waits until the page has been left, and is woken to find that the kept game has changed.
pub fn wait_until_outdated() {
  loop {
    await Window.wait_for(["pagehide"])
    as_left = kept_game()
    await Window.wait_for(["pageshow"])
    if kept_game() != as_left { return }
  }
}
