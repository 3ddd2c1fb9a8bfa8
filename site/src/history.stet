// The pages in the tab's history, none of which may come back with an older game.
//
// The browser freezes a page that's been left, and wakes it for Back or Forward with the game that
// it had then. Chromium discards a frozen page that's sent a message, and loads it afresh when it's
// next wanted. So a page sends one as it plays, which works even if the game can't be stored.
import browser
import ./handover

const name_key = "tab"

// What a tab is called if its storage won't hold a name.
const nameless = "nameless"

// A channel isn't sent its own messages, so a page never has itself discarded.
var channel = BroadcastChannel(tab_name())

fn tab_name() -> Text {
  if Storage.get(:session, name_key) is some(name) { return name }
  name = "{Clock.now().ms()}"
  if Storage.set(:session, name_key, name) { name } else { nameless }
}

pub fn discard_other_pages() {
  @channel.post_message("played")
  if @channel.name == nameless { return }

  // An earlier page of this tab may have opened while the storage was full.
  unnamed = BroadcastChannel(nameless)
  unnamed.post_message("played")
  unnamed.close()
}

// The next page can arrive before this one is hidden, so this one leaves at the first sign.
task leave_early {
  loop {
    await Window.wait_for(["beforeunload", "pagehide"])
    handover.leave()
    await Window.wait_for(["pageshow"])
  }
}

// Hands the game over each time that the page is left, until it wakes to find another one kept.
pub fn wait_until_outdated() {
  loop {
    await Window.wait_for(["pagehide"])

    // The game may have gone on while the next page was loading.
    handover.write_note()
    as_left = handover.kept_game()
    await Window.wait_for(["pageshow"])
    handover.arrive()
    if handover.kept_game() != as_left { return }
  }
}
