// How a tab keeps its game through reloads, Back and Forward. A page arrives, plays, leaves and may
// wake again, and this file takes those in order. handover.stet does the reading and writing.
//
// The tab's own storage is enough for a reload. But Back and Forward have two ways to bring back an
// older game, in which a counted bowl could be played again.
//
// - The browser freezes a page that's been left, and wakes it with the game that it had then. So a
//   page that plays has the tab's frozen pages discarded.
// - Chromium can give a page an old view of the tab's storage. So a page that leaves also puts the
//   game in a note, in local storage.
//
// Each of those needs to know the tab, and they can't share an identity. The tab's name has to be
// the same for all its pages, from the moment that each arrives. "Duplicate tab" copies it, which
// at worst has a frozen page discarded. But a copy that shared the tab's note would overwrite it
// with another game, so the note has a key of its own, which a copy replaces.
import browser
import ./handover
import ./rules/game { Game, read_kept }
import ./session

// 1. Arriving. The page joins the tab's other pages, and looks for a game.

const name_key = "tab"

// What a tab is called if its storage won't hold a name.
const nameless = "nameless"

var channel = BroadcastChannel(tab_name())

// The game that the welcome offers. It waits here, where no clock runs.
pub var kept: Game? = arrive()

fn tab_name() -> Text {
  if Storage.get(:session, name_key) is some(name) { return name }
  name = "{Clock.now().ms()}"
  if Storage.set(:session, name_key, name) { name } else { nameless }
}

fn arrive() -> Game? {
  handover.mark_showing()
  read_kept(try handover.read_game())
}

pub fn resume() {
  game = @kept.take() else return
  session.take_up(game)
}

// 2. Playing. The page's game is now the tab's only one.

pub var is_unsaved = false

live game_to_keep = session.current.to_keep()

// A phone may drop the page with no warning, so the game is kept at each move and each phase.
task keep_game {
  run while session.has_begun
  restart on @game_to_keep

  // A game that's begun afresh puts an end to the one that was offered.
  @kept = none
  handover.write_game(@game_to_keep?.written())
  @is_unsaved = @game_to_keep is not none and handover.read_game() is none
  discard_frozen_pages()
}

// Chromium discards a frozen page that's sent a message, and loads it afresh when it's next wanted.
// That works even if the game can't be stored. A channel isn't sent its own messages, so a page
// never has itself discarded.
fn discard_frozen_pages() {
  @channel.post_message("played")
  if @channel.name == nameless { return }

  // An earlier page of this tab may have opened while the storage was full.
  unnamed = BroadcastChannel(nameless)
  unnamed.post_message("played")
  unnamed.close()
}

// After a reload, the browser would scroll to where the game was, and away from "Back to bowl 4".
task forget_scrolling {
  run while session.has_begun

  window.history.scroll_restoration = :manual
}

// 3. Leaving. The page hands the game over to whichever page comes next.

// A frozen page remembers the text of the game that was kept as it left.
type Presence = showing | leaving | frozen(as_left: Text?)

var presence = Presence.showing

task follow_presence {
  window.on_beforeunload(_ => start_leaving())
  window.on_pagehide(_ => finish_leaving())
  window.on_pageshow(_ => wake())
}

// The next page can arrive before this one is hidden, so this one leaves at the first sign. It does
// so only once, or it could take away the next page's mark.
fn start_leaving() {
  if @presence != :showing { return }
  @presence = :leaving
  handover.mark_left()
  handover.write_note()
}

fn finish_leaving() {
  // A page can be hidden with no earlier sign.
  start_leaving()

  // The game may have gone on while the next page was loading.
  handover.write_note()
  @presence = :frozen(handover.read_game())
}

// 4. Waking. Back or Forward has led to this page again, and it wasn't discarded.

fn wake() {
  // The browser also shows a page when it first loads.
  :frozen(as_left) = @presence else return
  @presence = :showing
  handover.mark_showing()
  if handover.read_game() == as_left { return }

  // Not every browser discards an outdated page. It has nothing to play while its reload is on the
  // way.
  session.abandon()
  @kept = none
  window.location.reload()
}
