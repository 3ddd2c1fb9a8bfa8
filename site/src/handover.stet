// The game that the tab has kept, as each page in its history has to find it.
//
// After a visit to another site, Chromium gives the game a new process, with its own view of the
// tab's storage. The old process lives on if another of the site's pages needs it, and Back then
// loads the game there, with the view that it had. Local storage is the same in every process, so
// a page that's being left puts the game there too, in a note.
import page

const game_key = "game"

// The tab's storage says which note is the tab's. A view that's up to date has that note's time.
const note_key = "note"
const time_key = "note-time"

// This is "1" while a page is showing, and then "0". So a page that finds a "1" is in a duplicated
// tab, which needs a note of its own.
const showing_key = "showing"

// Nothing says when a tab has gone for good, so only the newest tabs' notes are kept.
const note_prefix = "note/"
const most_notes = 20

pub fn kept_game() -> Text? {
  if Storage.get(:session, note_key) is some(key) and Storage.get(:local, key) is some(note) {
    (time, game) = note.cut(' ')
    if Storage.get(:session, time_key) != time { return try game }
  }

  Storage.get(:session, game_key)
}

// The browser may refuse, and there's then no kept game.
pub fn keep_game(game: Str?) {
  if Storage.get(:session, note_key) is some(key) { set_or_drop(:local, key, none) }
  set_or_drop(:session, time_key, none)

  // An old view passes on only what changes in it, so it can't drop a game that it doesn't have.
  set_or_drop(:session, game_key, "")
  set_or_drop(:session, game_key, game)
}

// The storage may fill up later, so this takes the room that `leave` needs. The note has no key
// yet, and blanks stand in for one.
pub fn arrive() {
  is_new = Storage.get(:session, showing_key) != "0"
  set_or_drop(:session, showing_key, "1")
  if is_new { set_or_drop(:session, note_key, " ".repeat(64)) }
}

pub fn leave() {
  set_or_drop(:session, showing_key, "0")
  write_note()
}

pub fn write_note() {
  (time, game) = ("{Clock.now().ms()}", kept_game())
  known = Storage.get(:session, note_key) else ""
  key = if known.is_blank() { "{note_prefix}{time}-{page.uuid()}" } else { known }
  _ = Storage.set(:session, note_key, key)
  if Storage.get(:session, game_key) == game { set_or_drop(:session, time_key, time) }
  others = Storage.keys(:local).filter(other => other.starts_with(note_prefix) and other != key)
  for oldest in 0..=others.size - most_notes { set_or_drop(:local, others[oldest], none) }
  set_or_drop(:local, key, if game is some(text) { "{time} {text}" } else { time })
}

// An older value would let the player go back and play a counted bowl again.
fn set_or_drop(area: page.StorageArea, key: Str, value: Str?) {
  if not Storage.set(area, key, value) { _ = Storage.set(area, key, none) }
}
