// Where the tab's game is stored, so that its next page finds it. keeping.stet says when.
//
// After a visit to another site, Chromium gives the game a new process, with its own view of the
// tab's storage. The old process lives on if another of the site's pages needs it, and Back then
// loads the game there, with the view that it had. Local storage is the same in every process, so
// a page that's being left puts the game there too, in a note.
import page

// These four are in the tab's storage, and hold:
const game_key = "game"        // the game, as text;
const note_key = "note"        // the key of the tab's note, or blanks until it has one;
const time_key = "note-time"   // that note's time, if this view was up to date with it;
const showing_key = "showing"  // and "1" while a page is showing, or else "0".

// A note is its time, and then a space and the game if there is one. Its key in local storage is
// this prefix, the time of the tab's first note, and a random part.
const note_prefix = "note/"
const room_for_key = 64
const most_notes = 20

// A view that doesn't have the note's time is an old one, so the note has the later game.
pub fn read_game() -> Text? {
  if Storage.get(:session, note_key) is some(key) and Storage.get(:local, key) is some(note) {
    (time, game) = note.cut(' ')
    if Storage.get(:session, time_key) != time { return try game }
  }

  Storage.get(:session, game_key)
}

// The browser may refuse, and there's then no kept game.
pub fn write_game(game: Str?) {
  // The note's game is now the older one.
  if Storage.get(:session, note_key) is some(key) { set_or_drop(:local, key, none) }
  set_or_drop(:session, time_key, none)

  // An old view passes on only what changes in it, so it can't drop a game that it doesn't have.
  set_or_drop(:session, game_key, "")
  set_or_drop(:session, game_key, game)
}

// Unless a page has left this tab, it's a new one or a copy, and needs a note of its own. The
// storage may fill up later, so the mark and the blanks take the room that leaving needs.
pub fn mark_showing() {
  is_new_tab = Storage.get(:session, showing_key) != "0"
  set_or_drop(:session, showing_key, "1")
  if is_new_tab { set_or_drop(:session, note_key, " ".repeat(room_for_key)) }
}

pub fn mark_left() { set_or_drop(:session, showing_key, "0") }

pub fn write_note() {
  (time, game) = ("{Clock.now().ms()}", read_game())
  key = settle_note_key(time)

  // An old view mustn't pass for one that's up to date.
  if Storage.get(:session, game_key) == game { set_or_drop(:session, time_key, time) }
  drop_oldest_notes(key)
  set_or_drop(:local, key, if game is some(text) { "{time} {text}" } else { time })
}

// Returns the key of the tab's note, and makes one for its first.
fn settle_note_key(time: Str) -> Text {
  known = Storage.get(:session, note_key) else ""
  key = if known.is_blank() { "{note_prefix}{time}-{page.uuid()}" } else { known }
  _ = Storage.set(:session, note_key, key)
  key
}

// Nothing says when a tab has gone for good, so only the newest tabs' notes are kept, with room for
// this tab's. `Storage.keys` sorts the keys, and their times all have 13 digits, so the oldest come
// first.
fn drop_oldest_notes(own_key: Str) {
  others = Storage.keys(:local).filter(key => key.starts_with(note_prefix) and key != own_key)
  for oldest in 0..=others.size - most_notes { set_or_drop(:local, others[oldest], none) }
}

// An older value would let the player go back and play a counted bowl again.
fn set_or_drop(area: page.StorageArea, key: Str, value: Str?) {
  if not Storage.set(area, key, value) { _ = Storage.set(area, key, none) }
}
