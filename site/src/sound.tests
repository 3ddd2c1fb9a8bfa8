import test_tabs { css, open_tab }
import ./audience { Audience }
import ./helpers/player { guess_and_skip, play_bowl, start_game, watch_closely }
import ./helpers/reloading { at_question }
import ./helpers/spectator { Memory, Spectator }
import ./rules/samples { with_cuts }

with test_tabs
with Audience, Memory = Spectator()

fn new_notes() -> Text {
  Memory.new_notes().map(frequency => frequency.to_fixed(0)).join(" ")
}

test "each move plays its own tune once, and nothing plays with the sound off" {
  set_time_limit(3m)
  tab = start_game()
  var tunes = List<Text>()
  seen = watch_closely(tab, 250, so_far => {
    notes = new_notes()
    if not notes.is_empty() { tunes.push("{so_far.moves.size}. {notes}") }
  })

  expect tunes == List.filled_by(
    seen.moves.size,
    i => "{i + 1}. {if seen.moves[i] == "Fold" { "262 392" } else { "1047 784" }}",
  )

  // This gets full points for these 192, and so the whole of a C major chord.
  guess_and_skip(tab, 200)
  expect new_notes() == "262 330 392 523 659"

  tab.click("Sound")
  tab.click("Next bowl")
  _ = play_bowl(tab, 200)
  expect Memory.new_notes().is_empty()
}

test "a review plays more of its chord for more points" {
  set_time_limit(3m)
  (guessed, score, chord) = each((10_000, "1 point", "262"), (100, "52 points", "262 330 392"))
  tab = at_question(with_cuts(5))
  guess_and_skip(tab, guessed)
  expect tab.texts(css(".score")) == [score] and new_notes() == chord
}

test "the sound stays off after a reload" {
  tab = open_tab("/")
  expect tab.attribute("Sound", "aria-pressed") == "true"
  tab.click("Sound")
  tab.reload()
  expect tab.attribute("Sound", "aria-pressed") == "false"
}
