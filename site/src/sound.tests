import test_tabs
import ./player { guess_and_skip, play_bowl, start_game, watch_closely }
import ./spectator { Memory, Spectator }

with test_tabs
with Audience, Memory = Spectator()

test "each move plays its own tune once, and nothing plays with the sound off" {
  set_time_limit(3m)
  tab = start_game()
  var tunes = List<Text>()
  seen = watch_closely(tab, 250, so_far => {
    notes = Memory.new_notes().map(frequency => frequency.to_fixed(0)).join(" ")
    if not notes.is_empty() { tunes.push("{so_far.moves.size}. {notes}") }
  })

  expect tunes == List.filled_by(
    seen.moves.size,
    i => "{i + 1}. {if seen.moves[i] == "Fold" { "262 392" } else { "1047 784" }}",
  )

  // A guess of 200 gets full points for these 192, and so the whole of a C major chord.
  guess_and_skip(tab, 44)
  expect Memory.new_notes().map(frequency => frequency.to_fixed(0)).join(" ")
    == "262 330 392 523 659"

  tab.click("Sound")
  tab.click("Next bowl")
  _ = play_bowl(tab, 44)
  expect Memory.new_notes().is_empty()
}
