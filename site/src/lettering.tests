// The words and figures that are drawn on the canvas.
import test_tabs { wait }
import ./audience { Audience }
import ./player { guess_and_skip, start_game, thousand, watch_closely }
import ./spectator { Memory, Spectator, words }

with test_tabs
with Audience, Memory = Spectator()

table sign_of(move: Str) -> Str {
  "Fold" or "Cut" => "×2"
  "Thirds"        => "×3"
  "Toss"          => "÷2"
  else            => "+"
}

test "the placard shows the opening handful, then each move as it's called, and never the count" {
  set_time_limit(5m)
  tab = start_game()
  for _ in 0..4 {
    wait(250ms)
    opening = words()
    seen = watch_closely(tab, 250, so_far => {
      move = so_far.moves[so_far.moves.size - 1]
      expect words() == [sign_of(move), move]
    })

    expect opening == ["{seen.counts[0]}", "strands"]
    expect words() == ["?", "strands"]
    guess_and_skip(tab, thousand)
    tab.click("Next bowl")
  }
}
