import test_tabs { BrowserTab, css, wait }
import ./helpers/player { go_on, guess, guess_and_skip, play_to_review, start_game }

with test_tabs

test "a final score is kept even if the player leaves without seeing the bill" {
  set_time_limit(5m)
  tab = start_game()
  play_to_review(tab, 7)
  expect tab.texts(css(".score")) == ["248 points"]
  tab.reload()
  expect tab.stored(:local, "best-score") == "248"
}

// The total that a tab shows, or 0 until all seven of its bowls have been scored.
fn final_score(tab: BrowserTab) -> Int {
  if tab.count(css(".bowls .served")) < 7 { return 0 }
  tab.texts(css(".bowls .served")).sum(points => points.to_int() else panic("{points} points"))
}

test "with two games going at once, what's kept is always the best that has been finished" {
  set_time_limit(8m)
  (hasty, patient) = (start_game(), start_game())
  for round in 1..=7 {
    wait(20s)
    for step in 0..4 {
      match step {
        0 => guess_and_skip(hasty, 10)
        1 => guess(patient, 1000)
        2 => wait(12s)
        else => for tab in [hasty, patient] { go_on(tab, round) }
      }

      best = max(final_score(hasty), final_score(patient))
      expect (hasty.stored(:local, "best-score") else "0") == "{best}"
    }
  }

  expect 0 < final_score(hasty) < final_score(patient)
  expect hasty.is_visible("Your best game is {final_score(patient)}.")
}
