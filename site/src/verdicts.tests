// What the reviews tell a player about how they played, and the specials that follow.
import test_tabs { css }
import ./helpers/expected { every_move, expected_trouble }
import ./helpers/player { Seen, aim, play_bowl, play_lesson_bowl, start_game, start_lesson }

with test_tabs

test "after a perfect bowl, the slips that bring the next special are put down to earlier ones" {
  set_time_limit(5m)
  tab = start_game()
  for factor in [10.0, 1.0, 0.125] {
    _ = aim(tab, factor)
    tab.click("Next bowl")
  }

  _ = aim(tab, 1.0)
  expect tab.has_text(css(".miss"), "That's spot on, for 100 points.")
  expect tab.texts(css(".coming"))
    == ["Across your bowls so far, you've slipped on tosses. Expect more of them."]
}

table plural_of(move: Str) -> Str {
  "Fold"   => "folds"
  "Cut"    => "cuts"
  "Thirds" => "folds in thirds"
  "Toss"   => "tosses"
  else     => "joins"
}

test "each review names the move with the largest misses so far, and says that it's across bowls" {
  set_time_limit(5m)

  // Between them, these two games have every move as a special.
  (guesses, specials) = each(
    ([10_000, 10_000, 32, 1000, 10_000], ["Cut", "Toss", "Join"]),
    ([10, 1_000_000, 32, 10, 10], ["Thirds", "Fold", "Cut"]),
  )
  tab = start_game()
  var bowls = List<(Seen, Int)>(), named = List<Text>()
  for guessed in guesses {
    bowls.push((play_bowl(tab, guessed), guessed))
    if bowls.size >= 3 {
      others = every_move.filter(move => named.last() != move)
      worst = others.sorted_by(move => -expected_trouble(bowls, move))[0]
      expect tab.texts(css(".coming"))
        == ["Across your bowls so far, you've slipped on {plural_of(worst)}. Expect more of them."]
      named.push(worst)
    }

    tab.click("Next bowl")
  }

  expect named.join(" ") == specials.join(" ")
}

test "a lesson's reviews name the worst stretch, and its special comes from the stretches" {
  set_time_limit(5m)
  tab = start_lesson()
  _ = play_lesson_bowl(tab, [90, 100])
  expect tab.texts(css("#verdict > *")) == [
    "192 noodles. You guessed 100.",
    "That's 1.9× too low, for 52 points. You slipped most on move 6. "
      + "The noodles went from 96 to 192, and your gut from 90 to 100.",
  ]

  tab.click("Next bowl")
  _ = play_lesson_bowl(tab, [300, 1700])
  expect tab.texts(css(".miss")) == ["That's spot on, for 100 points. No stretch tripped you up."]

  // The tosses are in moves 1 to 5, and the join is move 8.
  tab.click("Next bowl")
  expect play_lesson_bowl(tab, [6, 18, 1200]).moves[7] == "Join"
  expect tab.texts(css(".miss")) == [
    "That's spot on, for 100 points. You slipped most on moves 6 to 10. "
      + "The noodles went from 6 to 144, and your gut from 6 to 18.",
  ]

  expect tab.has_text(css(".coming"), "you've slipped on joins.")
  tab.click("Next bowl")
  expect tab.is_visible("Bowl 4 of 7, with extra joins")
}

test "a wild miss on the bowl with thirds brings more thirds" {
  set_time_limit(3m)
  tab = start_game()
  for guessed in [100, 10_000_000] {
    _ = play_bowl(tab, guessed)
    expect tab.count(css(".coming")) == 0
    tab.click("Next bowl")
  }

  _ = play_bowl(tab, 1000)
  expect tab.has_text(css(".coming"), "slipped on folds in thirds")
  tab.click("Next bowl")
  expect tab.is_visible("Bowl 4 of 7, with extra folds in thirds")
  moves = play_bowl(tab, 10).moves
  expect moves.count(move => move == "Thirds") * 3 > moves.size
}
