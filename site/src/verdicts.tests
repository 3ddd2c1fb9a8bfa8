// What the reviews and the bill tell a player about how they played.
import test_tabs { BrowserTab, css }
import ./helpers/expected { expected_trouble, lesson_trouble }
import ./helpers/measuring { screens }
import ./helpers/player {
  Seen, go_on, guess_and_skip, play_bowl, play_lesson_bowl, rounded_up, start_game, start_lesson,
  watch, watch_lesson,
}

with test_tabs

const every_move = ["Fold", "Cut", "Thirds", "Toss", "Join"]

// Plays a bowl as far as its review, and guesses about `factor` times its count.
fn aim(tab: BrowserTab, factor: F64) -> (Seen, Int) {
  seen = watch(tab)
  guessed = rounded_up((F64(seen.count()) * factor).to_int_clamped())
  guess_and_skip(tab, guessed)
  (seen, guessed)
}

test "the bill lists the moves by their trouble, and a larger one has a longer bar" {
  set_time_limit(5m)
  tab = start_game()
  var bowls = List<(Seen, Int)>()
  for factor in [50_000.0, 1.0, 0.25, 1.0, 1.0, 1.0, 1.0] {
    bowls.push(aim(tab, factor))
    go_on(tab, bowls.size)
  }

  moves =
    ["Fold", "Cut", "Thirds", "Toss", "Join"].sorted_by(move => -expected_trouble(bowls, move))
  troubles = moves.map(move => expected_trouble(bowls, move))
  expect tab.texts(css(".troubles h3")) == ["Average miss on bowls with each move"]
  expect tab.texts(css(".troubles li"))
    == List.filled_by(4, i => "{moves[i]} {troubles[i].to_fixed(1)}× off") + ["Thirds spot on"]

  for (width, height) in screens {
    tab.resize(width, height)
    bars = tab.bounding_boxes(css(".bar")).map(bar => bar.width)
    expect bars[0] > 50.0
    for i, bar in bars {
      expect bar.is_near(bars[0] * troubles[i].ln() / troubles[0].ln(), 0.1)
    }
  }
}

test "after a perfect bowl, the slips that bring the next special are put down to earlier ones" {
  set_time_limit(5m)
  tab = start_game()
  for factor in [10.0, 1.0, 0.125] {
    _ = aim(tab, factor)
    tab.click("Next bowl")
  }

  _ = aim(tab, 1.0)
  expect tab.has_text(css(".miss"), "That's spot on, for 100 points.")
  expect tab.texts(css(".coming"))
    == ["Across your bowls so far, you've slipped on tosses. Expect more of them."]
}

table plural_of(move: Str) -> Str {
  "Fold"   => "folds"
  "Cut"    => "cuts"
  "Thirds" => "folds in thirds"
  "Toss"   => "tosses"
  else     => "joins"
}

test "each review names the move with the largest misses so far, and says that it's across bowls" {
  set_time_limit(5m)

  // Between them, these two games have every move as a special.
  (guesses, specials) = each(
    ([10_000, 10_000, 32, 1000, 10_000], ["Cut", "Toss", "Join"]),
    ([10, 1_000_000, 32, 10, 10], ["Thirds", "Fold", "Cut"]),
  )
  tab = start_game()
  var bowls = List<(Seen, Int)>(), named = List<Text>()
  for guessed in guesses {
    bowls.push((play_bowl(tab, guessed), guessed))
    if bowls.size >= 3 {
      others = every_move.filter(move => named.last() != move)
      worst = others.sorted_by(move => -expected_trouble(bowls, move))[0]
      expect tab.texts(css(".coming"))
        == ["Across your bowls so far, you've slipped on {plural_of(worst)}. Expect more of them."]
      named.push(worst)
    }

    tab.click("Next bowl")
  }

  expect named.join(" ") == specials.join(" ")
}

test "a lesson's reviews name the worst stretch, and its special comes from the stretches" {
  set_time_limit(5m)
  tab = start_lesson()
  _ = play_lesson_bowl(tab, [90, 100])
  expect tab.texts(css("#verdict > *")) == [
    "192 noodles. You guessed 100.",
    "That's 1.9× too low, for 52 points. You slipped most on move 6. "
      + "The noodles went from 96 to 192, and your gut from 90 to 100.",
  ]

  tab.click("Next bowl")
  _ = play_lesson_bowl(tab, [300, 1700])
  expect tab.texts(css(".miss")) == ["That's spot on, for 100 points. No stretch tripped you up."]

  // The tosses are in moves 1 to 5, and the join is move 8.
  tab.click("Next bowl")
  expect play_lesson_bowl(tab, [6, 18, 1200]).moves[7] == "Join"
  expect tab.texts(css(".miss")) == [
    "That's spot on, for 100 points. You slipped most on moves 6 to 10. "
      + "The noodles went from 6 to 144, and your gut from 6 to 18.",
  ]

  expect tab.has_text(css(".coming"), "you've slipped on joins.")
  tab.click("Next bowl")
  expect tab.is_visible("Bowl 4 of 7, with extra joins")
}

test "a lesson's bill lists the moves by the misses on their stretches" {
  set_time_limit(5m)
  tab = start_lesson()
  var bowls = List<(Seen, Int)>()
  for round in 1..=7 {
    seen = watch_lesson(tab, so_far => rounded_up(so_far.count() * (1 + so_far.moves.size % 3)))
    guessed = rounded_up(seen.count() / round)
    guess_and_skip(tab, guessed)
    bowls.push((seen, guessed))
    go_on(tab, round)
  }

  moves = every_move.sorted_by(move => -lesson_trouble(bowls, move))
  expect tab.texts(css(".troubles li"))
    == moves.map(move => "{move} {lesson_trouble(bowls, move).to_fixed(1)}× off")
}
