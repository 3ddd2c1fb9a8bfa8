// The bill: its total, its rank, its list of moves and "Copy result".
import test_tabs { BrowserTab, css, wait }
import ./helpers/expected { every_move, expected_points, expected_trouble, lesson_trouble }
import ./helpers/measuring { screens }
import ./helpers/pixels { graph_color, is_gold, is_teal }
import ./helpers/player {
  Seen, aim, go_on, guess_and_skip, play_bowl, rounded_up, start_game, start_lesson, watch_lesson,
}
import ./helpers/reloading { open_kept }
import ./rules/game { kept_at }
import ./rules/routine { Strands }
import ./rules/samples { with_a_toss }

with test_tabs

// Opens a tab at the bill for seven bowls of 200, which have folds, a toss and a join.
fn bill_for(first_guess: Strands, later_guess: Strands) -> BrowserTab {
  earlier = [with_a_toss(first_guess)] + List.filled(5, with_a_toss(later_guess))
  tab = open_kept(kept_at(:guessing, earlier, with_a_toss(later_guess)), 7)
  guess_and_skip(tab, later_guess)
  tab.click("See the bill")
  tab
}

fn lines_with(figure: Str) -> List<Text> {
  ["Fold {figure}", "Toss {figure}", "Join {figure}", "Cut spot on", "Thirds spot on"]
}

// How much of the room before its figure each bar fills, to two places.
fn bar_lengths(tab: BrowserTab) -> List<Text> {
  end = tab.bounding_boxes(css(".troubles b"))[0].x
  tab.bounding_boxes(css(".bar")).map(bar => (bar.width / (end - bar.x)).to_fixed(2))
}

test "a trouble of 8× has a full bar, one of 2× has a third of that, and spot on has none" {
  set_time_limit(3m)
  halves = bill_for(100, 100)
  expect halves.texts(css("h2")) == ["350 of 700. Apprentice puller."]
  expect halves.texts(css(".troubles li")) == lines_with("2.0× off")
  expect bar_lengths(halves) == ["0.33", "0.33", "0.33", "0.00", "0.00"]

  eighths = bill_for(25, 25)
  expect eighths.texts(css(".troubles li")) == lines_with("8.0× off")
  expect bar_lengths(eighths) == ["1.00", "1.00", "1.00", "0.00", "0.00"]
}

test "one near miss in seven bowls is enough to keep its moves from being spot on" {
  set_time_limit(3m)
  tab = bill_for(170, 200)
  expect tab.texts(css("h2")) == ["685 of 700. Master of the dragon's beard."]
  expect tab.texts(css(".troubles li")) == lines_with("1.0× off")
}

// A page test's browser never refuses to copy, so test/clipboard.mjs tries that.
test "the page says that it has copied a result, and the bill stays" {
  set_time_limit(3m)
  tab = bill_for(100, 100)
  bill = tab.texts(css(".dock"))
  tab.click("Copy result")
  expect tab.is_visible("Copied your result.") and tab.texts(css(".dock")) == bill
}

test "the bill adds up the game, graphs it, and keeps the best score" {
  set_time_limit(5m)
  tab = start_game()
  earlier_best = each(1, 650)
  tab.store(:local, "best-score", "{earlier_best}")
  var bowls = List<Seen>()
  for round in 1..=7 {
    bowls.push(play_bowl(tab, 10))
    go_on(tab, round)
  }

  points = bowls.map(seen => expected_points(10, seen.count()))
  expect tab.texts(css("h2")) == ["{points.sum()} of 700. Dishwasher."]
  expect tab.has_text(css("#bill"), "behind the noodles")
  expect tab.is_visible("Your best game is {max(points.sum(), earlier_best)}.")
  expect tab.stored(:local, "best-score") == "{max(points.sum(), earlier_best)}"
  for move in every_move {
    trouble = expected_trouble(bowls.map(seen => (seen, 10)), move)
    expect tab.texts(css(".troubles li"))
      .has("{move} {trouble.round().to_int_clamped().with_commas()}× off")
  }

  expect not tab.overflows_horizontally(css("html"))
  tab.click("Copy result")
  expect tab.copied()
    == "How Many Noodles Now: {points.sum()} of 700, Dishwasher\n{points.map(won => "🍜{won}").join(" ")}"

  tab.resize(900, 900)
  wait(500ms)
  for column, seen in bowls {
    expect is_gold(graph_color(tab, column, 7, F64(seen.count()).log10() / 7.0))
    expect is_teal(graph_color(tab, column, 7, 1.0 / 7.0))
  }
}

test "the bill lists the moves by their trouble, and a larger one has a longer bar" {
  set_time_limit(5m)
  tab = start_game()
  var bowls = List<(Seen, Int)>()
  for factor in [50_000.0, 1.0, 0.25, 1.0, 1.0, 1.0, 1.0] {
    bowls.push(aim(tab, factor))
    go_on(tab, bowls.size)
  }

  moves = every_move.sorted_by(move => -expected_trouble(bowls, move))
  troubles = moves.map(move => expected_trouble(bowls, move))
  expect tab.texts(css(".troubles h3")) == ["Average miss on bowls with each move"]
  expect tab.texts(css(".troubles li"))
    == List.filled_by(4, i => "{moves[i]} {troubles[i].to_fixed(1)}× off") + ["Thirds spot on"]

  for (width, height) in screens {
    tab.resize(width, height)
    bars = tab.bounding_boxes(css(".bar")).map(bar => bar.width)
    expect bars[0] > 50.0
    for i, bar in bars {
      expect bar.is_near(bars[0] * troubles[i].ln() / troubles[0].ln(), 0.1)
    }
  }
}

test "a lesson's bill lists the moves by the misses on their stretches" {
  set_time_limit(5m)
  tab = start_lesson()
  var bowls = List<(Seen, Int)>()
  for round in 1..=7 {
    seen = watch_lesson(tab, so_far => rounded_up(so_far.count() * (1 + so_far.moves.size % 3)))
    guessed = rounded_up(seen.count() / round)
    guess_and_skip(tab, guessed)
    bowls.push((seen, guessed))
    go_on(tab, round)
  }

  moves = every_move.sorted_by(move => -lesson_trouble(bowls, move))
  expect tab.texts(css(".troubles li"))
    == moves.map(move => "{move} {lesson_trouble(bowls, move).to_fixed(1)}× off")
}
