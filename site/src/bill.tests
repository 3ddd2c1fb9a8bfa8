// The bill: its total, its list of moves, its graph and "Copy result".
import test_tabs { BrowserTab, css }
import ./helpers/player { guess_and_skip }
import ./helpers/reloading { resume }
import ./rules/game { kept_at }
import ./rules/routine { Strands }
import ./rules/samples { with_a_toss }

with test_tabs

// Opens a tab at the bill for seven bowls of 200, which have folds, a toss and a join.
fn bill_for(first_guess: Strands, later_guess: Strands) -> BrowserTab {
  earlier = [with_a_toss(first_guess)] + List.filled(5, with_a_toss(later_guess))
  tab = resume(kept_at(:guessing, earlier, with_a_toss(later_guess)), 7)
  guess_and_skip(tab, later_guess)
  tab.click("See the bill")
  tab
}

fn lines_with(figure: Str) -> List<Text> {
  ["Fold {figure}", "Toss {figure}", "Join {figure}", "Cut spot on", "Thirds spot on"]
}

// How much of the room before its figure each bar fills, to two places.
fn bar_lengths(tab: BrowserTab) -> List<Text> {
  end = tab.bounding_boxes(css(".troubles b"))[0].x
  tab.bounding_boxes(css(".bar")).map(bar => (bar.width / (end - bar.x)).to_fixed(2))
}

test "a trouble of 8× has a full bar, one of 2× has a third of that, and spot on has none" {
  set_time_limit(3m)
  halves = bill_for(100, 100)
  expect halves.texts(css("h2")) == ["350 of 700. Apprentice puller."]
  expect halves.texts(css(".troubles li")) == lines_with("2.0× off")
  expect bar_lengths(halves) == ["0.33", "0.33", "0.33", "0.00", "0.00"]

  eighths = bill_for(25, 25)
  expect eighths.texts(css(".troubles li")) == lines_with("8.0× off")
  expect bar_lengths(eighths) == ["1.00", "1.00", "1.00", "0.00", "0.00"]
}

test "one near miss in seven bowls is enough to keep its moves from being spot on" {
  set_time_limit(3m)
  tab = bill_for(170, 200)
  expect tab.texts(css("h2")) == ["685 of 700. Master of the dragon's beard."]
  expect tab.texts(css(".troubles li")) == lines_with("1.0× off")
}

// A page test's browser never refuses to copy, so test/clipboard.mjs tries that.
test "the page says that it has copied a result, and the bill stays" {
  set_time_limit(3m)
  tab = bill_for(100, 100)
  bill = tab.texts(css(".dock"))
  tab.click("Copy result")
  expect tab.is_visible("Copied your result.") and tab.texts(css(".dock")) == bill
}
