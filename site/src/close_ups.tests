// The count: its running total, and the strands and labels of its close-up.
import test_tabs { BrowserTab, TestColor, becomes_true, css, wait }
import ./art/axis { read_label }
import ./art/geometry { at, is_on_canvas }
import ./art/ink { dough, gold, teal }
import ./art/sheaves
import ./audience { Audience }
import ./helpers/measuring { screens }
import ./helpers/pixels { color_at, is_gold, is_teal, unreadable_words }
import ./helpers/player { go_on, guess, just_under, make_small, start_game, watch }
import ./helpers/reloading { at_question }
import ./helpers/spectator { Memory, Spectator, words, words_in }
import ./rules/bowl { Bowl }
import ./rules/routine { Move, scripted }
import ./rules/samples { with_nine_millions }

with test_tabs
with Audience, Memory = Spectator()

// Folds, and then thirds.
fn making(count: Int) -> Bowl {
  var start = count, moves = List<Move>()
  while start > 5 {
    move: Move = if start % 3 == 0 { :thirds } else { :fold }
    start /= if move == :thirds { 3 } else { 2 }
    moves.insert(0, move)
  }

  made = scripted(start, moves)
  expect made.count() == count
  Bowl { routine: made, guess: 5 }
}

// The count rests on its total for a second and a half, so this leaves the frames short.
fn finish_count(bowl: Bowl) -> BrowserTab {
  tab = at_question(bowl)
  guess(tab, 100)
  expect becomes_true(15s, () => tab.texts(css(".figure")) == [bowl.routine.count().with_commas()])
  wait(250ms)
  tab.set_frame_rate(20)
  wait(250ms)
  tab
}

// The numbers that the labels give on this screen, all of which have to be whole.
fn read_labels(tab: BrowserTab, width: Int, height: Int) -> List<Int> {
  tab.resize(width, height)
  wait(100ms)
  canvas = tab.bounding_box(css("canvas"))
  expect Memory.labels().all(label => is_on_canvas(label.area, canvas.width, canvas.height))
  expect Memory.covered_words().map(words => "{words} at {width}×{height}") == []
  words_in(dough).map(label => read_label(label))
}

test "on a phone, each of ten sheaves has a whole label" {
  set_time_limit(3m)
  (bowl, full, rest) =
    each((with_nine_millions(5), 1_000_000, 139_392), (making(944_784), 100_000, 44_784))
  tab = finish_count(bowl)
  for (width, height) in [(320, 568), (667, 331)] {
    expect read_labels(tab, width, height) == List<Int>.filled(9, full) + [rest]
  }
}

test "on every screen, a close-up's labels are whole and add up to the count" {
  set_time_limit(8m)

  // The long labels have from six to ten sheaves. 81 and 6 have lone strands.
  count = each([
    5_242_880, 6_291_456, 7_864_320, 8_388_608, 9_437_184, 531_441, 655_360, 786_432, 885_735,
    983_040, 93_312, 98_415, 9720, 972, 81, 6,
  ])

  tab = finish_count(making(count))
  for (width, height) in screens { expect read_labels(tab, width, height).sum() == count }
}

test "on the smallest phone, nothing covers a word on any of a game's finished close-ups" {
  set_time_limit(10m)
  tab = start_game()
  for round in 1..=7 {
    truth = watch(tab).count()

    // The key has a second line only if the guess is too low.
    guess(tab, if round is 2 | 3 { 10_000_000 } else { just_under(truth) })
    expect becomes_true(15s, () => tab.texts(css(".figure")) == [truth.with_commas()])
    tab.resize(320, 568)
    wait(750ms)
    expect unreadable_words(tab) == []
    wait(2500ms)
    make_small(tab)
    go_on(tab, round)
  }
}

test "the close-up labels its sheaves with sizes that add up to the count" {
  set_time_limit(3m)
  tab = start_game()
  expect watch(tab).count() == 192
  guess(tab, 100)
  wait(2s)
  expect words().is_empty()
  expect becomes_true(9s, () => tab.texts(css(".figure")) == ["192"])
  expect words_in(dough) == ["100", "92"]
  expect words_in(teal) == ["Within your guess"] and words_in(gold) == ["Beyond it"]
}

test "the count climbs to the truth before any points show" {
  set_time_limit(3m)
  tab = start_game()
  truth = watch(tab).count()
  guess(tab, 100)
  tab.set_frame_rate(30)
  expect becomes_true(9s, () => tab.texts(css(".figure, .places")) == ["30", "3 tens"])
  expect becomes_true(9s, () => tab.texts(css(".figure")) == [truth.with_commas()])
  expect tab.texts(css(".score")) == ["0 points"]
  expect becomes_true(3s, () => tab.is_visible("Next bowl"))
}

test "the close-up ends on every strand, with the guessed ones in their own color" {
  set_time_limit(3m)
  tab = start_game()
  truth = watch(tab).count()
  tab.resize(800, 800)
  guess(tab, 10)
  expect becomes_true(9s, () => tab.texts(css(".figure")) == [truth.with_commas()])
  wait(1s)

  box = tab.bounding_box(css("canvas"))
  scale = 0.46 * box.height / sheaves.whole(truth).radius
  var unopened: List<sheaves.Sheaf> = [sheaves.whole(truth)], colors = List<TestColor>()
  while unopened.pop() is some(sheaf) {
    unopened.append(sheaf.parts())
    place = at(box.width, box.height).times(0.5).plus(sheaf.center.times(scale))
    if sheaf.strands == 1 { colors.push(color_at(tab, place)) }
  }

  expect (colors.count(is_teal), colors.count(is_gold)) == (10, truth - 10)
}

test "with reduced motion, the count cuts straight to the first ten strands" {
  set_time_limit(3m)
  tab = start_game()
  tab.set_reduced_motion(true)
  _ = watch(tab)
  guess(tab, 10)
  wait(250ms)
  first_look = List.filled_by(30, x => color_at(tab, at(F64(x) * 12.0, 150.0)))
  wait(1500ms)
  expect List.filled_by(30, x => color_at(tab, at(F64(x) * 12.0, 150.0))) == first_look
}
