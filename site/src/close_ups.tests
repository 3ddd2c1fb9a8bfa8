// The labels on a finished close-up.
import test_tabs { BrowserTab, becomes_true, css, wait }
import ./art/axis { read_label }
import ./art/geometry { is_on_canvas }
import ./art/ink { dough }
import ./audience { Audience }
import ./helpers/measuring { screens }
import ./helpers/player { guess }
import ./helpers/reloading { at_question }
import ./helpers/spectator { Memory, Spectator, words_in }
import ./rules/bowl { Bowl }
import ./rules/routine { Move, scripted }
import ./rules/samples { with_nine_millions }

with test_tabs
with Audience, Memory = Spectator()

// Folds, and then thirds.
fn making(count: Int) -> Bowl {
  var start = count, moves = List<Move>()
  while start > 5 {
    move: Move = if start % 3 == 0 { :thirds } else { :fold }
    start /= if move == :thirds { 3 } else { 2 }
    moves.insert(0, move)
  }

  made = scripted(start, moves)
  expect made.count() == count
  Bowl { routine: made, guess: 5 }
}

// The count rests on its total for a second and a half, so this leaves the frames short.
fn finish_count(bowl: Bowl) -> BrowserTab {
  tab = at_question(bowl)
  guess(tab, 100)
  expect becomes_true(15s, () => tab.texts(css(".figure")) == [bowl.routine.count().with_commas()])
  wait(250ms)
  tab.set_frame_rate(20)
  wait(250ms)
  tab
}

// The numbers that the labels give on this screen, all of which have to be whole.
fn read_labels(tab: BrowserTab, width: Int, height: Int) -> List<Int> {
  tab.resize(width, height)
  wait(100ms)
  canvas = tab.bounding_box(css("canvas"))
  expect Memory.labels().all(label => is_on_canvas(label.area, canvas.width, canvas.height))
  expect Memory.covered_words().map(words => "{words} at {width}×{height}") == []
  words_in(dough).map(label => read_label(label))
}

test "on a phone, each of ten sheaves has a whole label" {
  set_time_limit(3m)
  (bowl, full, rest) =
    each((with_nine_millions(5), 1_000_000, 139_392), (making(944_784), 100_000, 44_784))
  tab = finish_count(bowl)
  for (width, height) in [(320, 568), (667, 331)] {
    expect read_labels(tab, width, height) == List<Int>.filled(9, full) + [rest]
  }
}

test "on every screen, a close-up's labels are whole and add up to the count" {
  set_time_limit(8m)

  // The long labels have from six to ten sheaves. 81 and 6 have lone strands.
  count = each([
    5_242_880, 6_291_456, 7_864_320, 8_388_608, 9_437_184, 531_441, 655_360, 786_432, 885_735,
    983_040, 93_312, 98_415, 9720, 972, 81, 6,
  ])

  tab = finish_count(making(count))
  for (width, height) in screens { expect read_labels(tab, width, height).sum() == count }
}
