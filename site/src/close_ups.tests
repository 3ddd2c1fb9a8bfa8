// The labels on a finished close-up.
import test_tabs { BrowserTab, becomes_true, css, wait }
import ./art/ink { dough }
import ./audience { Audience }
import ./player { at_question, guess, hundred }
import ./rules/bowl { Bowl }
import ./rules/routine { Move, scripted }
import ./rules/samples { with_nine_millions }
import ./spectator { Memory, Spectator, words_in }

with test_tabs
with Audience, Memory = Spectator()

fn multiplied(start: routine.Handful, folds: Size, thirds: Size) -> Bowl {
  moves = List<Move>.filled(folds, :fold) + List<Move>.filled(thirds, :thirds)
  Bowl { routine: scripted(start, moves), guess: 5 }
}

// The count rests on its total for a second and a half, so this leaves the frames short.
fn finish_count(bowl: Bowl) -> BrowserTab {
  tab = at_question(bowl)
  guess(tab, hundred)
  expect becomes_true(15s, () => tab.texts(css(".figure")) == [bowl.routine.count().with_commas()])
  wait(250ms)
  tab.set_frame_rate(20)
  wait(250ms)
  tab
}

// The numbers that the labels give on this screen, all of which have to be whole.
fn read_labels(tab: BrowserTab, width: Int, height: Int) -> List<Int> {
  tab.resize(width, height)
  wait(100ms)
  canvas = tab.bounding_box(css("canvas"))
  for label in Memory.labels() {
    expect 0.0 <= label.area.corner.x <= canvas.width - label.area.width
    expect 0.0 <= label.area.corner.y <= canvas.height - label.area.height
  }

  expect Memory.covered_words().map(words => "{words} at {width}×{height}") == []
  words_in(dough).map(label => {
    digits = label.replace(",", "").replace("k", "000").replace("M", "000000")
    digits.to_int() else panic("a label reads {label}")
  })
}

test "on a phone, each of ten sheaves has a whole label" {
  set_time_limit(3m)
  (bowl, full, rest) =
    each((with_nine_millions(5), 1_000_000, 139_392), (multiplied(3, 4, 9), 100_000, 44_784))
  tab = finish_count(bowl)
  for (width, height) in [(320, 568), (667, 331)] {
    expect read_labels(tab, width, height) == List<Int>.filled(9, full) + [rest]
  }
}
