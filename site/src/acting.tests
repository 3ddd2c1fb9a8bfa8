// What the cook does in a real game, read from the canvas's pixels.
import test_tabs { BoundingBox, BrowserTab, TestColor, css }
import ./art/geometry { at }
import ./helpers/pixels { color_at, is_dough }
import ./helpers/player { guess_and_skip, start_game, thousand, watch_closely }

with test_tabs

// The canvas, measured in the stall's own units.
data Stall { tab: BrowserTab, box: BoundingBox }

fn Stall.color(self, x: F64, y: F64) -> TestColor {
  color_at(@tab, at(@box.width / 2.0, 0.0).plus(at(x, y).times(@box.height / 560.0)))
}

const skin = TestColor { r: 0xe9, g: 0xae, b: 0x80, a: 255 }
const steel = TestColor { r: 0xae, g: 0xb6, b: 0xc8, a: 255 }

// Each move puts something where no other move does.
fn Stall.gestures(self) -> List<Text> {
  signs = [
    ("Fold", @color(-70.0, 246.0) == skin),     // The hands meet in front of the chest.
    ("Cut", @color(8.0, 390.0) == steel),       // The cleaver has gone through.
    ("Thirds", @color(-172.0, 228.0) == skin),  // One hand is whipped up high.
    ("Toss", @has_noodles(180.0, 145.0, 8)),    // Half the bundle is in the air.
    ("Join", @color(140.0, 424.0) == skin),     // One hand reaches for the tray.
  ]
  signs.filter(((_, is_shown)) => is_shown).map(((move, _)) => "{move}")
}

// Whether any noodles cross an upright line, which is looked at every two units.
fn Stall.has_noodles(self, x: F64, top: F64, looks: Size) -> Bool {
  List.filled_by(looks, look => top + 2.0 * F64(look)).any(y => is_dough(@color(x, y)))
}

fn Stall.has_full_tray(self) -> Bool { @has_noodles(194.0, 488.0, 5) }

test "in a real game, the cook acts out each move as it's called, and no other" {
  set_time_limit(5m)
  tab = start_game()
  var acted = Set<Text>()
  for _ in 0..3 {
    stall = Stall { tab, box: tab.bounding_box(css("canvas")) }
    var gestures = List<Text>()
    tab.set_frame_rate(10)
    seen = watch_closely(tab, 100, so_far => {
      number = so_far.moves.size
      for gesture in stall.gestures() {
        if gestures.last() != "{number}. {gesture}" { gestures.push("{number}. {gesture}") }
      }

      if so_far.trays[number] == so_far.trays[number - 1] {
        expect stall.has_full_tray() == (so_far.trays[number] > 0)
      }
    })

    expect gestures == List.filled_by(seen.moves.size, i => "{i + 1}. {seen.moves[i]}")

    // By the question, the strands have blurred together, so the blue jacket shows through no gap.
    across_bundle = List.filled_by(30, down => stall.color(0.0, 297.0 + 2.0 * F64(down)))
    expect across_bundle.all(color => color.r > color.b)
    expect stall.has_full_tray() == (seen.trays.last() != 0)
    for move in seen.moves { acted.add(move) }
    tab.set_frame_rate(4)
    guess_and_skip(tab, thousand)
    tab.click("Next bowl")
  }

  expect acted.size == 5
}
