// What the cook does and the placard says, read from the canvas.
import test_tabs { TestColor, css, open_tab, wait }
import ./audience { Audience }
import ./helpers/expected { sign_of }
import ./helpers/pixels { Stall, is_dough }
import ./helpers/player { guess_and_skip, start_game, watch_closely }
import ./helpers/spectator { Memory, Spectator, words }

with test_tabs

const skin = TestColor { r: 0xe9, g: 0xae, b: 0x80, a: 255 }
const steel = TestColor { r: 0xae, g: 0xb6, b: 0xc8, a: 255 }

// Each move puts something where no other move does.
fn gestures_in(stall: Stall) -> List<Text> {
  signs = [
    ("Fold", stall.color(-70.0, 246.0) == skin),       // The hands meet in front of the chest.
    ("Cut", stall.color(8.0, 390.0) == steel),         // The cleaver has gone through.
    ("Thirds", stall.color(-172.0, 228.0) == skin),    // One hand is whipped up high.
    ("Toss", stall.has_noodles(180.0, 145.0, 160.0)),  // Half the bundle is in the air.
    ("Join", stall.color(140.0, 424.0) == skin),       // One hand reaches for the tray.
  ]
  signs.filter(((_, is_shown)) => is_shown).map(((move, _)) => "{move}")
}

fn has_full_tray(stall: Stall) -> Bool { stall.has_noodles(194.0, 488.0, 496.0) }

test "in a real game, the cook acts out each move as it's called, and no other" {
  set_time_limit(5m)
  tab = start_game()
  var acted = Set<Text>()
  for _ in 0..3 {
    stall = Stall(tab)
    var gestures = List<Text>()
    tab.set_frame_rate(10)
    seen = watch_closely(tab, 100, so_far => {
      number = so_far.moves.size
      for gesture in gestures_in(stall) {
        if gestures.last() != "{number}. {gesture}" { gestures.push("{number}. {gesture}") }
      }

      if so_far.trays[number] == so_far.trays[number - 1] {
        expect has_full_tray(stall) == (so_far.trays[number] > 0)
      }
    })

    expect gestures == List.filled_by(seen.moves.size, i => "{i + 1}. {seen.moves[i]}")

    // By the question, the strands have blurred together, so the blue jacket shows through no gap.
    across_bundle = List.filled_by(30, down => stall.color(0.0, 297.0 + 2.0 * F64(down)))
    expect across_bundle.all(color => color.r > color.b)
    expect has_full_tray(stall) == (seen.trays.last() != 0)
    for move in seen.moves { acted.add(move) }
    tab.set_frame_rate(4)
    guess_and_skip(tab, 1000)
    tab.click("Next bowl")
  }

  expect acted.size == 5
}

test "the cook starts with as many strands as the page says" {
  set_time_limit(3m)
  tab = start_game()
  wait(500ms)

  // Count the strands that cross the cook's chest.
  box = tab.bounding_box(css("canvas"))
  column = List.filled_by(
    70,
    y => is_dough(tab.color_at(css("canvas"), box.width / 2.0, box.height / 2.0 + F64(y))),
  )
  strands = List.filled_by(69, y => column[y + 1] and not column[y]).count(is_edge => is_edge)
  expect tab.texts(css(".figure")) == ["Starting with {strands} strands"]
}

test "the cook acts out the move that's named, and what's tossed waits on the tray" {
  set_time_limit(3m)
  tab = open_tab("/")
  tab.set_frame_rate(10)
  var seen = List<Text>()
  for _ in 0..6 {
    // Each wait ends just before the middle of a move.
    wait(1700ms)
    var sights = tab.texts(css(".showing b"))
    if Stall(tab).has_noodles(180.0, 140.0, 192.0) { sights.push("air") }
    if Stall(tab).has_noodles(194.0, 480.0, 500.0) { sights.push("tray") }
    seen.push(sights.join(", "))
  }

  expect seen == ["Fold ×2", "Cut ×2", "Toss ÷2, air", "Thirds ×3, tray", "Join +, tray", ""]
}

test "the placard shows the opening handful, then each move as it's called, and never the count"
    with Audience, Memory = Spectator() {
  set_time_limit(5m)
  tab = start_game()
  for _ in 0..4 {
    wait(250ms)
    opening = words()
    seen = watch_closely(tab, 250, so_far => {
      move = so_far.moves[so_far.moves.size - 1]
      expect words() == [sign_of(move), move]
    })

    expect opening == ["{seen.counts[0]}", "strands"]
    expect words() == ["?", "strands"]
    guess_and_skip(tab, 1000)
    tab.click("Next bowl")
  }
}
