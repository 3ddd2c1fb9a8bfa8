// What can be seen of "Move by move".
import test_tabs { BoundingBox, BrowserTab, css }
import ./helpers/measuring { screens }
import ./helpers/player { guess_and_skip }
import ./helpers/reloading { at_question }
import ./rules/bowl { Answer, Bowl }
import ./rules/samples { taught, with_a_slow_start, with_cuts, with_nine_millions }

with test_tabs

fn is_within(inner: BoundingBox, outer: BoundingBox) -> Bool {
  -0.5 <= inner.x - outer.x <= outer.width - inner.width + 0.5
    and -0.5 <= inner.y - outer.y <= outer.height - inner.height + 0.5
}

// Whether it's all in the window and the dialog, and in the table's own box if it's part of that.
fn shows_whole(
  tab: BrowserTab,
  target: Str,
  window: (Int, Int),
  is_in_table: Bool = false,
) -> Bool {
  box = tab.bounding_box(target)
  is_within(box, BoundingBox { x: 0.0, y: 0.0, width: F64(window.0), height: F64(window.1) })
    and is_within(box, tab.bounding_box(css("dialog")))
    and (not is_in_table or is_within(box, tab.bounding_box(css(":has(> table)"))))
}

// What the dialog has to open with, and doesn't.
fn out_of_sight(tab: BrowserTab, window: (Int, Int)) -> List<Text> {
  var hidden = List<Text>()
  if not shows_whole(tab, css("dialog h2"), window) { hidden.push("the title") }
  for heading in ["Move", "In hand", "On tray", "Your gut"] {
    if not shows_whole(tab, css("th", text: heading), window, is_in_table: true) {
      hidden.push(heading)
    }
  }

  start = css("tbody tr", showing: "Start")
  if not shows_whole(tab, start, window, is_in_table: true) { hidden.push("Start") }
  if not shows_whole(tab, "Close", window) { hidden.push("Close") }
  hidden
}

test "on a sideways phone, the working opens with its headings, and the rest can be scrolled to" {
  set_time_limit(3m)

  // There are too few strands for a stop after move 5.
  lesson = Bowl {
    ..with_a_slow_start(5),
    is_lesson: true,
    answers: [Answer { moves: 10, guess: 100 }],
  }

  (bowl, count) = each((with_cuts(5), "192"), (lesson, "1,152"))
  tab = at_question(bowl)
  guess_and_skip(tab, 100)
  for window in [(667, 331), (844, 340)] {
    tab.resize(window.0, window.1)
    tab.click("Move by move")
    expect out_of_sight(tab, window) == []

    tab.scroll_by(css(":has(> table)"), 0.0, 2000.0)
    last_count = css("tbody tr:last-child > :nth-child(2)", text: count)
    expect shows_whole(tab, last_count, window, is_in_table: true)
    tab.scroll_by(css("dialog h2"), 0.0, 2000.0)
    expect shows_whole(tab, css("dialog p"), window)
    tab.press("enter")
    expect tab.count(css("dialog")) == 0 and tab.is_focused("Move by move")
  }
}

test "the working opens with its headings and Close on every screen, however long it is" {
  set_time_limit(5m)
  wild = taught([10_000_000, 5, 10_000_000, 5, 10_000_000], with_nine_millions(5))
  bowl = each(with_cuts(5), taught([90], with_cuts(5)), with_nine_millions(5), wild)
  tab = at_question(bowl)
  guess_and_skip(tab, 10_000_000)
  var hidden = List<Text>()
  for (width, height) in screens {
    tab.resize(width, height)
    tab.click("Move by move")
    hidden.append(out_of_sight(tab, (width, height)).map(part => "{part} at {width}×{height}"))
    tab.click("Close")
  }

  expect hidden == []
}
