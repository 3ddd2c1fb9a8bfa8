// "Move by move", which the code calls the working: what it lists, and what can be seen of it.
import test_tabs { BoundingBox, BrowserTab, css }
import ./helpers/measuring { is_in_sight, misfits, screens }
import ./helpers/player {
  go_on, guess_and_skip, play_bowl, play_lesson_bowl, start_game, start_lesson, watch_lesson,
}
import ./helpers/reloading { at_question }
import ./rules/bowl { Answer, Bowl }
import ./rules/samples { taught, with_a_slow_start, with_cuts, with_nine_millions }

with test_tabs

fn is_within(inner: BoundingBox, outer: BoundingBox) -> Bool {
  -0.5 <= inner.x - outer.x <= outer.width - inner.width + 0.5
    and -0.5 <= inner.y - outer.y <= outer.height - inner.height + 0.5
}

// Whether it's all in the window and the dialog, and in the table's own box if it's part of that.
fn shows_whole(
  tab: BrowserTab,
  target: Str,
  window: (Int, Int),
  is_in_table: Bool = false,
) -> Bool {
  box = tab.bounding_box(target)
  is_within(box, BoundingBox { x: 0.0, y: 0.0, width: F64(window.0), height: F64(window.1) })
    and is_within(box, tab.bounding_box(css("dialog")))
    and (not is_in_table or is_within(box, tab.bounding_box(css(":has(> table)"))))
}

// What the dialog has to open with, and doesn't.
fn missing_parts(tab: BrowserTab, window: (Int, Int)) -> List<Text> {
  var hidden = List<Text>()
  if not shows_whole(tab, css("dialog h2"), window) { hidden.push("the title") }
  for heading in ["Move", "In hand", "On tray", "Your gut"] {
    if not shows_whole(tab, css("th", text: heading), window, is_in_table: true) {
      hidden.push(heading)
    }
  }

  start = css("tbody tr", showing: "Start")
  if not shows_whole(tab, start, window, is_in_table: true) { hidden.push("Start") }
  if not shows_whole(tab, "Close", window) { hidden.push("Close") }
  hidden
}

test "on a sideways phone, the working opens with its headings, and the rest can be scrolled to" {
  set_time_limit(3m)

  // There are too few strands for a stop after move 5.
  lesson = Bowl {
    ..with_a_slow_start(5),
    is_lesson: true,
    answers: [Answer { moves: 10, guess: 100 }],
  }

  (bowl, count) = each((with_cuts(5), "192"), (lesson, "1,152"))
  tab = at_question(bowl)
  guess_and_skip(tab, 100)
  for window in [(667, 331), (844, 340)] {
    tab.resize(window.0, window.1)
    tab.click("Move by move")
    expect missing_parts(tab, window) == []

    tab.scroll_by(css(":has(> table)"), 0.0, 2000.0)
    last_count = css("tbody tr:last-child > :nth-child(2)", text: count)
    expect shows_whole(tab, last_count, window, is_in_table: true)
    tab.scroll_by(css("dialog h2"), 0.0, 2000.0)
    expect shows_whole(tab, css("dialog p"), window)
    tab.press("enter")
    expect tab.count(css("dialog")) == 0 and tab.is_focused("Move by move")
  }
}

test "the working opens with its headings and Close on every screen, however long it is" {
  set_time_limit(5m)
  wild = taught([10_000_000, 5, 10_000_000, 5, 10_000_000], with_nine_millions(5))
  bowl = each(with_cuts(5), taught([90], with_cuts(5)), with_nine_millions(5), wild)
  tab = at_question(bowl)
  guess_and_skip(tab, 10_000_000)
  var hidden = List<Text>()
  for (width, height) in screens {
    tab.resize(width, height)
    tab.click("Move by move")
    hidden.append(missing_parts(tab, (width, height)).map(part => "{part} at {width}×{height}"))
    tab.click("Close")
  }

  expect hidden == []
}

test "the working lists the moves that were called, with the count after each" {
  set_time_limit(3m)
  tab = start_game()
  seen = play_bowl(tab, 100)
  tab.click("Move by move")
  felt = [5, 10, 17, 31, 56, 100]
  rows = List.filled_by(6, i => "{i + 1}. {seen.moves[i]} {seen.counts[i + 1]} 0 {felt[i]}")
  expect tab.texts(css("tbody tr")) == ["Start 3 0 3"] + rows
  last_column = tab.bounding_box(css("th", text: "Your gut"))
  dialog = tab.bounding_box(css("dialog"))
  expect last_column.x + last_column.width <= dialog.x + dialog.width
  tab.press("escape")
  expect tab.count(css("dialog")) == 0 and tab.is_focused("Move by move")
}

test "the working follows the tray through tosses and joins" {
  set_time_limit(3m)
  tab = start_game()
  for _ in 0..2 {
    _ = play_bowl(tab, 1000)
    tab.click("Next bowl")
  }

  seen = play_bowl(tab, 1000)
  expect seen.moves.has("Toss") and seen.moves.has("Join")
  tab.click("Move by move")
  expect tab.texts(css("tbody tr > :nth-child(2)")) == seen.counts.map(held => held.with_commas())
  expect tab.texts(css("tbody tr > :nth-child(3)")) == seen.trays.map(tray => tray.with_commas())
}

test "a lesson's working gives the gut's line, and marks the player's own guesses" {
  set_time_limit(3m)
  tab = start_lesson()
  _ = play_lesson_bowl(tab, [24, 12])
  tab.click("Move by move")
  expect tab.texts(css("tbody tr > :nth-child(2)")) == ["3", "6", "12", "24", "48", "96", "192"]
  expect tab.texts(css("tbody tr > :nth-child(4)")) == ["3", "5", "7", "10", "16", "★ 24", "★ 12"]
  expect tab.has_text(css("dialog p"), "★ marks your own guesses. The rest are filled in as if")
}

test "the working shows every digit of a count over 100,000" {
  set_time_limit(5m)
  tab = start_game()
  while play_bowl(tab, 1000).count() < 100_000 { tab.click("Next bowl") }
  tab.resize(1280, 800)
  tab.click("Move by move")
  expect not tab.overflows_horizontally(css("td, td *"))
}

test "the working fits every screen in each bowl of a game or a lesson, with the longest guesses" {
  set_time_limit(10m)
  tab = start_game(button: each("Start cooking", "Take a lesson"))
  for round in 1..=7 {
    _ = watch_lesson(tab, _ => 10_000_000)
    guess_and_skip(tab, 10_000_000)
    tab.click("Move by move")
    expect misfits(tab) == []
    tab.resize(320, 568)
    expect is_in_sight(tab, "Close", 568) and is_in_sight(tab, css("dialog h2"), 568)
    tab.click("Close")
    go_on(tab, round)
  }
}
