// That what the page shows can be seen, on screens of every size.
import test_tabs { BoundingBox, BrowserTab, becomes_true, css, open_tab, wait }
import ./art/geometry { Area, at, is_on_canvas }
import ./art/ink { gold, teal }
import ./audience { Audience, Stroke }
import ./helpers/measuring { is_in_sight, on_each_screen, screens }
import ./helpers/player {
  answer, go_on, guess, guess_and_skip, just_under, play_bowl, rounded_up, slide_to, start_game,
  start_lesson, watch, watch_lesson,
}
import ./helpers/spectator { Memory, Spectator, touches, words_in, words_under }

with test_tabs

// What's inside the padding of the dialog, which may scroll, or else of the panel below the
// picture.
fn room_for_buttons(tab: BrowserTab, panel: Str) -> BoundingBox {
  if panel == "dialog" { return tab.bounding_box(css("dialog .panel")) }
  BoundingBox { x, y, width, height } = tab.bounding_box(css(panel))
  side = if tab.bounding_box(css("html")).width <= 720.0 { 16.0 } else { 28.0 }
  BoundingBox { x: x + side, y: y + 8.0, width: width - 2.0 * side, height: height - 22.4 }
}

fn stray_buttons(tab: BrowserTab) -> List<Text> {
  panel = if tab.count(css("dialog")) > 0 { "dialog" } else { ".dock" }
  names = tab.texts(css("{panel} button"))
  if names.is_empty() { return [] }
  room = room_for_buttons(tab, panel)
  var found = List<Text>()
  for index, box in tab.bounding_boxes(css("{panel} button")) {
    is_inside = -0.1 <= box.x - room.x <= room.width - box.width + 0.1
      and -0.1 <= box.y - room.y <= room.height - box.height + 0.1
    if not is_inside { found.push("{names[index]} strays") }
  }

  found
}

// Nothing that holds words is too narrow for them, nothing has to be scrolled sideways, and every
// button is inside its panel's padding.
fn misfits(tab: BrowserTab) -> List<Text> {
  holders = css("html, main, h1, h2, h3, p, li, button, label, dialog, :has(> table), table *")
  on_each_screen(tab, () => {
    var faults = stray_buttons(tab)
    if tab.overflows_horizontally(holders) { faults.push("words are cut") }
    faults
  })
}

test "the welcome's words and buttons fit every screen" {
  set_time_limit(3m)
  expect misfits(open_tab("/")) == []
}

test "the words and buttons fit at every point in a game, even with the longest guesses" {
  set_time_limit(8m)
  tab = start_game()
  for round in 1..=7 {
    expect misfits(tab) == []
    _ = watch(tab)
    slide_to(tab, 10_000_000)
    expect misfits(tab) == []
    tab.click("Count them")
    wait(750ms)
    expect misfits(tab) == []
    tab.click("Skip")
    wait(750ms)
    expect misfits(tab) == []
    tab.click("Move by move")
    expect misfits(tab) == []
    tab.click("Close")
    go_on(tab, round)
  }

  expect misfits(tab) == []
}

test "on a phone that's held sideways, the count plays in sight" {
  set_time_limit(3m)
  tab = start_game()
  tab.resize(667, 331)
  _ = watch(tab)
  guess(tab, 1000)
  wait(1s)
  expect is_in_sight(tab, css("canvas"), 331)
}

test "every picture begins wholly in sight, and so does the slider, whatever the screen" {
  set_time_limit(8m)
  tab = start_game()
  var hidden = List<Text>()

  // The last bowl and the bill get the shortest screen.
  for round, (width, height) in screens.reversed() + [(667, 331)] {
    tab.resize(width, height)
    if round > 0 { tab.click("Next bowl") }
    wait(250ms)
    var checks: List<(Text, Bool)> = [("the cook", is_in_sight(tab, css("canvas"), height))]
    _ = watch(tab)
    checks.push(("the slider", is_in_sight(tab, "Your guess", height)))
    guess(tab, 1000)
    wait(750ms)
    checks.push(("the count", is_in_sight(tab, css("canvas"), height)))
    checks.push(("its total", is_in_sight(tab, css(".figure"), height)))
    tab.click("Skip")
    wait(750ms)
    checks.push(("the graph", is_in_sight(tab, css("canvas"), height)))
    checks.push(("the verdict", is_in_sight(tab, css("h2"), height)))
    for (sight, is_seen) in checks {
      if not is_seen { hidden.push("{sight} at {width}×{height}") }
    }
  }

  tab.click("See the bill")
  wait(250ms)
  expect hidden == []
  expect is_in_sight(tab, css("canvas"), 331) and is_in_sight(tab, css("h2"), 331)
}

fn switch_area(tab: BrowserTab) -> Area? {
  if tab.count(css("#stage label")) == 0 { return none }
  (canvas, switch) = (tab.bounding_box(css("canvas")), tab.bounding_box(css("#stage label")))
  corner = at(switch.x - canvas.x, switch.y - canvas.y)
  Area { corner, width: switch.width, height: switch.height }
}

// The words in the next picture that are under anything, or run off the canvas.
fn unreadable_words(tab: BrowserTab) -> List<Text> {
  Memory.set_following(true)
  wait(250ms)
  Memory.set_following(false)
  if Memory.strokes().is_empty() { panic("every picture has lines or dots") }
  canvas = tab.bounding_box(css("canvas"))
  var words = Memory.covered_words()
  for label in Memory.labels() {
    if not is_on_canvas(label.area, canvas.width, canvas.height) { words.push(label.text) }
  }

  if switch_area(tab) is some(switch) { words.append(words_under(Memory.labels(), switch)) }

  words
}

// Whatever is hidden on a bowl's graph: a word, or a line or dot of any color.
fn hidden_on_graph(tab: BrowserTab) -> List<Text> {
  words = unreadable_words(tab)
  switch = switch_area(tab) else panic("a bowl's graph has a switch")
  strokes = Memory.covered_strokes() + Memory.strokes().filter(stroke => touches(stroke, switch))
  words + strokes.map(describe)
}

// The bill's figures have no backings, and may cross its hairline grid.
fn hidden_on_bill(tab: BrowserTab) -> List<Text> {
  words = unreadable_words(tab)
  words + Memory.covered_strokes().filter(stroke => stroke.width > 1.0).map(describe)
}

fn describe(stroke: Stroke) -> Text {
  "a {if stroke.points.size > 1 { "line" } else { "dot" }} in {stroke.color}"
}

test "each word on a finished close-up or a graph can be read" with Audience, Memory = Spectator() {
  set_time_limit(10m)
  tab = start_game()
  var unreadable = List<Text>()
  for round in 1..=7 {
    truth = watch(tab).count()

    // A close guess crowds the two figures together, and the highest makes the longest figure.
    guess(tab, if round is 2 | 3 { 10_000_000 } else { just_under(truth) })
    expect becomes_true(15s, () => tab.texts(css(".figure")) == [truth.with_commas()])
    (width, height) = screens[0]
    tab.resize(width, height)
    wait(750ms)
    unreadable.append(unreadable_words(tab))
    wait(2500ms)
    for _ in 0..2 {
      unreadable.append(on_each_screen(tab, () => hidden_on_graph(tab)))
      tab.click("Log scale")
    }

    go_on(tab, round)
  }

  expect unreadable + on_each_screen(tab, () => hidden_on_bill(tab)) == []
}

test "a bowl's graph has both its figures, and hides nothing, however far out the guess is"
    with Audience, Memory = Spectator() {
  set_time_limit(10m)
  tab = start_game()
  var hidden = List<Text>()

  // These run from 115× too low to 5,000× too high, on routines of 6 to 30 moves.
  for round, guessed in [1_000_000, 1000, 32, 10, 100_000, 1_000_000, 70_000] {
    if round > 0 { tab.click("Next bowl") }
    seen = play_bowl(tab, guessed)
    wait(1s)
    for _ in 0..2 {
      hidden.append(on_each_screen(tab, () => {
        faults = hidden_on_graph(tab)
        expect words_in(gold).has(seen.count().with_commas())
        expect words_in(teal).has(guessed.with_commas())
        faults
      }))

      tab.click("Log scale")
    }
  }

  expect hidden == []
}

test "the words and buttons fit at every point in a lesson, even with the longest guesses" {
  set_time_limit(10m)
  tab = start_lesson()
  for round in 1..=7 {
    _ = watch_lesson(tab, seen => {
      if seen.answers.size == 1 and round == 3 { expect misfits(tab) == [] }
      10_000_000
    })

    slide_to(tab, 10_000_000)
    expect misfits(tab) == []
    guess_and_skip(tab, 10_000_000)
    expect misfits(tab) == []
    tab.click("Move by move")
    expect misfits(tab) == []
    tab.resize(320, 568)
    expect is_in_sight(tab, "Close", 568) and is_in_sight(tab, css("dialog h2"), 568)
    tab.click("Close")
    go_on(tab, round)
  }

  expect misfits(tab) == []
}

test "each stop's question is in sight, and so is the cook again after it, whatever the screen" {
  set_time_limit(8m)
  tab = start_lesson()
  var hidden = List<Text>()
  for (width, height) in screens.reversed() {
    tab.resize(width, height)
    var seen = watch(tab)
    expect tab.is_visible("Carry on")
    loop {
      for sight in ["Your guess", css("#question"), css(".figure")] {
        if not is_in_sight(tab, sight, height) { hidden.push("{sight} at {width}×{height}") }
      }

      if tab.is_visible("Count them") { break }
      answer(tab, 1000)
      seen.watch_on(tab, 250, _ => {
        if not is_in_sight(tab, css("canvas"), height) {
          hidden.push("the cook at {width}×{height}")
        }
      })
    }

    guess_and_skip(tab, 1000)
    tab.click("Next bowl")
  }

  expect hidden == []
}

test "a lesson's graph hides nothing, wherever the guesses are"
    with Audience, Memory = Spectator() {
  set_time_limit(10m)
  tab = start_lesson()
  var hidden = List<Text>()
  for round in 1..=7 {
    // The guesses are on the count, at the top of the scale, or at its two ends in turn.
    seen = watch_lesson(tab, so_far => match round % 3 {
      1 => max(rounded_up(so_far.count()), 6)
      2 => 10_000_000
      else => [10_000_000, 6][so_far.answers.size % 2]
    })

    guess_and_skip(tab, [6, rounded_up(seen.count()), 10_000_000][round % 3])
    wait(1s)
    for _ in 0..2 {
      hidden.append(on_each_screen(tab, () => {
        faults = hidden_on_graph(tab)
        expect Memory.strokes().count(dot => dot.width == 17.0) == seen.answers.size + 1
        faults
      }))

      tab.click("Log scale")
    }

    go_on(tab, round)
  }

  expect hidden == []
}

test "after a reload, the way back fits and is in sight, and so is what it leads to" {
  set_time_limit(8m)
  tab = start_lesson()
  var hidden = List<Text>()
  for round, (width, height) in screens {
    back = "Back to bowl {round + 1}"
    tab.resize(width, height)
    for step in 0..3 {
      sights: List<Text> = match step {
        0 => [css("canvas")]
        1 => {
          _ = watch(tab)
          ["Your guess", css("#question"), css(".figure")]
        }
        else => {
          while not tab.is_visible("Count them") {
            answer(tab, 1000)
            expect becomes_true(9s, () => tab.is_visible("Your guess"))
          }

          guess_and_skip(tab, 1000)
          [css("canvas"), css("h2")]
        }
      }

      tab.reload()
      wait(500ms)
      if not is_in_sight(tab, back, height) { hidden.push("{back} at {width}×{height}") }
      tab.press("enter")
      wait(500ms)
      for sight in sights {
        if not is_in_sight(tab, sight, height) { hidden.push("{sight} at {width}×{height}") }
      }
    }

    tab.click("Next bowl")
  }

  tab.reload()
  expect tab.is_visible("Back to bowl 7") and hidden + misfits(tab) == []
}

test "on a phone that's held sideways, each routine starts with the whole cook in sight" {
  set_time_limit(3m)
  tab = start_game()
  tab.resize(844, 390)
  _ = play_bowl(tab, 10)
  tab.scroll_by(css("canvas"), 0.0, 400.0)
  expect tab.bounding_box(css("canvas")).y < 0.0
  tab.click("Next bowl")
  wait(1s)
  expect tab.bounding_box(css("canvas")).y >= 0.0
}
