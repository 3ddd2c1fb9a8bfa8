// That what the page shows can be seen, on screens of every size.
import test_tabs { BrowserTab, becomes_true, css, wait }
import ./art/geometry { Area, at }
import ./audience { Audience }
import ./player { guess, play_bowl, position_of, screens, start_game, thousand, watch }
import ./spectator { Memory, Spectator, words_under }

with test_tabs

// What `find` finds on each screen. It leaves the window small, as that's quick to draw.
fn on_each_screen(tab: BrowserTab, find: fn() -> List<Text>) -> List<Text> {
  var found = List<Text>()
  for (width, height) in screens {
    tab.resize(width, height)
    found.append(find().map(fault => "{fault} at {width}×{height}"))
  }

  tab.resize(390, 700)
  found
}

// Nothing that holds words is too narrow for them, and nothing has to be scrolled sideways.
fn screens_that_cut_words(tab: BrowserTab) -> List<Text> {
  holders = css("html, main, h1, h2, h3, p, li, button, label, dialog, :has(> table), table *")
  on_each_screen(tab, () => if tab.overflows_horizontally(holders) {
    ["words are cut"]
  } else {
    []
  })
}

test "the working shows every digit of a count over 100,000" {
  set_time_limit(5m)
  tab = start_game()
  while play_bowl(tab, thousand).count() < 100_000 { tab.click("Next bowl") }
  tab.resize(1280, 800)
  tab.click("Move by move")
  expect not tab.overflows_horizontally(css("td, td *"))
}

test "no words are cut short at any point in a game, even with the longest guesses" {
  set_time_limit(8m)
  tab = start_game()
  for round in 1..=7 {
    expect screens_that_cut_words(tab) == []
    _ = watch(tab)
    tab.type("Your guess", "185")
    expect screens_that_cut_words(tab) == []
    tab.click("Count them")
    wait(750ms)
    expect screens_that_cut_words(tab) == []
    tab.click("Skip")
    wait(750ms)
    expect screens_that_cut_words(tab) == []
    tab.click("Move by move")
    expect screens_that_cut_words(tab) == []
    tab.click("Close")
    tab.click(if round < 7 { "Next bowl" } else { "See the bill" })
  }

  expect screens_that_cut_words(tab) == []
}

fn is_in_sight(tab: BrowserTab, target: Str, window_height: Int) -> Bool {
  box = tab.bounding_box(target)
  box.y.round() >= 0.0 and (box.y + box.height).round() <= F64(window_height)
}

test "on a phone that's held sideways, the count plays in sight" {
  set_time_limit(3m)
  tab = start_game()
  tab.resize(667, 331)
  _ = watch(tab)
  guess(tab, thousand)
  wait(1s)
  expect is_in_sight(tab, css("canvas"), 331)
}

test "every picture begins wholly in sight, and so does the slider, whatever the screen" {
  set_time_limit(8m)
  tab = start_game()
  var hidden = List<Text>()

  // The last bowl and the bill get the shortest screen.
  for round, (width, height) in screens.reversed() + [(667, 331)] {
    tab.resize(width, height)
    if round > 0 { tab.click("Next bowl") }
    wait(250ms)
    var checks: List<(Text, Bool)> = [("the cook", is_in_sight(tab, css("canvas"), height))]
    _ = watch(tab)
    checks.push(("the slider", is_in_sight(tab, "Your guess", height)))
    guess(tab, thousand)
    wait(750ms)
    checks.push(("the count", is_in_sight(tab, css("canvas"), height)))
    checks.push(("its total", is_in_sight(tab, css(".figure"), height)))
    tab.click("Skip")
    wait(750ms)
    checks.push(("the graph", is_in_sight(tab, css("canvas"), height)))
    checks.push(("the verdict", is_in_sight(tab, css("h2"), height)))
    for (sight, is_seen) in checks {
      if not is_seen { hidden.push("{sight} at {width}×{height}") }
    }
  }

  tab.click("See the bill")
  wait(250ms)
  expect hidden == []
  expect is_in_sight(tab, css("canvas"), 331) and is_in_sight(tab, css("h2"), 331)
}

// The words in the next picture that are under a label or the switch, or run off the canvas.
fn unreadable_words(tab: BrowserTab) -> List<Text> {
  wait(250ms)
  canvas = tab.bounding_box(css("canvas"))
  var words = Memory.covered_words()
  for label in Memory.labels() {
    Area { corner, width, height } = label.area
    is_inside =
      0.0 <= corner.x <= canvas.width - width and 0.0 <= corner.y <= canvas.height - height
    if not is_inside { words.push(label.text) }
  }

  if tab.count(css("#stage label")) > 0 {
    switch = tab.bounding_box(css("#stage label"))
    corner = at(switch.x - canvas.x, switch.y - canvas.y)
    words.append(words_under(Memory.labels(), Area {
      corner,
      width: switch.width,
      height: switch.height,
    }))
  }

  words
}

test "each word on a finished close-up or a graph can be read" with Audience, Memory = Spectator() {
  set_time_limit(10m)
  tab = start_game()
  var unreadable = List<Text>()
  for round in 1..=7 {
    truth = watch(tab).count()

    // A close guess crowds the two figures together, and the highest makes the longest figure.
    guess(tab, if round is 2 | 3 { 185 } else { position_of(truth) - 1 })
    expect becomes_true(15s, () => tab.texts(css(".figure")) == [truth.with_commas()])
    (width, height) = screens[0]
    tab.resize(width, height)
    wait(750ms)
    unreadable.append(unreadable_words(tab))
    wait(2500ms)
    for _ in 0..2 {
      unreadable.append(on_each_screen(tab, () => unreadable_words(tab)))
      tab.click("Log scale")
    }

    tab.click(if round < 7 { "Next bowl" } else { "See the bill" })
  }

  expect unreadable + on_each_screen(tab, () => unreadable_words(tab)) == []
}
