// That nothing on a graph covers a word, a line or a dot, on screens of every size.
import test_tabs { BrowserTab, wait }
import ./art/ink { gold, teal }
import ./audience { Audience, Stroke }
import ./helpers/measuring { on_each_screen }
import ./helpers/pixels { switch_area, unreadable_words }
import ./helpers/player {
  go_on, guess_and_skip, just_under, play_bowl, rounded_up, start_game, start_lesson, watch,
  watch_lesson,
}
import ./helpers/spectator { Memory, Spectator, touches, words_in }

with test_tabs
with Audience, Memory = Spectator()

// Whatever is hidden on a bowl's graph: a word, or a line or dot of any color.
fn hidden_on_graph(tab: BrowserTab) -> List<Text> {
  words = unreadable_words(tab)
  switch = switch_area(tab) else panic("a bowl's graph has a switch")
  strokes = Memory.covered_strokes() + Memory.strokes().filter(stroke => touches(stroke, switch))
  words + strokes.map(describe)
}

// The bill's figures have no backings, and may cross its hairline grid.
fn hidden_on_bill(tab: BrowserTab) -> List<Text> {
  words = unreadable_words(tab)
  words + Memory.covered_strokes().filter(stroke => stroke.width > 1.0).map(describe)
}

fn describe(stroke: Stroke) -> Text {
  "a {if stroke.points.size > 1 { "line" } else { "dot" }} in {stroke.color}"
}

test "each word on a bowl's graph or the bill's can be read" {
  set_time_limit(10m)
  tab = start_game()
  var unreadable = List<Text>()
  for round in 1..=7 {
    truth = watch(tab).count()

    // A close guess crowds the two figures together, and the highest makes the longest figure.
    guess_and_skip(tab, if round is 2 | 3 { 10_000_000 } else { just_under(truth) })
    wait(1s)
    for _ in 0..2 {
      unreadable.append(on_each_screen(tab, () => hidden_on_graph(tab)))
      tab.click("Log scale")
    }

    go_on(tab, round)
  }

  expect unreadable + on_each_screen(tab, () => hidden_on_bill(tab)) == []
}

test "a bowl's graph has both its figures, and hides nothing, however far out the guess is" {
  set_time_limit(10m)
  tab = start_game()
  var hidden = List<Text>()

  // These run from 115× too low to 5,000× too high, on routines of 6 to 30 moves.
  for round, guessed in [1_000_000, 1000, 32, 10, 100_000, 1_000_000, 70_000] {
    if round > 0 { tab.click("Next bowl") }
    seen = play_bowl(tab, guessed)
    wait(1s)
    for _ in 0..2 {
      hidden.append(on_each_screen(tab, () => {
        faults = hidden_on_graph(tab)
        expect words_in(gold).has(seen.count().with_commas())
        expect words_in(teal).has(guessed.with_commas())
        faults
      }))

      tab.click("Log scale")
    }
  }

  expect hidden == []
}

test "a lesson's graph hides nothing, wherever the guesses are" {
  set_time_limit(10m)
  tab = start_lesson()
  var hidden = List<Text>()
  for round in 1..=7 {
    // The guesses are on the count, at the top of the scale, or at its two ends in turn.
    seen = watch_lesson(tab, so_far => match round % 3 {
      1 => max(rounded_up(so_far.count()), 6)
      2 => 10_000_000
      else => [10_000_000, 6][so_far.answers.size % 2]
    })

    guess_and_skip(tab, [6, rounded_up(seen.count()), 10_000_000][round % 3])
    wait(1s)
    for _ in 0..2 {
      hidden.append(on_each_screen(tab, () => {
        faults = hidden_on_graph(tab)
        expect Memory.strokes().count(dot => dot.width == 17.0) == seen.answers.size + 1
        faults
      }))

      tab.click("Log scale")
    }

    go_on(tab, round)
  }

  expect hidden == []
}
