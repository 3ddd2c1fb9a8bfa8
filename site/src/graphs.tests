// The words and figures that are drawn on the canvas.
import test_tabs { BrowserTab, wait }
import ./art/geometry { at }
import ./art/ink { faint, gold, teal }
import ./audience { Audience }
import ./helpers/expected { sign_of }
import ./helpers/pixels { color_at, graph_point, is_bright, is_gold, is_teal }
import ./helpers/player { Seen, go_on, guess_and_skip, play_bowl, start_game, watch_closely }
import ./helpers/reloading { at_question }
import ./helpers/spectator { Memory, Spectator, words, words_in, words_near }
import ./rules/samples { taught, with_cuts, with_thirds }

with test_tabs
with Audience, Memory = Spectator()

test "the placard shows the opening handful, then each move as it's called, and never the count" {
  set_time_limit(5m)
  tab = start_game()
  for _ in 0..4 {
    wait(250ms)
    opening = words()
    seen = watch_closely(tab, 250, so_far => {
      move = so_far.moves[so_far.moves.size - 1]
      expect words() == [sign_of(move), move]
    })

    expect opening == ["{seen.counts[0]}", "strands"]
    expect words() == ["?", "strands"]
    guess_and_skip(tab, 1000)
    tab.click("Next bowl")
  }
}

// What's written under each of a graph's columns, from left to right.
fn column_labels(tab: BrowserTab, columns: Size) -> List<Text> {
  List.filled_by(columns, column => {
    words_near(graph_point(tab, column, columns, 0.0).plus(at(0.0, 22.0)), 3.0, faint).join("|")
  })
}

// What's written beside a graph at some evenly spaced heights, from bottom to top.
fn axis_labels(tab: BrowserTab, ticks: Size) -> List<Text> {
  List.filled_by(ticks, tick => {
    y = graph_point(tab, 0, 1, F64(tick) / F64(ticks - 1)).y
    words_near(at(46.0, y), 3.0, faint).join("|")
  })
}

test "the graph names its moves in order, and ends its lines with the count and the guess" {
  set_time_limit(5m)
  tab = start_game()
  for _ in 0..3 {
    seen = play_bowl(tab, 1000)
    wait(1s)
    columns = seen.counts.size
    expect column_labels(tab, columns)[1..] == seen.moves.map(move => "{sign_of(move)}")
    expect words_in(gold) == [seen.count().with_commas(), "The noodles"]
    expect words_in(teal) == ["1,000", "Your gut"]

    tab.click("Next bowl")
  }
}

test "a small phone's graph has a short routine's signs, and every fifth number of a long one" {
  set_time_limit(5m)
  tab = start_game()
  tab.resize(320, 568)
  expect play_bowl(tab, 1_000_000).count() == 192
  expect column_labels(tab, 7) == ["", "×2", "×2", "×2", "×2", "×2", "×2"]
  for guessed in [1000, 32, 10, 100_000] {
    tab.click("Next bowl")
    _ = play_bowl(tab, guessed)
  }

  tab.click("Next bowl")
  expect play_bowl(tab, 1000).moves.size == 30
  expect column_labels(tab, 31)
    == List.filled_by(31, move => if move > 0 and move % 5 == 0 { "{move}" } else { "" })
}

test "a wide graph spells out its moves, and has each figure where it belongs" {
  set_time_limit(3m)
  tab = start_game()
  seen = play_bowl(tab, 100)
  expect seen.count() == 192 and seen.moves != seen.moves.reversed()
  tab.resize(800, 1000)
  wait(1s)
  expect column_labels(tab, 7) == ["Start"] + seen.moves.map(move => "{move} {sign_of(move)}")
  expect axis_labels(tab, 5) == ["0", "50", "100", "150", "200"]
  top = graph_point(tab, 6, 7, 1.0)
  expect words_near(top.minus(at(0.0, 42.0)), 10.0, gold) == ["192"]
  expect words_near(top.minus(at(0.0, 19.0)), 10.0, teal) == ["100"]
  expect words_in(teal) == ["100", "Your gut, from your guess"]

  // What the audience is told of is really painted there.
  label = Memory.labels().first_where(label => label.text == "192") else panic("it was just seen")
  expect List
    .filled_by(20, x => color_at(tab, label.place.plus(at(F64(x - 20), -3.0))))
    .any(is_gold)

  tab.click("Log scale")
  wait(250ms)
  expect axis_labels(tab, 4) == ["1", "10", "100", "1k"]
}

test "a lesson's key says how many guesses the gut's line is from, where there's room" {
  set_time_limit(3m)
  (bowl, key) = each(
    (taught([90], with_cuts(5)), "Your gut, from your guesses"),
    (taught([], with_thirds(5)), "Your gut, from your guess"),
  )
  tab = at_question(bowl)
  guess_and_skip(tab, 100)
  tab.resize(1000, 800)
  wait(1s)
  expect words_in(teal) == ["100", key]
  tab.resize(375, 667)
  wait(250ms)
  expect words_in(teal) == ["100", "Your gut"]
}

test "on a small phone, the key doesn't cover a guess at the top of the graph" {
  set_time_limit(3m)
  tab = start_game()
  _ = play_bowl(tab, 10_000_000)
  tab.resize(320, 568)
  wait(1s)
  label = Memory.labels().first_where(label => label.text == "10,000,000") else panic("no guess")
  tops_of_digits = List.filled_by(30, x => color_at(tab, label.area.corner.plus(at(F64(x), 3.0))))
  expect tops_of_digits.any(is_teal)
}

// The moves whose stretch of a line has a dark spot. `heights` go from 0 to 1.
fn breaks(tab: BrowserTab, heights: [F64]) -> List<Int> {
  dots = List.filled_by(heights.size, i => graph_point(tab, i, heights.size, heights[i]))
  List.filled_by(dots.size - 1, i => i + 1).filter(move => {
    [0.25, 0.5, 0.75, 1.0].any(
      part => not is_bright(color_at(tab, dots[move - 1].toward(dots[move], part)))
    )
  })
}

fn is_painted(tab: BrowserTab, text: Str) -> Bool {
  label = Memory.labels().first_where(label => label.text == text) else return false
  List
    .filled_by(20, x => label.area.corner.plus(at(F64(x), 3.0)))
    .any(point => is_bright(color_at(tab, point)))
}

test "on a phone, a low guess's figure doesn't break the noodles' line" {
  set_time_limit(8m)
  tab = start_game()
  var broken = List<Text>()

  // These guesses lead to the two bowls below. Each has the tops of its plain and its log axis.
  for round, guessed in [10, 1_000_000, 32, 10, 10, 10, 70_000] {
    if round > 0 { tab.click("Next bowl") }
    seen = play_bowl(tab, guessed)
    (count, tops) = match round {
      2 => (1152, [1500.0, 1e4])
      6 => (3_849_120, [4e6, 1e7])
      else => continue
    }

    expect seen.count() == count
    start = F64(seen.counts[0])
    power = (F64(guessed) / start).ln() / (F64(count) / start).ln()
    truth = seen.counts.map(held => F64(held))
    gut = truth.map(held => (start * (held / start).pow(power)).round())
    for scale, top in tops {
      for width in [320, 390] {
        tab.resize(width, 700)
        wait(1s)
        expect is_painted(tab, count.with_commas()) and is_painted(tab, guessed.with_commas())
        for counts in [truth, gut] {
          heights = counts.map(held => if scale == 0 { held / top } else { held.ln() / top.ln() })
          broken.append(breaks(tab, heights).map(move => "move {move} of {count} at {width}"))
        }
      }

      tab.click("Log scale")
    }
  }

  expect broken == []
}

test "the bill's graph has each bowl's own count and guess" {
  set_time_limit(5m)
  tab = start_game()
  guesses = [10, 5_000_000, 300, 70, 20_000, 1000, 400_000]
  var bowls = List<Seen>()
  for guessed in guesses {
    bowls.push(play_bowl(tab, guessed))
    go_on(tab, bowls.size)
  }

  tab.resize(900, 900)
  wait(500ms)
  expect column_labels(tab, 7) == List.filled_by(7, index => "Bowl {index + 1}")
  expect axis_labels(tab, 8) == ["1", "10", "100", "1k", "10k", "100k", "1M", "10M"]
  for column, seen in bowls {
    for (count, color) in [(seen.count(), gold), (guesses[column], teal)] {
      dot = graph_point(tab, column, 7, F64(count).log10() / 7.0)
      expect words_near(dot, 25.0, color) == [count.with_commas()]
    }
  }
}
