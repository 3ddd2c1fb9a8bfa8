// The lines, words and figures of a bowl's graph, and of the bill's.
import test_tabs { BrowserTab, css, wait }
import ./art/geometry { at }
import ./art/ink { faint, gold, teal }
import ./audience { Audience }
import ./helpers/expected { sign_of }
import ./helpers/measuring { on_each_screen }
import ./helpers/pixels { color_at, graph_color, graph_point, is_bright, is_gold, is_teal }
import ./helpers/player {
  Seen, go_on, guess_and_skip, play_bowl, play_lesson_bowl, start_game, start_lesson,
}
import ./helpers/reloading { at_question }
import ./helpers/spectator { Memory, Spectator, words_in, words_near }
import ./rules/samples { taught, with_cuts, with_thirds }

with test_tabs
with Audience, Memory = Spectator()

// What's written under each of a graph's columns, from left to right.
fn column_labels(tab: BrowserTab, columns: Size) -> List<Text> {
  List.filled_by(columns, column => {
    words_near(graph_point(tab, column, columns, 0.0).plus(at(0.0, 22.0)), 3.0, faint).join("|")
  })
}

// What's written beside a graph at some evenly spaced heights, from bottom to top.
fn axis_labels(tab: BrowserTab, ticks: Size) -> List<Text> {
  List.filled_by(ticks, tick => {
    y = graph_point(tab, 0, 1, F64(tick) / F64(ticks - 1)).y
    words_near(at(46.0, y), 3.0, faint).join("|")
  })
}

test "the graph names its moves in order, and ends its lines with the count and the guess" {
  set_time_limit(5m)
  tab = start_game()
  for _ in 0..3 {
    seen = play_bowl(tab, 1000)
    wait(1s)
    columns = seen.counts.size
    expect column_labels(tab, columns)[1..] == seen.moves.map(move => "{sign_of(move)}")
    expect words_in(gold) == [seen.count().with_commas(), "The noodles"]
    expect words_in(teal) == ["1,000", "Your gut"]

    tab.click("Next bowl")
  }
}

test "a small phone's graph has a short routine's signs, and every fifth number of a long one" {
  set_time_limit(5m)
  tab = start_game()
  tab.resize(320, 568)
  expect play_bowl(tab, 1_000_000).count() == 192
  expect column_labels(tab, 7) == ["", "×2", "×2", "×2", "×2", "×2", "×2"]
  for guessed in [1000, 32, 10, 100_000] {
    tab.click("Next bowl")
    _ = play_bowl(tab, guessed)
  }

  tab.click("Next bowl")
  expect play_bowl(tab, 1000).moves.size == 30
  expect column_labels(tab, 31)
    == List.filled_by(31, move => if move > 0 and move % 5 == 0 { "{move}" } else { "" })
}

test "a wide graph spells out its moves, and has each figure where it belongs" {
  set_time_limit(3m)
  tab = start_game()
  seen = play_bowl(tab, 100)
  expect seen.count() == 192 and seen.moves != seen.moves.reversed()
  tab.resize(800, 1000)
  wait(1s)
  expect column_labels(tab, 7) == ["Start"] + seen.moves.map(move => "{move} {sign_of(move)}")
  expect axis_labels(tab, 5) == ["0", "50", "100", "150", "200"]
  top = graph_point(tab, 6, 7, 1.0)
  expect words_near(top.minus(at(0.0, 42.0)), 10.0, gold) == ["192"]
  expect words_near(top.minus(at(0.0, 19.0)), 10.0, teal) == ["100"]
  expect words_in(teal) == ["100", "Your gut, from your guess"]

  // What the audience is told of is really painted there.
  label = Memory.labels().first_where(label => label.text == "192") else panic("it was just seen")
  expect List
    .filled_by(20, x => color_at(tab, label.place.plus(at(F64(x - 20), -3.0))))
    .any(is_gold)

  tab.click("Log scale")
  wait(250ms)
  expect axis_labels(tab, 4) == ["1", "10", "100", "1k"]
}

test "a lesson's key says how many guesses the gut's line is from, where there's room" {
  set_time_limit(3m)
  (bowl, key) = each(
    (taught([90], with_cuts(5)), "Your gut, from your guesses"),
    (taught([], with_thirds(5)), "Your gut, from your guess"),
  )
  tab = at_question(bowl)
  guess_and_skip(tab, 100)
  tab.resize(1000, 800)
  wait(1s)
  expect words_in(teal) == ["100", key]
  tab.resize(375, 667)
  wait(250ms)
  expect words_in(teal) == ["100", "Your gut"]
}

test "on a small phone, the key doesn't cover a guess at the top of the graph" {
  set_time_limit(3m)
  tab = start_game()
  _ = play_bowl(tab, 10_000_000)
  tab.resize(320, 568)
  wait(1s)
  label = Memory.labels().first_where(label => label.text == "10,000,000") else panic("no guess")
  tops_of_digits = List.filled_by(30, x => color_at(tab, label.area.corner.plus(at(F64(x), 3.0))))
  expect tops_of_digits.any(is_teal)
}

// The moves whose part of a line has a dark spot. `heights` go from 0 to 1.
fn breaks(tab: BrowserTab, heights: [F64]) -> List<Int> {
  dots = List.filled_by(heights.size, i => graph_point(tab, i, heights.size, heights[i]))
  List.filled_by(dots.size - 1, i => i + 1).filter(move => {
    [0.25, 0.5, 0.75, 1.0].any(
      part => not is_bright(color_at(tab, dots[move - 1].toward(dots[move], part)))
    )
  })
}

fn is_painted(tab: BrowserTab, text: Str) -> Bool {
  label = Memory.labels().first_where(label => label.text == text) else return false
  List
    .filled_by(20, x => label.area.corner.plus(at(F64(x), 3.0)))
    .any(point => is_bright(color_at(tab, point)))
}

test "on a phone, a low guess's figure doesn't break the noodles' line" {
  set_time_limit(8m)
  tab = start_game()
  var broken = List<Text>()

  // These guesses lead to the two bowls below. Each has the tops of its plain and its log axis.
  for round, guessed in [10, 1_000_000, 32, 10, 10, 10, 70_000] {
    if round > 0 { tab.click("Next bowl") }
    seen = play_bowl(tab, guessed)
    (count, tops) = match round {
      2 => (1152, [1500.0, 1e4])
      6 => (3_849_120, [4e6, 1e7])
      else => continue
    }

    expect seen.count() == count
    start = F64(seen.counts[0])
    power = (F64(guessed) / start).ln() / (F64(count) / start).ln()
    truth = seen.counts.map(held => F64(held))
    gut = truth.map(held => (start * (held / start).pow(power)).round())
    for scale, top in tops {
      for width in [320, 390] {
        tab.resize(width, 700)
        wait(1s)
        expect is_painted(tab, count.with_commas()) and is_painted(tab, guessed.with_commas())
        for counts in [truth, gut] {
          heights = counts.map(held => if scale == 0 { held / top } else { held.ln() / top.ln() })
          broken.append(breaks(tab, heights).map(move => "move {move} of {count} at {width}"))
        }
      }

      tab.click("Log scale")
    }
  }

  expect broken == []
}

test "the graph has the count and the gut after each move, on either scale" {
  set_time_limit(3m)
  tab = start_game()
  counts = play_bowl(tab, 100).counts
  expect counts == [3, 6, 12, 24, 48, 96, 192]
  expect tab.texts(css(".miss"))
    == ["That's 1.9× too low, for 52 points. It's as if each ×2 felt like ×1.79."]
  tab.resize(800, 1000)
  wait(2s)

  // The gut's line covers the count's until they've had a few moves in which to part.
  felt = [3, 5, 10, 17, 31, 56, 100]
  for column in 3..7 {
    expect is_gold(graph_color(tab, column, 7, F64(counts[column]) / 200.0))
    expect is_teal(graph_color(tab, column, 7, F64(felt[column]) / 200.0))
  }

  tab.click("Log scale")
  wait(500ms)
  for column in 1..7 {
    expect is_gold(graph_color(tab, column, 7, F64(counts[column]).log10() / 3.0))
    expect is_teal(graph_color(tab, column, 7, F64(felt[column]).log10() / 3.0))
  }
}

test "a lesson's graph passes through each guess, with a larger dot that hides nothing" {
  set_time_limit(3m)
  tab = start_lesson()
  counts = play_lesson_bowl(tab, [100, 20]).counts
  tab.resize(800, 1000)
  felt = [3, 6, 12, 25, 50, 100, 20]
  for is_logarithmic in [false, true] {
    wait(2s)
    for column in 0..7 {
      [truth, gut] = [counts[column], felt[column]].map(count => {
        height = if is_logarithmic { F64(count).log10() / 3.0 } else { F64(count) / 200.0 }
        graph_point(tab, column, 7, height)
      }) else panic("there are two")

      expect is_teal(color_at(tab, gut))
      expect is_teal(color_at(tab, gut.minus(at(0.0, 7.0)))) == (column >= 5)

      // The guess of 100 is nearly on top of the count of 96, whose dot still shows.
      if column >= 5 { expect is_gold(color_at(tab, truth.plus(at(0.0, 3.5)))) }
    }

    tab.click("Log scale")
  }
}

// What's wrong with the labels below a bowl's graph.
fn faults_in_row(tab: BrowserTab, moves: [Text]) -> List<Text> {
  wait(250ms)
  (start, first) =
    (graph_point(tab, 0, moves.size + 1, 0.0), graph_point(tab, 1, moves.size + 1, 0.0))
  spacing = first.x - start.x
  row = Memory.labels().filter(label => label.place.y > start.y + 1.0)
  var faults = List<Text>(), columns: List<Text> = List.filled(moves.size + 1, "")
  for i, label in row {
    column = (label.place.x - start.x) / spacing
    if not column.is_near(column.round(), 0.05) { faults.push("{label.text} is between moves") }
    columns[column.round().to_int_clamped()] = label.text
    if i == 0 { continue }
    before = row[i - 1]
    gap = label.area.corner.x - before.area.corner.x - before.area.width
    if label.place.y != before.place.y { faults.push("{label.text} is out of line") }
    if gap < 4.0 { faults.push("{label.text} is crowded") }
  }

  // In the smallest type, 20 pixels is room for a sign and a gap.
  are_signs = columns[1..] == moves.map(move => "{sign_of(move)}")
    or columns[1..] == moves.map(move => "{move} {sign_of(move)}")
  numbers = List.filled_by(moves.size, i => if i % 5 == 4 { "{i + 1}" } else { "" })
  if not are_signs and (spacing >= 20.0 or columns[1..] != numbers) {
    faults.push("the row reads {columns.join("|")}")
  }

  faults
}

test "a graph's moves are labeled in one clear row, however many there are" {
  set_time_limit(10m)
  tab = start_game()
  var faults = List<Text>(), sizes = List<Int>()
  for round, guessed in [10_000, 10_000, 32, 1000, 10_000, 1000, 70_000] {
    if round > 0 { tab.click("Next bowl") }
    moves = play_bowl(tab, guessed).moves
    sizes.push(moves.size)
    faults.append(on_each_screen(tab, () => faults_in_row(tab, moves)))
  }

  expect sizes == [6, 7, 13, 7, 26, 30, 29]
  expect faults == []
}

test "the bill's graph has each bowl's own count and guess" {
  set_time_limit(5m)
  tab = start_game()
  guesses = [10, 5_000_000, 300, 70, 20_000, 1000, 400_000]
  var bowls = List<Seen>()
  for guessed in guesses {
    bowls.push(play_bowl(tab, guessed))
    go_on(tab, bowls.size)
  }

  tab.resize(900, 900)
  wait(500ms)
  expect column_labels(tab, 7) == List.filled_by(7, index => "Bowl {index + 1}")
  expect axis_labels(tab, 8) == ["1", "10", "100", "1k", "10k", "100k", "1M", "10M"]
  for column, seen in bowls {
    for (count, color) in [(seen.count(), gold), (guesses[column], teal)] {
      dot = graph_point(tab, column, 7, F64(count).log10() / 7.0)
      expect words_near(dot, 25.0, color) == [count.with_commas()]
    }
  }
}
