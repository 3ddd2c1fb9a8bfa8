// Helpers that play the page as a person would, knowing only what it shows.
import test_tabs { BrowserTab, css, open_tab, wait }
import ../rules/scale

// The moves that were called out, and the strands in hand and on the tray before the first and
// after each. `move_time` is the milliseconds that all the moves took, to within a frame. In a
// lesson, `answers` has the moves that had been made by each stop, and the guess that was given.
pub data Seen {
  moves: List<Text>,
  counts: List<Int>,
  trays: List<Int> = [0],
  move_time: Int = 0,
  answers: List<(Int, Int)> = [],
}

pub fn Seen.count(self) -> Int { @counts[@counts.size - 1] }

// A small window and a low frame rate keep a whole game quick to draw.
pub fn make_small(tab: BrowserTab) {
  tab.resize(390, 700)
  tab.set_frame_rate(4)
}

pub fn open_small_tab() -> BrowserTab {
  tab = open_tab("/")
  make_small(tab)
  tab
}

pub fn start_game(button: Str = "Start cooking") -> BrowserTab {
  tab = open_small_tab()
  tab.click(button)
  tab
}

pub fn start_lesson() -> BrowserTab { start_game(button: "Take a lesson") }

// Follows a routine from its opening to its first question, and does the arithmetic.
pub fn watch(tab: BrowserTab) -> Seen {
  watch_closely(tab, 250, _ => {})
}

// Also calls `look` with what's been seen so far, every `glance` milliseconds of every move.
pub fn watch_closely(tab: BrowserTab, glance: Int, look: fn(Seen)) -> Seen {
  opening = tab.texts(css(".figure"))[0]
  start = opening.words().list()[2].to_int() else panic("no opening in {opening}")
  var seen = Seen { moves: [], counts: [start] }
  seen.watch_on(tab, glance, look)
  seen
}

// Follows the moves as far as the next question.
pub fn Seen.watch_on(edit self, tab: BrowserTab, glance: Int, look: fn(Seen)) {
  waiting = tab.texts(css(".figure"))[0]
  var last_call = waiting
  loop {
    wait(Duration.from_ms(glance))
    call = tab.texts(css(".figure"))[0]
    if call == "?" { return }
    if call == waiting or call is "Hold on…" | "Done!" { continue }
    if call != last_call { @follow(call) }
    last_call = call
    @move_time += glance
    look(self)
  }
}

// Follows a lesson's routine to its final question. `choose` gives the guess at a stop.
pub fn watch_lesson(tab: BrowserTab, choose: fn(Seen) -> Int) -> Seen {
  var seen = watch(tab)
  while tab.is_visible("How many so far?") {
    strands = choose(seen)
    answer(tab, strands)
    seen.answers.push((seen.moves.size, strands))
    seen.watch_on(tab, 250, _ => {})
  }

  seen
}

fn Seen.follow(edit self, call: Str) {
  move = call.strip_prefix("{@moves.size + 1}. ") else panic("a move was skipped before {call}")
  (held, tray) = (@count(), @trays[@moves.size])
  (new_held, new_tray) = match move {
    "Fold" | "Cut" => (held * 2, tray)
    "Thirds" => (held * 3, tray)
    "Toss" if held % 2 == 0 => (held / 2, tray + held / 2)
    "Join" if tray > 0 => (held + tray, 0)
    else => panic("can't {move} with {held} in hand and {tray} on the tray")
  }

  @moves.push(move)
  @counts.push(new_held)
  @trays.push(new_tray)
}

// The lowest guess on the scale that reaches this count.
pub fn rounded_up(count: Int) -> Int {
  scale.guesses.first_where(strands => strands >= count) else panic("{count} is off the scale")
}

// The highest guess on the scale that's short of this count.
pub fn just_under(count: Int) -> Int {
  scale.guesses.last_where(strands => strands < count) else panic("no guess is under {count}")
}

// A guess that scores 100 for this count, or else 0.
pub fn all_or_nothing(count: Int, is_right: Bool) -> Int {
  if is_right { rounded_up(count) } else if count > 10_000 { 6 } else { 10_000_000 }
}

pub fn slide_to(tab: BrowserTab, strands: Int) {
  position =
    scale.guesses.find_where(found => found == strands) else panic("the scale has no {strands}")
  tab.type("Your guess", "{position}")
}

// Answers one of a lesson's stops.
pub fn answer(tab: BrowserTab, strands: Int) {
  slide_to(tab, strands)
  tab.click("Carry on")
}

pub fn guess(tab: BrowserTab, strands: Int) {
  slide_to(tab, strands)
  tab.click("Count them")
}

// Plays one bowl as far as its review.
pub fn play_bowl(tab: BrowserTab, strands: Int) -> Seen {
  seen = watch(tab)
  guess_and_skip(tab, strands)
  seen
}

// Plays one of a lesson's bowls as far as its review. There's a guess for each question.
pub fn play_lesson_bowl(tab: BrowserTab, guesses: [Int]) -> Seen {
  seen = watch_lesson(tab, so_far => guesses[so_far.answers.size])
  [last] = guesses[seen.answers.size..] else panic("there were {seen.answers.size} stops")
  guess_and_skip(tab, last)
  seen
}

pub fn guess_and_skip(tab: BrowserTab, strands: Int) {
  guess(tab, strands)
  wait(750ms)
  tab.click("Skip")
  wait(750ms)
}

// Leaves the review of this bowl, from 1 to 7.
pub fn go_on(tab: BrowserTab, bowl: Int) {
  tab.click(if bowl < 7 { "Next bowl" } else { "See the bill" })
}

pub fn play_to_review(tab: BrowserTab, bowl: Int) {
  for round in 1..=bowl {
    if round > 1 { tab.click("Next bowl") }
    _ = play_bowl(tab, 1000)
  }
}

// Plays a bowl as far as its review, and guesses about `factor` times its count.
pub fn aim(tab: BrowserTab, factor: F64) -> (Seen, Int) {
  seen = watch(tab)
  guessed = rounded_up((F64(seen.count()) * factor).to_int_clamped())
  guess_and_skip(tab, guessed)
  (seen, guessed)
}
