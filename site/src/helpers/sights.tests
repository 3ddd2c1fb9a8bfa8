// A walk through a bowl, which checks at each point that what the player needs is in sight.
import test_tabs { BrowserTab, css, wait }
import ./measuring { is_in_sight }
import ./player { answer, guess, watch }

// A `later_move` is one that comes after a lesson's stop.
pub type Scene = opening | question | later_move | count | review

fn sights_in(scene: Scene) -> List<Text> {
  match scene {
    :opening | :later_move => [css("canvas")]
    :question => ["Your guess", css("#question"), css(".figure")]
    :count => [css("canvas"), css(".figure")]
    :review => [css("canvas"), css("h2")]
  }
}

// Those of the targets that the window doesn't show from top to bottom.
pub fn out_of_sight(tab: BrowserTab, screen: (Int, Int), targets: [Text]) -> List<Text> {
  (width, height) = screen
  targets
    .filter(target => not is_in_sight(tab, target, height))
    .map(target => "{target} at {width}×{height}")
}

// Plays from a bowl's opening to its review, and returns how many stops there were. In each scene,
// `first` runs before the check.
pub fn play_in_sight(tab: BrowserTab, screen: (Int, Int), first: fn(Scene)) -> Int {
  wait(250ms)
  check(tab, screen, :opening, first)
  var seen = watch(tab), stop_count = 0
  check(tab, screen, :question, first)
  while tab.is_visible("Carry on") {
    stop_count += 1
    answer(tab, 1000)
    seen.watch_on(tab, 250, _ => check(tab, screen, :later_move, first))
    check(tab, screen, :question, first)
  }

  guess(tab, 1000)
  wait(750ms)
  check(tab, screen, :count, first)
  tab.click("Skip")
  wait(750ms)
  check(tab, screen, :review, first)
  stop_count
}

fn check(tab: BrowserTab, screen: (Int, Int), scene: Scene, first: fn(Scene)) {
  first(scene)
  expect out_of_sight(tab, screen, sights_in(scene)) == []
}
