test "a routine opens, plays each move in turn, and pauses" {
  timeline = of_moves(0, 2, 500)
  expect [1000, 2000, 2250, 2500, 3000].map(time => timeline.cue(time))
    == [:opening(0.5), :step(0, 0.0), :step(0, 0.5), :step(1, 0.0), :pause(2)]
  expect timeline.length() == 3400
}

test "after a stop, the pause lasts another second, and then the next move plays" {
  timeline = of_moves(5, 7, 500)
  expect [0, 999, 1000, 1500, 2000].map(time => timeline.cue(time))
    == [:pause(5), :pause(5), :step(5, 0.0), :step(6, 0.0), :pause(7)]
}
