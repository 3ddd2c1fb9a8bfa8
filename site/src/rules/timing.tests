test "a routine opens, plays each move in turn, and pauses" {
  timeline = of_routine(routine.scripted(2, [:fold, :cut]), 500)
  expect [1000, 2000, 2250, 2500, 3000].map(time => timeline.cue(time))
    == [:opening(0.5), :step(0, 0.0), :step(0, 0.5), :step(1, 0.0), :pause]
  expect timeline.length() == 3400
}
