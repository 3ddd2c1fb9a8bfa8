import ./samples { taught, with_a_toss, with_cuts, with_thirds }
import ./trouble { ranked, trouble }

expect miss(50, 100) == "2.0× too low" and miss(200, 100) == "2.0× too high"
expect miss(95, 100) == "spot on" and miss(85, 100) == "1.2× too low"
expect miss(100, 997) == "10× too low" and miss(5, 6000) == "1,200× too low"

test rank {
  0   => "Dishwasher"
  139 => "Dishwasher"
  140 => "Dough kneader"
  279 => "Dough kneader"
  280 => "Apprentice puller"
  419 => "Apprentice puller"
  420 => "Noodle chef"
  559 => "Noodle chef"
  560 => "Master of the dragon's beard"
  700 => "Master of the dragon's beard"
}

fn bill_figures(bowls: [Bowl]) -> List<Text> {
  ranked(bowls).map(move => how_far_off(trouble(bowls, move)))
}

expect bill_figures([with_cuts(24), with_thirds(320), with_a_toss(50)])
  == ["8.0× off", "4.0× off", "4.0× off", "3.4× off", "spot on"]

expect bill_figures([with_cuts(20_000), with_thirds(8_500_000), with_a_toss(200)])
  == ["29,514× off", "104× off", "42× off", "spot on", "spot on"]

fn guesses_at_36(guesses: [Strands]) -> List<Bowl> {
  guesses.map(guess => Bowl { routine: routine.scripted(4, [:thirds, :thirds]), guess })
}

expect leaning(guesses_at_36([18, 72, 36])).contains("neither high nor low")
expect leaning(guesses_at_36([9, 36, 18])).contains("2.0× behind")
expect leaning(guesses_at_36([144, 72, 288])).contains("4.0× ahead of")

expect leaning([with_a_toss(229)]).contains("neither")
  and leaning([with_a_toss(230)]).contains("ahead")

expect leaning([with_a_toss(174)]).contains("neither")
  and leaning([with_a_toss(173)]).contains("behind")

test "one wild guess doesn't outweigh six that were too low" {
  bowls = [with_cuts(10_000_000)] + List.filled(6, with_a_toss(50))
  expect leaning(bowls) == "On a typical bowl, your gut ran 4.0× behind the noodles."
}

test "three low guesses and three high ones lean neither way, however high those are" {
  bowls = [50, 20_000, 50, 20_000, 200, 50, 20_000].map(guess => with_a_toss(guess))
  expect leaning(bowls) == "On a typical bowl, your gut leaned neither high nor low."
}

test "the bill reports a lean just when most bowls had it, by the factor that most reached" (
  guesses: [Strands; 7],
) {
  bowls = List.filled_by(
    7,
    i => [with_cuts(guesses[i]), with_thirds(guesses[i]), with_a_toss(guesses[i])][i % 3],
  )
  lows = bowls.map(bowl => F64(bowl.routine.count()) / F64(bowl.guess))
  highs = bowls.map(bowl => F64(bowl.guess) / F64(bowl.routine.count()))
  var expected = "leaned neither high nor low."
  for (ratios, side) in [(lows, "behind"), (highs, "ahead of")] {
    reached = ratios.filter(ratio => ratio >= 1.15 and ratios.count(other => other >= ratio) >= 4)
    if reached.max() is some(ratio) { expected = "ran {factor(ratio)}× {side} the noodles." }
  }

  expect leaning(bowls).cut_text("your gut ").1 == expected
}

test "a lesson's review names the stretch with the largest miss, whatever the bowl scores" {
  expect worst_slip(taught([10], with_a_toss(each(50, 200))))
    == "You slipped most on moves 1 to 5. The noodles went from 5 to 40, and your gut from 5 to 10."
  expect worst_slip(taught([40], with_a_toss(25)))
    == "You slipped most on moves 6 to 8. The noodles went from 40 to 200, and your gut from 40 to 25."
  expect worst_slip(taught([90], with_cuts(100)))
    == "You slipped most on move 6. The noodles went from 96 to 192, and your gut from 90 to 100."
  expect worst_slip(taught([], with_thirds(3000)))
    == "You slipped most on moves 1 to 5. The noodles went from 4 to 288, and your gut from 4 to 3,000."
}

expect worst_slip(taught([37], with_a_toss(220))) == "No stretch tripped you up."

test "a tie goes to the earlier stretch, but a miss that's larger by a hair is no tie" {
  expect worst_slip(taught([24], with_cuts(12))).contains("moves 1 to 5.")
  expect worst_slip(taught([24], with_cuts(768))).contains("move 6.")
  expect worst_slip(taught([20_000], with_a_toss(200))).contains("moves 1 to 5.")
  bowl = Bowl {
    routine: routine.scripted(4, List.filled(10, routine.Move.thirds)),
    guess: 8_503_056,
  }

  expect worst_slip(taught([5832], bowl)).contains("moves 1 to 5.")
  expect worst_slip(taught([5832], Bowl { ..bowl, guess: 8_503_057 })).contains("moves 6 to 10.")
}

test "a lesson's typical bowl goes by the final guesses" {
  expect leaning([taught([4000], with_a_toss(50))]).contains("4.0× behind")
}
