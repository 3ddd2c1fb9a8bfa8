// The seven bowls of a game. The first three introduce the moves, and the rest have a special.
import random { Rng }
import ./compose { Order, Target }
import ./routine { Move, Routine }
import ./timing { Pace }

// The targets overlap widely, so that a bowl's number doesn't give its count away.
pub data Course { repertoire: List<Move>, lowest: Target, highest: Target, pace: Pace }
  where lowest <= highest

pub const tasting_bowls = 3

pub const courses: List<Course> = [
  Course { repertoire: [:fold, :cut], lowest: 50, highest: 600, pace: 900 },
  Course { repertoire: [:fold, :thirds], lowest: 200, highest: 8000, pace: 800 },
  Course { repertoire: [:fold, :toss, :join], lowest: 150, highest: 5000, pace: 740 },
  Course { repertoire: Move.all, lowest: 500, highest: 60_000, pace: 680 },
  Course { repertoire: Move.all, lowest: 1000, highest: 400_000, pace: 620 },
  Course { repertoire: Move.all, lowest: 4000, highest: 1_500_000, pace: 560 },
  Course { repertoire: Move.all, lowest: 200_000, highest: 4_000_000, pace: 500 },
]

pub proof fn each_bowl_is_faster_than_the_last() {
  claim courses.size == 7 and courses[0].pace == 900 and courses[6].pace == 500
  claim every round in 1..7 { courses[round].pace < courses[round - 1].pace }
}

// Each doubling between the lowest target and the highest is equally likely.
pub fn Course.cook(self, special: Move?, edit rng: Rng) -> Routine {
  factor = (F64(@highest) / F64(@lowest)).pow(rng.float())
  target = (F64(@lowest) * factor).to_int_clamped(@lowest, @highest)
  compose.compose(Order { repertoire: @repertoire, target, special }, edit rng)
}
