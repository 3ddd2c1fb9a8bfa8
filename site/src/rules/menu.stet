// The seven bowls of a game. The first three introduce the moves, and the rest have a special.
import random { Rng }
import ./compose { Order }
import ./routine { Move, Routine }
import ./timing { Pace }

// The targets overlap widely, so that a bowl's number doesn't give its count away.
pub data Course { repertoire: List<Move>, lowest: F64, highest: F64, pace: Pace }

pub const tasting_bowls = 3

pub const courses: List<Course> = [
  Course { repertoire: [:fold, :cut], lowest: 50.0, highest: 600.0, pace: 900 },
  Course { repertoire: [:fold, :thirds], lowest: 200.0, highest: 8000.0, pace: 800 },
  Course { repertoire: [:fold, :toss, :join], lowest: 150.0, highest: 5000.0, pace: 740 },
  Course { repertoire: Move.all, lowest: 500.0, highest: 60_000.0, pace: 680 },
  Course { repertoire: Move.all, lowest: 1000.0, highest: 400_000.0, pace: 620 },
  Course { repertoire: Move.all, lowest: 4000.0, highest: 1_500_000.0, pace: 560 },
  Course { repertoire: Move.all, lowest: 200_000.0, highest: 4_000_000.0, pace: 500 },
]

// Each doubling between the lowest target and the highest is equally likely.
pub fn Course.cook(self, special: Move?, edit rng: Rng) -> Routine {
  target = (@lowest * (@highest / @lowest).pow(rng.float())).to_int_clamped()
  compose.compose(Order { repertoire: @repertoire, target, special }, edit rng)
}
