// A player's gut, worked backward from their one guess. It's taken to have felt every move as the
// same power of its real factor, so a gut that feels ×2 as ×1.5 feels ×4 as ×2.25.
import ./bowl { Bowl }

fn felt_power(bowl: Bowl) -> F64 {
  require bowl.routine.count() > bowl.routine.start()

  start = F64(bowl.routine.start())
  (F64(bowl.guess) / start).ln() / (F64(bowl.routine.count()) / start).ln()
}

pub fn felt_doubling(bowl: Bowl) -> F64 { felt_power(bowl).exp2() }

// What the gut made of each stage, from the opening handful to the guess.
pub fn felt_counts(bowl: Bowl) -> List<Int> {
  (start, power) = (F64(bowl.routine.start()), felt_power(bowl))
  bowl.routine.stages.map(stage => {
    felt = start * (F64(stage.held) / start).pow(power)
    felt.round().to_int_clamped(low: 1)
  })
}
