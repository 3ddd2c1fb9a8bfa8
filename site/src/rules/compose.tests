test "a routine stops as soon as it reaches its target" (seed: u32) {
  var rng = random.new(seed)
  routine = compose(Order { repertoire: Move.all, target: 50_000 }, edit rng)
  expect routine.stages.count(stage => stage.held >= 50_000) == 1 and routine.count() >= 50_000
  expect Move.all.all(move => routine.times(move) > 0)
}

test "a routine keeps to its repertoire" (seed: u32) {
  var rng = random.new(seed)
  routine = compose(Order { repertoire: [:fold, :cut], target: 100 }, edit rng)
  expect routine.count() == routine.start() * 2.pow(routine.moves.size)
}

fn share_over_many(move: Move, special: Move?) -> F64 {
  var rng = random.new(1), times = 0, all_moves = 0
  for _ in 0..40 {
    routine = compose(Order { repertoire: Move.all, target: 20_000, special }, edit rng)
    times += routine.times(move)
    all_moves += routine.moves.size
  }

  F64(times) / F64(all_moves)
}

test "a special comes up at least half as often again as it usually does" {
  move = each(Move.all)
  expect share_over_many(move, move) >= 1.5 * share_over_many(move, none)
}

test "an order that can't be filled still features its special" {
  var rng = random.new(1)
  routine = compose(Order { repertoire: [:fold], target: 100, special: :join }, edit rng)
  expect routine.times(:join) == 3 and routine.count() == 256
}
