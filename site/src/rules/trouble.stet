// Which moves go with a player's largest errors.
import ./routine { Move, Routine, Strands }
import ./scoring { Points, full_points }

// A routine, and what the player made of it.
pub data Bowl { routine: Routine, guess: Strands }

pub fn Bowl.points(self) -> Points { scoring.points(@guess, @routine.count()) }

// A bowl's lost points, listed once for each time that the move was made in it.
spec fn losses(bowls: [Bowl], move: Move) -> [Int] {
  bowls.flat_map(
    bowl => bowl.routine.moves
      .filter(made => made == move)
      .map(_ => 100 - scoring.points(bowl.guess, bowl.routine.count()))
  )
}

proof fn losses_add_up(bowls: [Bowl], move: Move) {
  claim losses(bowls, move).size == bowls.sum(bowl => Int(bowl.routine.times(move)))
  claim losses(bowls, move).sum()
    == bowls.sum(bowl => bowl.routine.times(move) * (full_points - bowl.points()))

  if bowls.size > 0 { losses_add_up(bowls[..bowls.size - 1], move) }
}

// An average that's kept as a fraction, so that two can be compared with nothing rounded.
data Average { total: Int, count: Int } where total >= 0 and count > 0

fn Average.exceeds(self, other: Average) -> Bool { @total * other.count > other.total * @count }

fn Average.rounded_up(self) -> Int { @total.ceil_div(@count) }

spec fn is_at_most(low: Average, high: Average) -> Bool {
  low.total * high.count <= high.total * low.count
}

proof fn order_is_transitive(low: Average, middle: Average, high: Average) {
  claim if is_at_most(low, middle) and is_at_most(middle, high) { is_at_most(low, high) }
}

proof fn rounding_keeps_order(low: Average, high: Average) {
  claim if is_at_most(low, high) { low.rounded_up() <= high.rounded_up() }

  order_is_transitive(low, high, Average { total: high.rounded_up(), count: 1 })
}

// A move that was never made has an average of 0.
fn average_loss(bowls: [Bowl], move: Move) -> Average {
  claim result.total == losses(bowls, move).sum()
  claim result.count == max(losses(bowls, move).size, 1)
  claim if result.total > 0 {
    any bowl in bowls { bowl.routine.times(move) > 0 and bowl.points() < 100 }
  }

  proof losses_add_up(bowls, move)
  times = bowls.sum(bowl => Int(bowl.routine.times(move)))
  lost = bowls.sum(bowl => bowl.routine.times(move) * (full_points - bowl.points()))
  Average { total: lost, count: max(times, 1) }
}

// The points that were lost on an average bowl with this move in it, rounded up. A bowl counts
// once for each time that the move was made.
pub fn trouble(bowls: [Bowl], move: Move) -> Int {
  spec each_loss = losses(bowls, move)
  claim if each_loss.size == 0 {
    result == 0
  } else {
    (result - 1) * each_loss.size < each_loss.sum() <= result * each_loss.size
  }

  average_loss(bowls, move).rounded_up()
}

// The move to feature next. The last special sits out, so that the runner-up gets its turn.
pub fn next_special(bowls: [Bowl], last: Move?) -> Move? {
  claim every move: Move {
    if last != move {
      match result {
        some(special) => trouble(bowls, special) >= trouble(bowls, move)
        none => trouble(bowls, move) <= 0
      }
    }
  }

  // Nor does rounding hide a move whose average is a little higher.
  claim if result is some(special) {
    every move: Move {
      last == move
        or losses(bowls, move).sum() * losses(bowls, special).size
          <= losses(bowls, special).sum() * losses(bowls, move).size
    }
  }

  claim if result is not none { result != last }

  // Nobody is drilled on a move that was only ever in bowls that they got right.
  claim if result is some(special) {
    any bowl in bowls { bowl.routine.times(special) > 0 and bowl.points() < 100 }
  }

  var worst: Move? = none, most = Average { total: 0, count: 1 }
  for index, move in Move.all {
    invariant if worst is some(found) {
      last != found and most == average_loss(bowls, found) and most.total > 0
    } else {
      most.total == 0
    }

    invariant every other in Move.all[..index] {
      last == other or is_at_most(average_loss(bowls, other), most)
    }

    average = average_loss(bowls, move)
    if last == move or not average.exceeds(most) { continue }
    prove every other in Move.all[..index] {
      last == other or is_at_most(average_loss(bowls, other), average)
    } by {
      order_is_transitive(average_loss(bowls, other), most, average)
    }

    (worst, most) = (move, average)
  }

  prove every move: Move { last == move or is_at_most(average_loss(bowls, move), most) }
  prove every move: Move { last == move or trouble(bowls, move) <= most.rounded_up() } by {
    rounding_keeps_order(average_loss(bowls, move), most)
  }

  worst
}

// Every move, with the most troublesome first.
pub fn ranked(bowls: [Bowl]) -> List<Move> { Move.all.sorted_by(move => -trouble(bowls, move)) }
