// Making up a routine.
import random { Rng }
import ./routine { Handful, Move, Routine, most_strands }

// Any more would be a test of patience, and wouldn't fit along the graph.
const most_moves = 30

const attempts = 300

// More than any opening handful.
pub type Target = Int where it > 5

// A routine uses only the moves of its `repertoire`, and ends once it has `target` strands.
pub data Order { repertoire: List<Move>, target: Target, special: Move? = none }

// How readily the cook picks a move, when it's possible.
table habit(move: Move) -> F64 {
  :fold   => 8.0
  :cut    => 3.0
  :thirds => 3.5
  :toss   => 3.0
  :join   => 5.0
}

// The percentage of a routine that a move has to fill to be featured. Each is about one and a half
// times the move's usual share.
table featured_share(move: Move) -> Int {
  :fold   => 60
  :cut    => 35
  :thirds => 35
  :toss   => 22
  :join   => 16
}

pub fn features(routine: Routine, move: Move) -> Bool {
  times = routine.times(move)
  times >= 3 and times * 100 >= featured_share(move) * routine.moves.size
}

// A routine that's full of tosses may run out of moves before it reaches a high target. If every
// attempt does, the largest is served.
pub fn compose(order: Order, edit rng: Rng) -> Routine {
  claim if order.special is some(special) { features(result, special) }
  claim result.count() > 5

  var largest = drill(order.special else :fold)
  for _ in 0..attempts {
    routine = improvise(order, edit rng)
    if not has_right_moves(routine, order) { continue }
    if routine.count() >= order.target { return routine }
    if routine.count() > largest.count() { largest = routine }
  }

  largest
}

// A routine with no special shows every move of its repertoire, so that each gets tried.
fn has_right_moves(routine: Routine, order: Order) -> Bool {
  special = order.special else return order.repertoire.all(move => routine.moves.has(move))
  features(routine, special)
}

fn improvise(order: Order, edit rng: Rng) -> Routine {
  var routine = Routine(Handful(rng.between(2, 5)))
  for _ in 0..most_moves {
    if routine.count() >= order.target { break }
    weights = order.repertoire.map(move => weight(move, routine, order.special))
    _ = routine.add(order.repertoire[rng.weighted(weights) else break])
  }

  routine
}

fn weight(move: Move, routine: Routine, special: Move?) -> F64 {
  undoes_a_toss = move == :join and routine.moves.last() == :toss
  if undoes_a_toss or not routine.allows(move) { return 0.0 }
  if special == move { return 3.5 * habit(move) }

  // Each join needs a toss before it.
  if special == :join and move == :toss { 2.0 * habit(move) } else { habit(move) }
}

// The cook falls back on three rounds of practice, if no attempt has the right moves.
fn drill(move: Move) -> Routine {
  claim features(result, move)
  claim result.count() > 5

  var routine = Routine(4)
  practice(edit routine, move)
  practice(edit routine, move)
  practice(edit routine, move)
  routine
}

spec fn all_strands(routine: Routine) -> Int {
  routine.count() + routine.stages[routine.moves.size].aside
}

fn practice(edit routine: Routine, move: Move) {
  // There's room for every move, so none is refused.
  proved require 4 * all_strands(routine) <= most_strands
  claim routine.count() >= 2 * old routine.count()
  claim all_strands(routine) <= 4 * all_strands(old routine)
  claim routine.times(move) == old routine.times(move) + 1
  claim routine.moves.size <= old routine.moves.size + (if move is :toss | :join { 4 } else { 1 })

  if move is :toss | :join {
    _ = routine.add(:fold)
    _ = routine.add(:toss)
    _ = routine.add(:thirds)
  }

  if move != :toss { _ = routine.add(move) }
}
