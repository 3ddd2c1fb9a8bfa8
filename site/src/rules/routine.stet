// The cook's moves, and the count that follows from them.
import json { Json }

// The guessing scale ends here, so no routine may make more.
pub const most_strands = 10_000_000

pub type Strands = Int where 1 <= it <= most_strands
pub type Handful = Int where 2 <= it <= 5

pub table Move | label: Str | sign: Str | plural: Str       | meaning: Str {
  fold         | "Fold"     | "×2"      | "folds"           | "Doubles the strands"
  cut          | "Cut"      | "×2"      | "cuts"            | "Makes two of each"
  thirds       | "Thirds"   | "×3"      | "folds in thirds" | "Triples the strands"
  toss         | "Toss"     | "÷2"      | "tosses"          | "Half go to the tray"
  join         | "Join"     | "+"       | "joins"           | "Adds the tray's bundle"
}

// The strands in the cook's hands, and those that have been tossed aside onto the tray.
pub data Bundles { held: Strands, aside: Int } where 0 <= aside <= most_strands - held

// What the brief says that each move does. A toss leaves exactly half, with nothing rounded.
spec fn follows(before: Bundles, move: Move, after: Bundles) -> Bool {
  match move {
    :fold | :cut => after.held == 2 * before.held and after.aside == before.aside
    :thirds => after.held == 3 * before.held and after.aside == before.aside
    :toss => 2 * after.held == before.held and after.aside == before.aside + after.held
    :join => before.aside > 0 and after.held == before.held + before.aside and after.aside == 0
  }
}

// Returns none if the cook can't make that move now.
fn Bundles.after(self, move: Move) -> Bundles? {
  match move {
    :fold | :cut => @multiplied(2)
    :thirds => @multiplied(3)
    :toss if @held % 2 == 0 => Bundles { held: @held / 2, aside: @aside + @held / 2 }
    :join if @aside > 0 => Bundles { held: @held + @aside, aside: 0 }
    else => none
  }
}

fn Bundles.multiplied(self, factor: Int) -> Bundles? {
  require 2 <= factor <= 3

  if @held * factor + @aside > most_strands { return none }
  Bundles { held: @held * factor, aside: @aside }
}

// `stages[i]` is what the cook has before `moves[i]`, and the last stage is what's served.
pub type Routine { pub readonly moves: List<Move>, pub readonly stages: List<Bundles> }
  // Every count comes from the opening handful and the moves, and from nothing else.
  claim @stages.size == @moves.size + 1
  claim 2 <= @stages[0].held <= 5 and @stages[0].aside == 0
  claim every i in 0..@moves.size { follows(@stages[i], @moves[i], @stages[i + 1]) }
  // The cook never has to split a strand.
  claim every i in 0..@moves.size {
    if @moves[i] == :toss { @stages[i].held % 2 == 0 }
  }

pub Routine is Json

pub fn Routine.new(start: Handful) -> Routine {
  Routine { moves: [], stages: [Bundles { held: start, aside: 0 }] }
}

pub fn Routine.start(self) -> Strands { @stages[0].held }

// The true count. Whatever is still on the tray is discarded.
pub fn Routine.count(self) -> Strands { @stages[@moves.size].held }

pub fn Routine.times(self, move: Move) -> Size { @moves.count(made => made == move) }

pub fn Routine.allows(self, move: Move) -> Bool { @stages[@moves.size].after(move) is not none }

// Returns false, and changes nothing, if the cook can't make that move now.
pub fn Routine.add(edit self, move: Move) -> Bool {
  claim result == old @allows(move)
  claim if result { @moves == old @moves + [move] } else { identical(self, old self) }
  claim @start() == old @start()

  next = @stages[@moves.size].after(move) else return false
  @moves.push(move)
  @stages.push(next)
  true
}

// A routine that's written out by hand. Any move that the cook can't make is left out.
pub fn scripted(start: Handful, moves: [Move]) -> Routine {
  var routine = Routine(start)
  for move in moves { _ = routine.add(move) }
  routine
}
