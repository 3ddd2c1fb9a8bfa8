// Three routines for tests to guess at. They make 192, 288 and 200.
import ./routine { Strands, scripted }
import ./trouble { Bowl }

pub fn with_cuts(guess: Strands) -> Bowl {
  Bowl { routine: scripted(3, [:fold, :cut, :cut, :fold, :cut, :fold]), guess }
}

pub fn with_thirds(guess: Strands) -> Bowl {
  Bowl { routine: scripted(4, [:fold, :thirds, :thirds, :fold, :fold]), guess }
}

pub fn with_a_toss(guess: Strands) -> Bowl {
  Bowl { routine: scripted(5, [:fold, :fold, :toss, :fold, :fold, :join, :fold, :fold]), guess }
}

expect [with_cuts(5), with_thirds(5), with_a_toss(5)].map(bowl => Int(bowl.routine.count()))
  == [192, 288, 200]
