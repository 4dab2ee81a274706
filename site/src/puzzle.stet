// A street to be brought to peace, and how a result on it is judged.
import ./street { Move, Street }

// `solution` is one of the shortest ways to win.
pub data Puzzle { name: Text, intro: Text, street: Street, solution: List<Move> }

pub fn Puzzle.par(self) -> Int { @solution.size }

pub table Rosette | label: Str {
  gold            | "Gold"
  silver          | "Silver"
  bronze          | "Bronze"
}

// How many moves over par still earn silver.
pub const silver_margin = 2

pub fn rosette_for(moves: Int, par: Int) -> Rosette {
  claim (result == :gold) == (moves <= par)
  claim (result == :silver) == (moves == par + 1 or moves == par + 2)

  if moves <= par { :gold } else if moves <= par + silver_margin { :silver } else { :bronze }
}

expect [3, 4, 5, 6].map(moves => rosette_for(moves, 3)) == [:gold, :silver, :silver, :bronze]

// No street can be won under par, so a saved result that says so has been damaged.
pub fn believable(saved: Int?, par: Int) -> Int? {
  claim result == if saved is some(moves) and moves >= par { saved } else { none }

  moves = try saved
  if moves < par { none } else { moves }
}

// The result to keep after a win in this many moves.
pub fn best_after(saved: Int?, moves: Int, par: Int) -> Int {
  // It's never worse than this win, or than a real one before it.
  claim result <= moves and if saved is some(best) and best >= par { result <= best }

  // Nor is it ever a result that the player didn't earn.
  claim result == moves or (saved == result and result >= par)

  min(moves, believable(saved, par) else moves)
}
