// A street to be brought to peace, and how a result on it is judged.
import ./street { Move, Street }

// `solution` is one of the shortest ways to win.
pub data Puzzle { name: Text, intro: Text, street: Street, solution: List<Move> }

pub fn Puzzle.par(self) -> Int { @solution.size }

pub table Rosette | label: Str {
  gold            | "Gold"
  silver          | "Silver"
  bronze          | "Bronze"
}

// How many moves over par still earn silver.
pub const silver_margin = 2

pub fn rosette_for(moves: Int, par: Int) -> Rosette {
  claim (result == :gold) == (moves <= par)
  claim (result == :silver) == (moves == par + 1 or moves == par + 2)

  if moves <= par { :gold } else if moves <= par + silver_margin { :silver } else { :bronze }
}

expect [3, 4, 5, 6].map(moves => rosette_for(moves, 3)) == [:gold, :silver, :silver, :bronze]
