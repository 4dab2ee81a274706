// Advice for a player who's stuck.
import ./game { Game }
import ./hand { Spot }
import ./puzzle { Puzzle }
import ./solver
import ./street { Move }

// A deeper search would hold up the page for seconds on the largest streets.
pub const reach = 3

// `remaining` counts the suggested move too.
pub type Hint = suggestion(move: Move, remaining: Int) | too_far

pub fn for_game(puzzle: Puzzle, game: Game) -> Hint {
  // The player is never told to undo when peace is within reach.
  claim if result is :too_far and not game.is_won() {
    solver.takes_at_least(game.street(), reach + 1)
  }

  // A hint that doesn't come from the puzzle's solution is the start of a shortest way to win.
  claim if result is :suggestion(move, remaining) and rest_of_solution(puzzle, game) is none {
    solver.takes_at_least(game.street(), remaining) and any moves: List<Move> {
      moves.size == remaining
        and moves.first() == move
        and solver.brings_peace(game.street(), moves)
    }
  }

  moves =
    rest_of_solution(puzzle, game) else solver.shortest(game.street(), reach) else return :too_far
  first = moves.first() else return :too_far
  :suggestion(first, moves.size)
}

// If the street is as it is somewhere along the puzzle's own solution, no search is needed.
fn rest_of_solution(puzzle: Puzzle, game: Game) -> List<Move>? {
  claim if result is some(moves) { moves.size >= 1 }

  var replay = Game(puzzle.street)
  for done, move in puzzle.solution {
    if solver.fingerprint(replay.street()) == solver.fingerprint(game.street()) {
      return puzzle.solution[done..].list()
    }

    _ = replay.play(move)
  }

  none
}

// Whether the player would pick this spot to follow the hint.
pub fn Hint.involves(self, spot: Spot) -> Bool {
  match self {
    :suggestion(:swap(a, b), _) => spot == :garden(a) or spot == :garden(b)
    :suggestion(:raise(on), _) => spot == :fence(on)
    :suggestion(:shift(from, to), _) => spot == :fence(from) or spot == :fence(to)
    :too_far => false
  }
}
