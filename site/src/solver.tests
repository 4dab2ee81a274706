import ./game { Game }
import ./model { Model }
import ./samples { four_houses, held_back_by_a_hedge, shuffled }

// Every move that can be written for a street of this size, whether or not it's allowed.
fn imaginable_moves(houses: Size) -> List<Move> {
  var moves = List<Move>(), fences = List<Fence>()
  for b in 0..houses {
    for a in 0..houses {
      moves.push(:swap(a, b))
      if a < b <= a + 2 { fences.push(Fence { low: a, high: b }) }
    }
  }

  moves
    + fences.map(on => Move.raise(on))
    + fences.flat_map(from => fences.map(to => Move.shift(from, to)))
}

// Tries every sequence of moves in a real game, and remembers nothing.
fn can_win_within(edit game: Game, limit: Int) -> Bool {
  if game.is_won() { return true }
  if limit <= 0 { return false }
  for move in imaginable_moves(game.street().size()) {
    if not game.play(move) { continue }
    can_win = can_win_within(edit game, limit - 1)
    game = game.up_to(game.turns.size - 1)
    if can_win { return true }
  }

  false
}

test "the solver's moves win, and no fewer would" {
  var game = Game(shuffled(seed: each(0..20), houses: each(3, 4, 5, 6)))
  moves = shortest(game.street(), 3) else {
    expect not can_win_within(edit game, 3)
    return
  }

  expect moves.is_empty() or not can_win_within(edit game, moves.size - 1)
  for move in moves { expect game.play(move) }
  expect game.is_won()
}

test "the solver agrees with the plain model on the largest streets, with few hedges or many" {
  set_time_limit(120s)
  (hedges, spare_hedges) = each((0, 0), (0, 2), (1, 2), (3, 0), (6, 1))
  start = copy Game(shuffled(seed: each(0..3), houses: each(7, 8), hedges, spare_hedges)).street()
  match shortest(start, 3) {
    some(moves) => expect Model.of(start).is_won_best_by(moves)
    none => expect not Model.of(start).can_win_within(3)
  }
}

test "the solver gives up at its limit" {
  expect shortest(held_back_by_a_hedge(), 0) is none
  expect shortest(held_back_by_a_hedge(), 1)?.size == 1
}

test "the moves are six swaps, and a raise and a shift to each of four open fences" {
  expect moves_on(four_houses(hedges: [Fence { low: 0, high: 1 }], spare_hedges: 1)).size == 14
}
