// Finds the fewest moves that bring peace, for a puzzle's par and for hints.
import ./fence { Fence }
import ./game { Cascade, Turn }
import ./ornament { Ornament }
import ./street { Move, Street, is_move, is_trade }

part proofs/alike

// A street that the search has reached, and the moves that led there.
data Route { street: Street, moves: List<Move> }

// This is none if peace is more than `limit` moves away. Each extra move costs some 20 times more.
pub fn shortest(start: Street, limit: Int) -> List<Move>? {
  if start.is_at_peace() { return List<Move>() }
  var seen = Set.of([fingerprint(start)])
  var routes: List<Route> = [Route { street: start, moves: [] }]
  for depth in 1..=limit {
    var longer = List<Route>()
    for route in routes {
      for move in moves_on(route.street) {
        cascade = Cascade(route.street.after_move(move))
        outcome = cascade.outcome()
        if outcome.is_at_peace() { return route.moves + [move] }
        if depth < limit and seen.add(fingerprint(outcome)) {
          longer.push(Route { street: outcome, moves: route.moves + [move] })
        }
      }
    }

    routes = longer
  }

  none
}

// Every move that can be made. A swap is listed once, with its lower house first.
pub fn moves_on(street: Street) -> List<Move> {
  claim every move: Move {
    result.has(move) == (street.allows(move) and move == in_order(move))
  }

  swaps_among(street.size()) + hedge_moves_on(street)
}

fn swaps_among(houses: Size) -> List<Move> {
  claim every move: Move {
    result.has(move) == (move is :swap(low, high) and low < high < houses)
  }

  var moves = List<Move>()
  for b in 1..houses {
    invariant every move: Move {
      moves.has(move) == (move is :swap(low, high) and low < high < b)
    }

    for a in 0..b {
      invariant every move: Move {
        moves.has(move)
          == (move is :swap(low, high) and low < high and (high < b or (high == b and low < a)))
      }

      moves.push(:swap(a, b))
    }
  }

  moves
}

fn hedge_moves_on(street: Street) -> List<Move> {
  claim every move: Move {
    result.has(move) == (move is not :swap(_, _) and street.allows(move))
  }

  open = fence.all_among(street.size()).filter(it => street.is_open(it))
  var moves = List<Move>()
  for done, to in open {
    invariant every move: Move {
      moves.has(move) == takes_hedge_to(street, move, open[..done])
    }

    if street.spare_hedges > 0 { moves.push(:raise(to)) }
    moves.append(street.hedges.map(from => Move.shift(from, to)))
  }

  moves
}

spec fn takes_hedge_to(street: Street, move: Move, fences: [Fence]) -> Bool {
  match move {
    :swap(_, _) => false
    :raise(on) => street.spare_hedges > 0 and fences.has(on)
    :shift(from, to) => street.hedges.has(from) and fences.has(to)
  }
}

spec fn in_order(move: Move) -> Move {
  if move is :swap(a, b) { :swap(min(a, b), max(a, b)) } else { move }
}

pub type Fingerprint = (List<Ornament>, List<Fence>)

spec fn describes(fingerprint: Fingerprint, street: Street) -> Bool {
  fingerprint.0 == street.ornaments and are_same_hedges(fingerprint.1, street.hedges)
}

spec fn are_same_hedges(a: [Fence], b: [Fence]) -> Bool {
  a.size == b.size and every fence: Fence { a.has(fence) == b.has(fence) }
}

// Hedges are all alike, so the order that they were raised in makes no difference.
pub fn fingerprint(street: Street) -> Fingerprint {
  claim describes(result, street)

  (copy street.ornaments, street.hedges.sorted_by(hedge => (hedge.low, hedge.high)))
}
