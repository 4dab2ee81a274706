// Finds the fewest moves that bring peace, for a puzzle's par and for hints.
import ./fence { Fence }
import ./game { Cascade, Game, Turn, has_same_pieces }
import ./ornament { Ornament }
import ./street { Move, Street, is_move, is_trade }

part proofs/alike
part proofs/distance

// A street that the search has reached, and the moves that led there.
data Route { street: Street, moves: List<Move> }

// These moves, each with the trades that it sets off, lead from one street to the other.
spec fn lead_to(start: Street, moves: [Move], end: Street) -> Bool {
  last = moves.last() else return identical(end, start)
  any before: Street {
    any turn: Turn {
      lead_to(start, moves[..moves.size - 1], before)
        and turn.move == last
        and turn.follows(before)
        and identical(turn.cascade.outcome(), end)
    }
  }
}

pub spec fn brings_peace(start: Street, moves: [Move]) -> Bool {
  any end: Street { lead_to(start, moves, end) and end.is_at_peace() }
}

// The game agrees: a player who makes these moves has won.
pub proof fn playing_them_wins(game: Game, moves: [Move]) {
  require brings_peace(game.street_before(0), moves), game.turns.map(turn => turn.move) == moves
  claim game.is_won()

  prove every end: Street {
    if lead_to(game.street_before(0), moves, end) { end.is_at_peace() == game.is_won() }
  } by {
    games_follow_alike(game, moves, end)
    alike_point_alike(end, game.street())
  }
}

// No game that begins on this street can be won in fewer moves than this.
pub spec fn takes_at_least(start: Street, moves: Int) -> Bool {
  every game: Game {
    if identical(game.street_before(0), start) and game.is_won() { game.turns.size >= moves }
  }
}

// This is none if peace is more than `limit` moves away. Each extra move costs some 20 times more.
pub fn shortest(start: Street, limit: Size) -> List<Move>? {
  claim match result {
    some(moves) =>
      moves.size <= limit and brings_peace(start, moves) and takes_at_least(start, moves.size)
    none => takes_at_least(start, limit + 1)
  }

  // The search goes a move deeper at a time, and always has a route that's on course for par.
  spec par = distance(start, limit)
  proof no_game_is_shorter(start, limit)
  if start.is_at_peace() { return List<Move>() }

  first = fingerprint(start)
  proof fingerprint_fixes_distance(start, limit, first, start)
  var seen = Set.of([first])
  var routes: List<Route> = [Route { street: start, moves: [] }]
  for depth in 0..limit {
    invariant depth < par and are_no_nearer(start, limit, seen, par - depth)
    invariant every route in routes { is_route(start, limit, route, depth) }
    invariant par > limit or has_one_within(routes, limit, par - depth)

    spec left = par - depth - 1
    var longer = List<Route>()
    for done, route in routes {
      invariant is_going_well(start, limit, depth, seen, longer)
      invariant if par <= limit and has_one_within(routes[..done], limit, left + 1) {
        has_one_within(longer, limit, left)
      }

      moves = moves_on(route.street)
      spec had_one = has_one_within(longer, limit, left)
      for tried, move in moves {
        invariant is_going_well(start, limit, depth, seen, longer)
        invariant if par <= limit
            and (had_one or any each in moves[..tried] { is_on_course(route.street, each, left) }) {
          has_one_within(longer, limit, left)
        }

        turn = Turn { move, cascade: Cascade(route.street.after_move(move)) }
        outcome = turn.cascade.outcome()
        proof take_turn(start, limit, route, turn)
        if outcome.is_at_peace() { return route.moves + [move] }
        if depth + 1 < limit {
          reached = fingerprint(outcome)
          proof fingerprint_fixes_distance(start, limit, reached, outcome)
          if seen.add(reached) {
            longer.push(Route { street: outcome, moves: route.moves + [move] })
          }
        }
      }

      proof some_move_is_on_course(route.street, limit, left)
    }

    routes = longer
  }

  none
}

// Every move that can be made. A swap is listed once, with its lower house first.
pub fn moves_on(street: Street) -> List<Move> {
  claim every move: Move {
    result.has(move) == (street.allows(move) and move == in_order(move))
  }

  swaps_among(street.size()) + hedge_moves_on(street)
}

fn swaps_among(houses: Size) -> List<Move> {
  claim every move: Move {
    result.has(move) == (move is :swap(low, high) and low < high < houses)
  }

  var moves = List<Move>()
  for b in 1..houses {
    for a in 0..b {
      invariant every move: Move {
        moves.has(move)
          == (move is :swap(low, high) and low < high and (high < b or (high == b and low < a)))
      }

      moves.push(:swap(a, b))
    }
  }

  moves
}

fn hedge_moves_on(street: Street) -> List<Move> {
  claim every move: Move {
    result.has(move) == (move is not :swap(_, _) and street.allows(move))
  }

  open = fence.all_among(street.size()).filter(it => street.is_open(it))
  var moves = List<Move>()
  for done, to in open {
    invariant every move: Move {
      moves.has(move) == takes_hedge_to(street, move, open[..done])
    }

    if street.spare_hedges > 0 { moves.push(:raise(to)) }
    moves.append(street.hedges.map(from => Move.shift(from, to)))
  }

  moves
}

spec fn takes_hedge_to(street: Street, move: Move, fences: [Fence]) -> Bool {
  match move {
    :swap(_, _) => false
    :raise(on) => street.spare_hedges > 0 and fences.has(on)
    :shift(from, to) => street.hedges.has(from) and fences.has(to)
  }
}

spec fn in_order(move: Move) -> Move {
  if move is :swap(a, b) { :swap(min(a, b), max(a, b)) } else { move }
}

pub type Fingerprint = (List<Ornament>, List<Fence>)

spec fn describes(fingerprint: Fingerprint, street: Street) -> Bool {
  fingerprint.0 == street.ornaments and are_same_hedges(fingerprint.1, street.hedges)
}

spec fn are_same_hedges(a: [Fence], b: [Fence]) -> Bool {
  a.size == b.size and every fence: Fence { a.has(fence) == b.has(fence) }
}

// Hedges are all alike, so the order that they were raised in makes no difference.
pub fn fingerprint(street: Street) -> Fingerprint {
  claim describes(result, street)

  (copy street.ornaments, street.hedges.sorted_by(hedge => (hedge.low, hedge.high)))
}
