// Finds the fewest moves that bring peace, for a puzzle's par and for hints.
import ./fence { Fence }
import ./game { Cascade }
import ./ornament { Ornament }
import ./street { Move, Street }

// A street that the search has reached, and the moves that led there.
data Route { street: Street, moves: List<Move> }

// This is none if peace is more than `limit` moves away. Each extra move costs some 20 times more.
pub fn shortest(start: Street, limit: Int) -> List<Move>? {
  if start.is_at_peace() { return List<Move>() }
  var seen = Set.of([fingerprint(start)])
  var routes: List<Route> = [Route { street: start, moves: [] }]
  for depth in 1..=limit {
    var longer = List<Route>()
    for route in routes {
      for move in moves_on(route.street) {
        cascade = Cascade(route.street.after_move(move))
        outcome = cascade.outcome()
        if outcome.is_at_peace() { return route.moves + [move] }
        if depth < limit and seen.add(fingerprint(outcome)) {
          longer.push(Route { street: outcome, moves: route.moves + [move] })
        }
      }
    }

    routes = longer
  }

  none
}

// Every move that can be made. A swap is listed once, with its lower house first.
pub fn moves_on(street: Street) -> List<Move> {
  var moves = List<Move>()
  for b in 1..street.size() {
    for a in 0..b { moves.push(:swap(a, b)) }
  }

  for to in fence.all_among(street.size()).filter(it => street.is_open(it)) {
    if street.spare_hedges > 0 { moves.push(:raise(to)) }
    for from in street.hedges { moves.push(:shift(from, to)) }
  }

  moves
}

// Hedges are all alike, so the order that they were raised in makes no difference.
pub fn fingerprint(street: Street) -> (List<Ornament>, List<Fence>) {
  (copy street.ornaments, street.hedges.sorted_by(hedge => (hedge.low, hedge.high)))
}
