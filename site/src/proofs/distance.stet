// How far a street is from peace, and why the search can't miss a shorter way.
part of solver

// The hedges may be listed in any order, so a turn can be taken on any street that's alike.
spec fn can_win_within(street: Street, moves: Int) -> Bool {
  if moves < 0 { return false }
  street.is_at_peace() or any twin: Street {
    any turn: Turn {
      are_alike(street, twin)
        and turn.follows(twin)
        and can_win_within(turn.cascade.outcome(), moves - 1)
    }
  }
}

// After this move, `left` more are enough.
spec fn is_on_course(street: Street, move: Move, left: Int) -> Bool {
  any twin: Street {
    any turn: Turn {
      are_alike(street, twin)
        and turn.follows(twin)
        and in_order(turn.move) == move
        and can_win_within(turn.cascade.outcome(), left)
    }
  }
}

// The fewest moves that bring peace, or `limit + 1` if that's more than the limit.
spec fn distance(street: Street, limit: Int) -> Int {
  claim if limit >= -1 { 0 <= result <= limit + 1 }

  if limit < 0 or not can_win_within(street, limit) { return limit + 1 }
  distance(street, limit - 1)
}

// The route has this many moves and hasn't reached peace, and each move has brought it at most one
// nearer.
spec fn is_route(start: Street, limit: Int, route: Route, depth: Int) -> Bool {
  route.moves.size == depth
    and lead_to(start, route.moves, route.street)
    and has_same_pieces(start, route.street)
    and distance(route.street, limit) >= max(distance(start, limit) - depth, 1)
}

spec fn has_one_within(routes: [Route], limit: Int, moves: Int) -> Bool {
  any route in routes { distance(route.street, limit) <= moves }
}

// No street that has been seen is fewer than this many moves from peace.
spec fn are_no_nearer(start: Street, limit: Int, seen: Set<Fingerprint>, moves: Int) -> Bool {
  every fingerprint in seen { nearest(start, limit, fingerprint) >= moves }
}

// What holds while the routes of this depth are being made longer. Until one of the longer routes
// is on course for par, no street on that course has been seen, so none can be skipped.
spec fn is_going_well(
  start: Street,
  limit: Int,
  depth: Int,
  seen: Set<Fingerprint>,
  longer: [Route],
) -> Bool {
  left = distance(start, limit) - depth - 1
  (every route in longer { is_route(start, limit, route, depth + 1) })
    and are_no_nearer(start, limit, seen, left)
    and (has_one_within(longer, limit, left) or are_no_nearer(start, limit, seen, left + 1))
}

// The least distance of any street in this puzzle that has this fingerprint.
spec fn nearest(start: Street, limit: Int, fingerprint: Fingerprint) -> Int {
  if limit < 0 or not is_won_within(start, fingerprint, limit) { return limit + 1 }
  nearest(start, limit - 1, fingerprint)
}

spec fn is_won_within(start: Street, fingerprint: Fingerprint, moves: Int) -> Bool {
  any street: Street {
    has_same_pieces(start, street)
      and describes(fingerprint, street)
      and can_win_within(street, moves)
  }
}

proof fn more_moves_do_no_harm(street: Street, moves: Int, more: Int) {
  require can_win_within(street, moves), moves <= more
  claim can_win_within(street, more)
  decreases moves

  prove every turn: Turn {
    if moves > 0 and can_win_within(turn.cascade.outcome(), moves - 1) {
      can_win_within(turn.cascade.outcome(), more - 1)
    }
  } by {
    more_moves_do_no_harm(turn.cascade.outcome(), moves - 1, more - 1)
  }
}

proof fn distance_is_least(street: Street, limit: Int, moves: Int) {
  require moves <= limit, limit >= -1
  claim can_win_within(street, moves) == (distance(street, limit) <= moves)

  if can_win_within(street, moves) { more_moves_do_no_harm(street, moves, limit) }
  if limit >= 0 { distance_is_least(street, limit - 1, min(moves, limit - 1)) }
}

proof fn alike_win_alike(a: Street, b: Street, moves: Int) {
  require are_alike(a, b)
  claim can_win_within(a, moves) == can_win_within(b, moves)

  alike_point_alike(a, b)
  prove every twin: Street { are_alike(a, twin) == are_alike(b, twin) }
}

proof fn fingerprint_fixes_distance(
  start: Street,
  limit: Int,
  fingerprint: Fingerprint,
  street: Street,
) {
  require has_same_pieces(start, street), describes(fingerprint, street)
  claim nearest(start, limit, fingerprint) == distance(street, limit)

  prove every twin: Street {
    if has_same_pieces(start, twin) and describes(fingerprint, twin) {
      can_win_within(twin, limit) == can_win_within(street, limit)
    }
  } by {
    alike_win_alike(twin, street, limit)
  }

  if limit >= 0 {
    fingerprint_fixes_distance(start, limit - 1, fingerprint, street)
  }
}

proof fn one_turn_back(before: Street, turn: Turn, moves: Int) {
  require turn.follows(before), can_win_within(turn.cascade.outcome(), moves)
  claim can_win_within(before, moves + 1)
}

proof fn wins_from_each_turn(game: Game, turn: Size) {
  require game.is_won(), turn <= game.turns.size
  claim can_win_within(game.street_before(turn), game.turns.size - turn)
  decreases game.turns.size - turn

  if turn < game.turns.size {
    wins_from_each_turn(game, turn + 1)
    one_turn_back(game.street_before(turn), game.turns[turn], game.turns.size - turn - 1)
  }
}

proof fn no_game_is_shorter(start: Street, limit: Size) {
  claim takes_at_least(start, distance(start, limit))
  claim (distance(start, limit) == 0) == start.is_at_peace()

  prove every game: Game {
    if identical(game.street_before(0), start) and game.is_won() {
      game.turns.size >= distance(start, limit)
    }
  } by {
    wins_from_each_turn(game, 0)
    if game.turns.size <= limit { distance_is_least(start, limit, game.turns.size) }
  }
}

// What's known of a route once it's one turn longer.
proof fn take_turn(start: Street, limit: Size, route: Route, turn: Turn) {
  require lead_to(start, route.moves, route.street), has_same_pieces(start, route.street)
  require turn.follows(route.street)

  spec outcome = turn.cascade.outcome()
  claim lead_to(start, route.moves + [turn.move], outcome) and has_same_pieces(start, outcome)
  claim distance(outcome, limit) >= distance(route.street, limit) - 1
  claim (distance(outcome, limit) == 0) == outcome.is_at_peace()
  claim every left in 0..limit {
    if is_on_course(route.street, turn.move, left) { distance(outcome, limit) <= left }
  }

  game.turn_keeps_pieces(route.street, turn)
  distance_is_least(outcome, limit, 0)
  away = distance(outcome, limit)
  if away < limit {
    distance_is_least(outcome, limit, away)
    one_turn_back(route.street, turn, away)
  }

  prove every left in 0..limit {
    if is_on_course(route.street, turn.move, left) { distance(outcome, limit) <= left }
  } by {
    stays_on_course(route.street, turn, left)
  }
}

proof fn stays_on_course(street: Street, turn: Turn, left: Int) {
  require turn.follows(street), is_on_course(street, turn.move, left)
  claim can_win_within(turn.cascade.outcome(), left)

  prove every twin: Street {
    every other: Turn {
      if are_alike(street, twin) and other.follows(twin) and in_order(other.move) == turn.move {
        can_win_within(turn.cascade.outcome(), left)
          == can_win_within(other.cascade.outcome(), left)
      }
    }
  } by {
    alike_end_alike(street, twin, turn, other)
    alike_win_alike(turn.cascade.outcome(), other.cascade.outcome(), left)
  }
}

proof fn some_move_is_on_course(street: Street, limit: Size, left: Int) {
  claim if left < limit and 1 <= distance(street, limit) <= left + 1 {
    any move: Move {
      street.allows(move) and move == in_order(move) and is_on_course(street, move, left)
    }
  }

  if left < limit and 1 <= distance(street, limit) <= left + 1 {
    distance_is_least(street, limit, 0)
    distance_is_least(street, limit, left + 1)
    prove every twin: Street {
      every turn: Turn {
        if are_alike(street, twin)
            and turn.follows(twin)
            and can_win_within(turn.cascade.outcome(), left) {
          street.allows(in_order(turn.move)) and is_on_course(street, in_order(turn.move), left)
        }
      }
    }
  }
}
