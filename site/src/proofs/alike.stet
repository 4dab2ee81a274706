// Streets that differ only in the order of their hedges play alike, so the search can skip one.
part of solver

spec fn are_alike(a: Street, b: Street) -> Bool {
  identical(a.rankings, b.rankings)
    and a.ornaments == b.ornaments
    and are_same_hedges(a.hedges, b.hedges)
    and a.spare_hedges == b.spare_hedges
}

proof fn alike_see_alike(a: Street, b: Street, house: Size, other: Size) {
  require are_alike(a, b)
  claim a.sees(house, other) == b.sees(house, other)
}

proof fn alike_choose_alike(a: Street, b: Street, house: Size) {
  require are_alike(a, b), house < a.size()
  claim a.best_in_view(house) == b.best_in_view(house)

  (mine, theirs) = (a.best_in_view(house), b.best_in_view(house))
  alike_see_alike(a, b, house, mine)

  // With a tie, the two could choose differently and both be right.
  if mine != theirs {
    street.has_no_ties(a, house, min(mine, theirs), max(mine, theirs))
  }
}

proof fn alike_point_alike(a: Street, b: Street) {
  require are_alike(a, b)
  claim identical(a.pointers(), b.pointers())
  claim a.is_settled() == b.is_settled() and a.is_at_peace() == b.is_at_peace()

  prove every house in 0..a.size() { a.best_in_view(house) == b.best_in_view(house) } by {
    alike_choose_alike(a, b, house)
  }
}

proof fn alike_trade_alike(a: Street, b: Street, a_next: Street, b_next: Street) {
  require are_alike(a, b), is_trade(a, a_next), is_trade(b, b_next)
  claim are_alike(a_next, b_next)

  alike_point_alike(a, b)
}

proof fn alike_settle_alike(a: Cascade, b: Cascade, stage: Size) {
  require stage < a.stages.size, stage < b.stages.size
  require are_alike(a.stages[stage], b.stages[stage])
  claim are_alike(a.outcome(), b.outcome())
  decreases a.stages.size - stage

  alike_point_alike(a.stages[stage], b.stages[stage])
  if stage + 1 < a.stages.size {
    alike_trade_alike(a.stages[stage], b.stages[stage], a.stages[stage + 1], b.stages[stage + 1])
    alike_settle_alike(a, b, stage + 1)
  }
}

// A move has only one outcome, whichever way round a swap is made.
proof fn alike_end_alike(a: Street, b: Street, a_turn: Turn, b_turn: Turn) {
  require are_alike(a, b), a_turn.follows(a), b_turn.follows(b)
  require in_order(a_turn.move) == in_order(b_turn.move)
  claim are_alike(a_turn.cascade.outcome(), b_turn.cascade.outcome())

  alike_settle_alike(a_turn.cascade, b_turn.cascade, 0)
}

proof fn games_follow_alike(game: Game, moves: [Move], end: Street) {
  require moves.size <= game.turns.size, every i, move in moves { game.turns[i].move == move }
  require lead_to(game.street_before(0), moves, end)
  claim are_alike(end, game.street_before(moves.size))

  if moves.size > 0 {
    last = moves.size - 1
    prove every before: Street {
      every turn: Turn {
        if lead_to(game.street_before(0), moves[..last], before)
            and turn.move == moves[last]
            and turn.follows(before) {
          are_alike(turn.cascade.outcome(), game.street_before(moves.size))
        }
      }
    } by {
      games_follow_alike(game, moves[..last], before)
      alike_end_alike(before, game.street_before(last), turn, game.turns[last])
    }
  }
}
