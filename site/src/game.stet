// A game: the player's moves, and the trades that each one sets off.
import ./street { Move, Street, has_same_ornaments, is_move, is_trade }

// A street at each stage of a run of trades, which goes on until no ring is left.
pub type Cascade { pub readonly stages: List<Street> }
  claim @stages.size >= 1
  claim every i in 1..@stages.size { is_trade(@stages[i - 1], @stages[i]) }
  claim every i, stage in @stages { stage.is_settled() == (i == @stages.size - 1) }
  claim every stage in @stages { has_same_pieces(@stages[0], stage) }

pub fn Cascade.new(take first: Street) -> Cascade {
  claim identical(result.stages[0], first)

  // However long the trading goes on, no household ends up worse off, and no ornament goes missing.
  claim nobody_loses(first, result.outcome()) and has_same_ornaments(first, result.outcome())

  // The neighbors can't go on trading forever.
  claim terminates

  var stages: List<Street> = [first]
  loop {
    invariant every i in 1..stages.size { is_trade(stages[i - 1], stages[i]) }
    invariant every i in 0..stages.size - 1 { not stages[i].is_settled() }
    decreases discontent(stages[stages.size - 1], stages[stages.size - 1].size())

    next = stages[stages.size - 1].after_trade() else return Cascade { stages }
    proof trade_lowers_discontent(stages[stages.size - 1], next, next.size())
    stages.push(next)
  }
}

pub fn Cascade.outcome(self) -> read Street { @stages[@stages.size - 1] }

spec fn nobody_loses(before: Street, after: Street) -> Bool {
  identical(after.rankings, before.rankings) and every house in 0..before.size() {
    before.place(house, after.ornaments[house]) <= before.place(house, before.ornaments[house])
  }
}

// How far from their favorites the first few households are, all told.
spec fn discontent(street: Street, houses: Int) -> Int {
  claim result >= 0

  if houses <= 0 or houses > street.size() { return 0 }
  discontent(street, houses - 1) + street.place(houses - 1, street.ornaments[houses - 1])
}

proof fn trade_lowers_discontent(before: Street, after: Street, houses: Int) {
  require is_trade(before, after), 0 <= houses <= before.size()
  claim discontent(after, houses) <= discontent(before, houses)
  claim if any house in 0..houses { after.ornaments[house] != before.ornaments[house] } {
    discontent(after, houses) < discontent(before, houses)
  }

  if houses > 0 { trade_lowers_discontent(before, after, houses - 1) }
}

pub data Turn { move: Move, cascade: Cascade }

// Whether this turn begins with its move being made on this street.
pub spec fn Turn.follows(self, before: Street) -> Bool {
  is_move(before, @move, @cascade.stages[0])
}

pub type Game { start: Cascade, pub readonly turns: List<Turn> }
  // Each move is made on the street that the turn before it left, and none is made after a win.
  claim every i, turn in @turns {
    before = if i == 0 { @start.outcome() } else { @turns[i - 1].cascade.outcome() }
    turn.follows(before) and not before.is_at_peace()
  }

// Any ring that the street begins with has traded before the first move.
pub fn Game.new(take street: Street) -> Game {
  claim result.turns.is_empty() and identical(result.start.stages[0], old street)
  claim if (old street).is_settled() { identical(result.street(), old street) }

  Game { start: Cascade(street), turns: [] }
}

// The street that the player's next move is made on.
pub fn Game.street(self) -> read Street {
  claim result.is_settled()
  claim identical(result, @street_before(@turns.size))
  claim if @turns.last() is some(turn) {
    identical(result, turn.cascade.stages[turn.cascade.stages.size - 1])
  }

  @street_before(@turns.size)
}

pub fn Game.street_before(self, turn: Size) -> read Street {
  require turn <= @turns.size
  claim if turn < @turns.size { @turns[turn].follows(result) }

  if turn == 0 { @start.outcome() } else { @turns[turn - 1].cascade.outcome() }
}

pub fn Game.is_won(self) -> Bool {
  // The game is won exactly when nobody can see anything that they prefer.
  spec street = @street()
  claim result == every house in 0..street.size() {
    every other in 0..street.size() {
      not (street.sees(house, other) and street.prefers(house, other))
    }
  }

  @street().is_at_peace()
}

// Returns false if the move can't be made, or the game is over.
pub fn Game.play(edit self, move: Move) -> Bool {
  claim result == (old @street().allows(move) and not old @is_won())
  claim if not result { identical(self, old self) }
  claim identical(@start, old @start)
  claim if result {
    @turns.size == old @turns.size + 1
      and identical(@turns[..@turns.size - 1], old @turns[..])
      and @turns[@turns.size - 1].move == move
      and identical(@turns[@turns.size - 1].cascade.stages[0], old @street().after_move(move))
  }

  if @is_won() or not @street().allows(move) { return false }
  @turns.push(Turn { move, cascade: Cascade(@street().after_move(move)) })
  true
}

// The game as it was after this many turns.
pub fn Game.up_to(self, turns: Size) -> Game {
  require turns <= @turns.size
  claim identical(result.start, @start) and identical(result.turns[..], @turns[..turns])
  claim identical(result.street(), @street_before(turns))

  Game { start: @start, turns: @turns[..turns].list() }
}

// The game with one move struck out, and the later ones made again wherever the rules allow.
pub fn Game.without(self, struck: Size) -> Game {
  require struck < @turns.size
  claim struck <= result.turns.size < @turns.size
  claim identical(result.street_before(0), @street_before(0))
  claim identical(result.start, @start) and identical(result.turns[..struck], @turns[..struck])
  claim is_replay(result, struck, @turns[struck + 1..])

  // Short of a win, no swap is lost, whichever ornaments stand in its gardens by then.
  claim result.is_won() or every later in struck + 1..@turns.size {
    @turns[later].move is not :swap(_, _)
      or any at in struck..result.turns.size { result.turns[at].move == @turns[later].move }
  }

  var game = @up_to(struck)
  for later in struck + 1..@turns.size {
    // However the game goes on, the moves that have been tried so far are accounted for.
    invariant every whole: Game {
      if begins_with(whole, game) and is_replay(whole, game.turns.size, @turns[later..]) {
        is_replay(whole, struck, @turns[struck + 1..])
      }
    }

    invariant game.is_won() or every tried in struck + 1..later {
      @turns[tried].move is not :swap(_, _)
        or any at in struck..game.turns.size { game.turns[at].move == @turns[tried].move }
    }

    proof keeps_its_pieces(self, later)
    proof keeps_its_pieces(game, game.turns.size)
    _ = game.play(@turns[later].move)
  }

  game
}

spec fn begins_with(whole: Game, part: Game) -> Bool {
  identical(whole.start, part.start)
    and part.turns.size <= whole.turns.size
    and every i, turn in part.turns { identical(whole.turns[i], turn) }
}

// Whether the game's moves, from turn `at` to its end, are those of the `later` turns in order. One
// is left out just when it isn't allowed by then, or the game is already won.
pub spec fn is_replay(game: Game, at: Int, later: [Turn]) -> Bool {
  if at < 0 or at > game.turns.size { return false }
  next = later.first() else return at == game.turns.size
  street = game.street_before(at)
  if street.is_at_peace() or not street.allows(next.move) { return is_replay(game, at, later[1..]) }
  at < game.turns.size and game.turns[at].move == next.move and is_replay(game, at + 1, later[1..])
}

// The same households with the same ornaments among them, and as many hedges.
pub spec fn has_same_pieces(before: Street, after: Street) -> Bool {
  identical(after.rankings, before.rankings)
    and has_same_ornaments(before, after)
    and after.hedges.size + after.spare_hedges == before.hedges.size + before.spare_hedges
}

// However long a game goes on, no ranking changes, and no ornament or hedge comes or goes.
pub proof fn keeps_its_pieces(game: Game, turns: Size) {
  require turns <= game.turns.size
  claim has_same_pieces(game.street_before(0), game.street_before(turns))

  if turns > 0 {
    keeps_its_pieces(game, turns - 1)
    turn_keeps_pieces(game.street_before(turns - 1), game.turns[turns - 1])
    still_same_pieces(
      game.street_before(0),
      game.street_before(turns - 1),
      game.street_before(turns),
    )
  }
}

// The same, for one turn.
pub proof fn turn_keeps_pieces(before: Street, turn: Turn) {
  require turn.follows(before)
  claim has_same_pieces(before, turn.cascade.outcome())

  moved = turn.cascade.stages[0]
  move_keeps_ornaments(before, turn.move, moved)
  still_same_pieces(before, moved, turn.cascade.outcome())
}

proof fn move_keeps_ornaments(before: Street, move: Move, after: Street) {
  require is_move(before, move, after)
  claim has_same_ornaments(before, after)

  if move is :swap(a, b) {
    prove after.ornaments[a] == before.ornaments[b] and after.ornaments[b] == before.ornaments[a]
  }
}

proof fn still_same_pieces(first: Street, second: Street, third: Street) {
  require has_same_pieces(first, second), has_same_pieces(second, third)
  claim has_same_pieces(first, third)
}
