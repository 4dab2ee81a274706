// A game: the player's moves, and the trades that each one sets off.
import ./street { Move, Street, has_same_ornaments, is_trade }

// A street at each stage of a run of trades, which goes on until no ring is left.
pub type Cascade { pub readonly stages: List<Street> }
  claim @stages.size >= 1
  claim every i in 1..@stages.size { is_trade(@stages[i - 1], @stages[i]) }
  claim @stages[@stages.size - 1].is_settled()

pub fn Cascade.new(take first: Street) -> Cascade {
  claim identical(result.stages[0], first)

  // However long the trading goes on, no household ends up worse off, and no ornament goes missing.
  claim nobody_loses(first, result.outcome()) and has_same_ornaments(first, result.outcome())

  // The neighbors can't go on trading forever.
  claim terminates

  var stages: List<Street> = [first]
  loop {
    invariant every i in 1..stages.size { is_trade(stages[i - 1], stages[i]) }
    decreases discontent(stages[stages.size - 1], stages[stages.size - 1].size())

    next = stages[stages.size - 1].after_trade() else return Cascade { stages }
    proof trade_lowers_discontent(stages[stages.size - 1], next, next.size())
    stages.push(next)
  }
}

pub fn Cascade.outcome(self) -> read Street { @stages[@stages.size - 1] }

spec fn nobody_loses(before: Street, after: Street) -> Bool {
  identical(after.rankings, before.rankings) and every house in 0..before.size() {
    before.place(house, after.ornaments[house]) <= before.place(house, before.ornaments[house])
  }
}

// How far from their favorites the first few households are, all told.
spec fn discontent(street: Street, houses: Int) -> Int {
  claim result >= 0

  if houses <= 0 or houses > street.size() { return 0 }
  discontent(street, houses - 1) + street.place(houses - 1, street.ornaments[houses - 1])
}

proof fn trade_lowers_discontent(before: Street, after: Street, houses: Int) {
  require is_trade(before, after), 0 <= houses <= before.size()
  claim discontent(after, houses) <= discontent(before, houses)
  claim if any house in 0..houses { after.ornaments[house] != before.ornaments[house] } {
    discontent(after, houses) < discontent(before, houses)
  }

  if houses > 0 { trade_lowers_discontent(before, after, houses - 1) }
}

pub data Turn { move: Move, cascade: Cascade }

pub type Game { start: Cascade, pub readonly turns: List<Turn> }

// Any ring that the street begins with has traded before the first move.
pub fn Game.new(take street: Street) -> Game { Game { start: Cascade(street), turns: [] } }

// The street that the player's next move is made on.
pub fn Game.street(self) -> read Street {
  claim result.is_settled()

  @street_before(@turns.size)
}

pub fn Game.street_before(self, turn: Size) -> read Street {
  require turn <= @turns.size

  if turn == 0 { @start.outcome() } else { @turns[turn - 1].cascade.outcome() }
}

pub fn Game.is_won(self) -> Bool { @street().is_at_peace() }

// Returns false if the move can't be made, or the game is over.
pub fn Game.play(edit self, move: Move) -> Bool {
  claim result == (old @street().allows(move) and not old @is_won())
  claim if not result { identical(self, old self) }
  claim if result {
    @turns.size == old @turns.size + 1
      and identical(@turns[..@turns.size - 1], old @turns[..])
      and identical(@turns[@turns.size - 1].cascade.stages[0], old @street().after_move(move))
  }

  if @is_won() or not @street().allows(move) { return false }
  @turns.push(Turn { move, cascade: Cascade(@street().after_move(move)) })
  true
}

// Takes back the last move, and all the trades that it set off.
pub fn Game.undo(edit self) {
  claim identical(@start, old @start)
  claim identical(@turns[..], (old @turns)[..max(old @turns.size - 1, 0)])

  _ = @turns.pop()
}
