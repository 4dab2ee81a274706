// The rules again, written plainly from the brief, for tests to compare the game with. It calls
// none of the game's code, so that one slip can't be in both.
import ./fence { Fence }
import ./ornament { Ornament }
import ./street { Move, Street }

pub data Model {
  rankings: List<List<Ornament>>,
  gardens: List<Ornament>,
  hedges: List<Fence>,
  spares: Int,
}

pub fn Model.of(street: Street) -> Model {
  Model {
    rankings: street.rankings.map(it => copy it),
    gardens: street.ornaments,
    hedges: street.hedges,
    spares: street.spare_hedges,
  }
}

// The first garden in view that a household comes to as it reads down its ranking.
pub fn Model.choice_of(self, house: Int) -> Int {
  for ornament in @rankings[house] {
    other = @gardens.find(ornament) else panic("a ranked ornament is in no garden")
    is_hedged = @hedges.any(it => (it.low, it.high) == (min(house, other), max(house, other)))
    if (house - other).abs() <= 2 and not is_hedged { return other }
  }

  panic("a household doesn't rank its own ornament")
}

pub fn Model.is_at_peace(self) -> Bool {
  every house in 0..@gardens.size { @choice_of(house) == house }
}

// Plays one round of trades, and returns the houses that got something new.
pub fn Model.trade(edit self) -> List<Int> {
  choices = List.filled_by(@gardens.size, house => @choice_of(house))
  before = copy @gardens
  var traders = List<Int>()
  for house, choice in choices {
    // As many steps as there are houses is enough to go round any ring.
    var at = choice
    for _ in choices {
      if at != house { at = choices[at] }
    }

    if at == house and choice != house {
      @gardens[house] = before[choice]
      traders.push(house)
    }
  }

  traders
}

// Every move that's allowed. A swap is listed once, with its lower house first.
pub fn Model.moves(self) -> List<Move> {
  var moves = List<Move>()
  for high in 0..@gardens.size {
    for low in 0..high {
      moves.push(:swap(low, high))
      if high - low > 2 or @hedges.has(Fence { low, high }) { continue }
      if @spares > 0 { moves.push(:raise(Fence { low, high })) }
      for from in @hedges { moves.push(:shift(from, Fence { low, high })) }
    }
  }

  moves
}

// Makes a move, and leaves the trades for later.
pub fn Model.make(edit self, move: Move) {
  match move {
    :swap(a, b) => @gardens.swap(a, b)
    :raise(on) => {
      @spares -= 1
      @hedges.push(on)
    }
    :shift(from, to) => @hedges[@hedges.find(from) else panic("there's no hedge there")] = to
  }
}

pub fn Model.after_turn(self, move: Move) -> Model {
  var next = copy self
  next.make(move)
  while not next.trade().is_empty() {}
  next
}

// Tries every sequence of moves, and remembers nothing.
pub fn Model.can_win_within(self, limit: Int) -> Bool {
  @is_at_peace()
    or (limit > 0 and @moves().any(move => @after_turn(move).can_win_within(limit - 1)))
}

// Whether these moves are all allowed and win, and no fewer would.
pub fn Model.is_won_best_by(self, moves: [Move]) -> Bool {
  var now = copy self
  for move in moves {
    if not now.moves().has(move) { return false }
    now = now.after_turn(move)
  }

  now.is_at_peace() and (moves.is_empty() or not @can_win_within(moves.size - 1))
}
