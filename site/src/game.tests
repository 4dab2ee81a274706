import ./fence { Fence }
import ./samples { four_houses, held_back_by_a_hedge }

const open_the_view = Move.shift(Fence { low: 0, high: 2 }, Fence { low: 0, high: 1 })

test "moving a hedge sets off one trade, which sets off another" {
  var game = Game(held_back_by_a_hedge())
  expect game.street().green_count() == 2
  expect game.play(open_the_view)
  stages = game.turns[0].cascade.stages
  expect stages.size == 3
  expect stages[1].ornaments == [:flamingo, :fountain, :gnome, :duck]
  expect stages[2].ornaments == [:flamingo, :duck, :gnome, :fountain]
  expect game.is_won()
}

test "a game that's won takes no more moves until it's undone" {
  var game = Game(held_back_by_a_hedge())
  expect game.play(open_the_view)
  expect not game.play(:swap(0, 1))
  game.undo()
  expect game == Game(held_back_by_a_hedge())
  expect game.play(:swap(0, 1))
}

test "a move that makes no sense is refused, and isn't counted" {
  (hedged, open) = (Fence { low: 0, high: 1 }, Fence { low: 1, high: 3 })
  var game = Game(four_houses(hedges: [hedged], spare_hedges: 1))
  expect not game.play(:swap(2, 2)) and not game.play(:swap(0, 4))
  expect not game.play(:raise(hedged)) and not game.play(:raise(Fence { low: 3, high: 4 }))
  expect not game.play(:shift(hedged, hedged)) and not game.play(:shift(open, hedged))
  expect game.turns.is_empty()

  expect game.play(:raise(open))
  expect not game.play(:raise(Fence { low: 1, high: 2 }))
}
