import random
import ./fence { Fence }
import ./model { Model }
import ./samples { four_houses, held_back_by_a_hedge, shuffled }
import ./village

const open_the_view = Move.shift(Fence { low: 0, high: 2 }, Fence { low: 0, high: 1 })

test "moving a hedge sets off one trade, which sets off another" {
  var game = Game(held_back_by_a_hedge())
  expect game.street().green_count() == 2
  expect game.play(open_the_view)
  stages = game.turns[0].cascade.stages
  expect stages.size == 3
  expect stages[1].ornaments == [:flamingo, :fountain, :gnome, :duck]
  expect stages[2].ornaments == [:flamingo, :duck, :gnome, :fountain]
  expect game.is_won()
}

test "a game that's won takes no more moves until it's undone" {
  var game = Game(held_back_by_a_hedge())
  expect game.play(open_the_view)
  expect not game.play(:swap(0, 1))
  game = game.up_to(0)
  expect game == Game(held_back_by_a_hedge())
  expect game.play(:swap(0, 1))
}

test "a move that makes no sense is refused, and isn't counted" {
  (hedged, open) = (Fence { low: 0, high: 1 }, Fence { low: 1, high: 3 })
  var game = Game(four_houses(hedges: [hedged], spare_hedges: 1))
  expect not game.play(:swap(2, 2)) and not game.play(:swap(0, 4))
  expect not game.play(:raise(hedged)) and not game.play(:raise(Fence { low: 3, high: 4 }))
  expect not game.play(:shift(hedged, hedged)) and not game.play(:shift(open, hedged))
  expect game.turns.is_empty()

  expect game.play(:raise(open))
  expect not game.play(:raise(Fence { low: 1, high: 2 }))
}

test "every stage of a random game is as the plain model says" {
  seed = each(0..72)
  var rng = random.new(seed)
  var game = Game(shuffled(seed, houses: 3 + seed % 6, hedges: seed % 4, spare_hedges: seed / 24))
  var history: List<Model> = [Model.of(game.street())]
  for _ in 0..30 {
    var model = copy history[history.size - 1]
    expect Model.of(game.street()) == model and game.is_won() == model.is_at_peace()
    if history.size > 1 and (game.is_won() or rng.chance(0.2)) {
      game = game.up_to(game.turns.size - 1)
      _ = history.pop()
    } else if not game.is_won() {
      move = rng.sample(model.moves(), 1)[0]
      expect game.play(move)
      model.make(move)
      for stage in game.turns[history.size - 1].cascade.stages {
        expect Model.of(stage) == model
        expect stage.traders().sorted().map(it => Int(it)) == model.trade()
      }

      history.push(model)
    }
  }
}

fn played(street: Street, moves: [Move]) -> Game {
  var game = Game(street)
  for move in moves { expect game.play(move) }

  game
}

test "a hedge's move that a strike leaves with no hedge or no room goes too, and the rest stay" {
  (a, b, c) = (Fence { low: 0, high: 1 }, Fence { low: 1, high: 2 }, Fence { low: 1, high: 3 })
  street = four_houses(spare_hedges: 2)
  game = played(street, [:raise(a), :shift(a, b), :raise(a), :shift(a, c), :swap(1, 2)])
  expect game.without(0) == played(street, [:raise(a), :shift(a, c), :swap(1, 2)])
  expect game.without(1) == played(street, [:raise(a), :shift(a, c), :swap(1, 2)])
  expect game.without(2) == played(street, [:raise(a), :shift(a, b), :swap(1, 2)])
}

test "a game that a strike wins early ends there" {
  street = village.numbered(8).street
  game = played(street, [:swap(0, 1), :swap(3, 4), :swap(1, 2)])
  expect game.without(0) == played(street, [:swap(3, 4)]) and game.without(0).is_won()
}
