import random
import ./fence { Fence }
import ./model { Model }
import ./samples { held_back_by_a_hedge, shuffled }

const open_the_view = Move.shift(Fence { low: 0, high: 2 }, Fence { low: 0, high: 1 })

test "a move with two rounds of trades makes three scenes, and only the last is won" {
  var timeline = Timeline(Game(held_back_by_a_hedge()))
  expect Step.all.all(step => not timeline.can_step(step)) and timeline.scene_count() == 1
  expect timeline.play(open_the_view)
  for number in 2..4 {
    expect timeline.scene_number() == number and timeline.scene_count() == 4
    expect not timeline.is_won() and not timeline.play(:swap(0, 1))
    timeline.step(:forward)
  }

  expect timeline.is_won() and not timeline.play(:swap(0, 1))
  timeline.step(:undo)
  expect timeline.scene_number() == 1 and timeline.scene_count() == 4
}

// A game's row of scenes, written out on the plain model. It shares no code with Timeline.
data Scene { street: Model, moves: Int, is_settled: Bool }

fn scenes_of_move(before: Scene, move: Move) -> List<Scene> {
  var now = copy before.street, row = List<Scene>()
  now.make(move)
  loop {
    street = copy now
    is_settled = now.trade().is_empty()
    row.push(Scene { street, moves: before.moves + 1, is_settled })
    if is_settled { return row }
  }
}

fn destination(row: [Scene], at: Int, step: Step) -> Int? {
  match step {
    :back => if at > 0 { at - 1 } else { none }
    :forward => if at + 1 < row.size { at + 1 } else { none }
    :undo => Int(try row[..at].find_last_where(it => it.is_settled))
    :redo => at + 1 + try row[at + 1..].find_where(it => it.is_settled)
  }
}

test "any run of moves and steps shows the scene that a plain row of scenes has" {
  seed = each(0..60)
  var rng = random.new(seed)
  var timeline = Timeline(Game(shuffled(seed, houses: 3 + seed % 6)))
  var row: List<Scene> = [Scene { street: Model.of(timeline.street()), moves: 0, is_settled: true }]
  var at = 0
  for _ in 0..60 {
    scene = copy row[at]
    expect (timeline.scene_number(), timeline.scene_count()) == (at + 1, row.size)
    expect Model.of(timeline.street()) == scene.street and timeline.moves == scene.moves
    expect timeline.is_settled() == scene.is_settled
    expect timeline.is_won() == scene.street.is_at_peace()
    if rng.chance(0.3) {
      move = rng.sample(scene.street.moves(), 1)[0]
      can_move = scene.is_settled and not scene.street.is_at_peace()
      expect timeline.play(move) == can_move
      if not can_move { continue }
      at += 1
      row.truncate(at)
      row.append(scenes_of_move(scene, move))
    } else {
      step = rng.sample(Step.all, 1)[0]
      expect timeline.can_step(step) == (destination(row, at, step) is not none)
      at = destination(row, at, step) else continue
      timeline.step(step)
    }
  }
}

// The row that these moves make, of those that can be made when their turn comes.
fn row_of(opening: Model, moves: [Move]) -> List<Scene> {
  var row: List<Scene> = [Scene { street: opening, moves: 0, is_settled: true }]
  for move in moves {
    last = copy row[row.size - 1]
    if last.street.moves().has(move) and not last.street.is_at_peace() {
      row.append(scenes_of_move(last, move))
    }
  }

  row
}

test "striking out any move of a random game leaves the row that the other moves make" {
  seed = each(0..90)
  var rng = random.new(seed)
  var game = Game(shuffled(seed, houses: 3 + seed % 6, hedges: seed / 30, spare_hedges: 2))
  while game.turns.size < 8 and not game.is_won() {
    expect game.play(rng.sample(Model.of(game.street()).moves(), 1)[0])
  }

  moves = game.turns.map(turn => turn.move)
  for struck in 0..moves.size {
    row = row_of(Model.of(game.street_before(0)), moves[..struck] + moves[struck + 1..])
    var timeline = Timeline(game, moves: rng.below(moves.size + 1)).without(struck)
    for at, scene in reverse row {
      expect (timeline.scene_number(), timeline.scene_count()) == (at + 1, row.size)
      expect Model.of(timeline.street()) == scene.street and timeline.moves == scene.moves
      if at > 0 { timeline.step(:back) }
    }
  }
}
