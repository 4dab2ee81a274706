// A game as a row of scenes, and the player's place in it.
import ./game { Game, is_replay }
import ./street { Move, Street }

// The opening, and then for each move the street just after it, and after each round of its trades.
pub spec fn scenes(game: Game) -> [Street] { scenes_up_to(game, game.turns.size) }

spec fn scenes_up_to(game: Game, moves: Int) -> [Street] {
  claim result.size >= 1

  if moves <= 0 or moves > game.turns.size { return [game.street_before(0)] }
  scenes_up_to(game, moves - 1) + game.turns[moves - 1].cascade.stages
}

fn count_scenes(game: Game, moves: Size) -> Int {
  require moves <= game.turns.size
  claim result == scenes_up_to(game, moves).size

  var count = 1
  for turn in 0..moves { count += game.turns[turn].cascade.stages.size }

  count
}

// How many rounds of trades the last of this many moves set off.
fn rounds_after(game: Game, moves: Size) -> Size {
  if moves == 0 { 0 } else { game.turns[moves - 1].cascade.stages.size - 1 }
}

pub type Step = back | forward | undo | redo

// The scene that's shown comes after `moves` moves, with `rounds_left` of trading still to come.
pub type Timeline { pub readonly game: Game, pub readonly moves: Size, rounds_left: Size }
  claim @moves <= @game.turns.size
  claim if @moves == 0 {
    @rounds_left == 0
  } else {
    @rounds_left < @game.turns[@moves - 1].cascade.stages.size
  }

// Begins at the end of the trades that follow this many of the game's moves.
pub fn Timeline.new(take game: Game, moves: Size = 0) -> Timeline {
  require moves <= game.turns.size
  claim identical(result.game, old game) and result.moves == moves and result.is_settled()

  Timeline { game, moves, rounds_left: 0 }
}

// Plays a game again from its moves. This is none if the rules refuse one, or there are too few.
pub fn Timeline.replay(opening: Street, moves: [Move], shown: Size) -> Timeline? {
  claim if result is some(timeline) {
    (if opening.is_settled() { identical(timeline.game.street_before(0), opening) })
      and timeline.game.turns.size == moves.size
      and (every i, move in moves { timeline.game.turns[i].move == move })
      and timeline.moves == shown
      and timeline.is_settled()
  }

  if shown > moves.size { return none }
  var game = Game(opening)
  for move in moves {
    if not game.play(move) { return none }
  }

  Timeline(game, moves: shown)
}

pub fn Timeline.scene_count(self) -> Int {
  claim result == scenes(@game).size

  count_scenes(@game, @game.turns.size)
}

// The opening is scene 1.
pub fn Timeline.scene_number(self) -> Int {
  claim result == @index() + 1

  count_scenes(@game, @moves) - @rounds_left
}

// Where the scene that's shown is in the row.
spec fn Timeline.index(self) -> Int { scenes_up_to(@game, @moves).size - 1 - @rounds_left }

// While a ring is waiting, this is how many rounds have been traded since the last move.
pub fn Timeline.stage(self) -> Size? {
  if @rounds_left == 0 { none } else { rounds_after(@game, @moves) - @rounds_left }
}

pub fn Timeline.street(self) -> read Street {
  if @stage() is some(index) { return @game.turns[@moves - 1].cascade.stages[index] }
  @game.street_before(@moves)
}

pub fn Timeline.is_settled(self) -> Bool {
  claim result == @street().is_settled()

  @rounds_left == 0
}

pub fn Timeline.is_won(self) -> Bool {
  // Only a game's last scene can be won.
  claim result == @street().is_at_peace()
  claim result == (@game.is_won() and @index() == scenes(@game).size - 1)

  proof row_only_grows(@game, @moves, @game.turns.size)
  @is_settled() and @moves == @game.turns.size and @game.is_won()
}

// The game without the moves that come after this scene.
pub fn Timeline.so_far(self) -> Game {
  claim if @is_settled() { identical(result.street(), @street()) }

  @game.up_to(@moves)
}

pub fn Timeline.can_step(self, step: Step) -> Bool {
  claim result == match step {
    :back | :undo => @index() > 0
    :forward | :redo => @index() < scenes(@game).size - 1
  }

  proof row_only_grows(@game, @moves, @game.turns.size)
  match step {
    :back | :undo => @moves > 0
    :forward | :redo => @rounds_left > 0 or @moves < @game.turns.size
  }
}

pub fn Timeline.step(edit self, step: Step) {
  require @can_step(step)

  // Stepping never changes the game.
  claim identical(@game, old @game)
  spec from = old @index()
  claim match step {
    :back => @index() == from - 1
    :forward => @index() == from + 1
    :undo => @index() < from and @is_settled()
    :redo => @index() > from and @is_settled()
  }

  // Undo and Redo go to the nearest settled scene, so a ring waits in each that they pass over.
  claim every passed in min(from, @index()) + 1..max(from, @index()) {
    not scenes(@game)[passed].is_settled()
  }

  proof rings_wait_until_the_end(@game, @moves)
  (@moves, @rounds_left) = match step {
    :back if @rounds_left < rounds_after(@game, @moves) => (@moves, @rounds_left + 1)
    :back | :undo => (@moves - 1, 0)
    :forward if @rounds_left > 0 => (@moves, @rounds_left - 1)
    :forward => (@moves + 1, rounds_after(@game, @moves + 1))
    :redo if @rounds_left > 0 => (@moves, 0)
    :redo => (@moves + 1, 0)
  }
}

// Makes a move in place of all the later scenes, and goes to the street just after it. Returns
// false if it can't be made here.
pub fn Timeline.play(edit self, move: Move) -> Bool {
  spec before = old @street()

  // No move is made while a ring waits, or after a win.
  claim result == (before.is_settled() and not before.is_at_peace() and before.allows(move))
  claim if not result { identical(self, old self) }
  claim identical(@game.street_before(0), old @game.street_before(0))
  claim if result {
    @moves == old @moves + 1
      and @game.turns.size == @moves
      and identical(@game.turns[..@moves - 1], (old @game).turns[..@moves - 1])
      and @game.turns[@moves - 1].move == move
      and identical(@street(), before.after_move(move))
  }

  var game = @so_far()
  if not @is_settled() or not game.play(move) { return false }
  moves = game.turns.size
  self = Timeline { game, moves, rounds_left: rounds_after(game, moves) }
  true
}

// The last scene of the game with one move struck out. Moves count from 0.
pub fn Timeline.without(self, struck: Size) -> Timeline {
  require struck < @game.turns.size
  claim result.index() == scenes(result.game).size - 1

  // The earlier moves and their scenes are as they were, and all the later moves are tried again.
  claim struck <= result.game.turns.size < @game.turns.size
  claim identical(result.game.turns[..struck], @game.turns[..struck])
  claim every i in 0..scenes_up_to(@game, struck).size {
    identical(scenes(result.game)[i], scenes(@game)[i])
  }

  claim is_replay(result.game, struck, @game.turns[struck + 1..])

  game = @game.without(struck)
  proof same_turns_make_same_scenes(game, @game, struck)
  proof row_only_grows(game, struck, game.turns.size)
  proof row_only_grows(@game, struck, @game.turns.size)
  Timeline(game, moves: game.turns.size)
}

// The street that's shown is the scene that has its number.
pub proof fn shows_its_scene(timeline: Timeline) {
  claim 0 <= timeline.index() < scenes(timeline.game).size
  claim identical(timeline.street(), scenes(timeline.game)[timeline.index()])

  row_only_grows(timeline.game, timeline.moves, timeline.game.turns.size)
}

// Each move adds scenes to the end of the row, and leaves the earlier ones alone.
proof fn row_only_grows(game: Game, fewer: Int, more: Int) {
  require 0 <= fewer <= more <= game.turns.size
  claim scenes_up_to(game, more).size >= scenes_up_to(game, fewer).size + more - fewer
  claim every i, scene in scenes_up_to(game, fewer) {
    identical(scenes_up_to(game, more)[i], scene)
  }

  if fewer < more { row_only_grows(game, fewer, more - 1) }
}

proof fn same_turns_make_same_scenes(a: Game, b: Game, moves: Int) {
  require 0 <= moves <= min(a.turns.size, b.turns.size)
  require identical(a.street_before(0), b.street_before(0))
  require every i in 0..moves { identical(a.turns[i], b.turns[i]) }
  claim identical(scenes_up_to(a, moves), scenes_up_to(b, moves))

  if moves > 0 { same_turns_make_same_scenes(a, b, moves - 1) }
}

// Of the scenes that one move adds, only the last is settled.
proof fn rings_wait_until_the_end(game: Game, moves: Int) {
  claim if 1 <= moves <= game.turns.size {
    every i in scenes_up_to(game, moves - 1).size..scenes_up_to(game, moves).size - 1 {
      i < scenes(game).size and not scenes(game)[i].is_settled()
    }
  }

  if 1 <= moves <= game.turns.size { row_only_grows(game, moves, game.turns.size) }
}
