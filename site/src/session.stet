// The game that's being played, and what the player has in hand.
import router
import ./address { Address }
import ./cast
import ./game { Game }
import ./hand { Spot }
import ./hints { Hint }
import ./progress
import ./sound
import ./street { Move }

// Long enough for the ornaments to land, and for the next ring to be seen before it trades.
const stage_time = 1700ms

// Something to tell the player, until they next do anything.
pub type Notice = no_hedge | no_street

pub var location = address.parse(router.fragment()) else progress.first_unwon()
pub var puzzle = @location.puzzle()
pub var game = Game(@puzzle.street)

// The game has a move's outcome at once. This is how much of it has been shown, while there's more.
pub var stage: Size? = none
pub var held: Spot? = none
pub var notice: Notice? = none
pub var hint: Hint? = none

pub live residents = cast.of_street(@puzzle.name, @puzzle.street.size())

pub live shown = if @stage is some(index) and @game.turns.last() is some(turn) {
  turn.cascade.stages[index]
} else {
  @game.street()
}

pub live moves = @game.turns.size
pub live is_won = @stage is none and @game.is_won()

// What's in hand, hinted at or being shown always belongs to the game that's being played.
tested claim @game.street_before(0) == @puzzle.street

tested claim if @stage is some(index) {
  @game.turns.last() is some(turn) and index < turn.cascade.stages.size - 1
}

tested claim if @held is some(spot) { @stage is none and hand.has_piece(@game.street(), spot) }
tested claim if @hint is some(:suggestion(move, _)) { @game.street().allows(move) }

task follow_address {
  restart on router.fragment()

  link = router.fragment()
  requested = if link.is_empty() { some(progress.first_unwon()) } else { address.parse(link) }
  if requested is some(wanted) and wanted != @location {
    @location = wanted
    @puzzle = wanted.puzzle()
    start_over()
    Window.scroll("html", 0, 0)
  }

  // Putting the address right runs this again, which has to leave the notice alone.
  if link == @location.slug() { return }
  if requested is none { @notice = :no_street } else { forget_bad_link() }

  // With its street in the address, a reload stays on it even once it's won.
  router.replace("#{@location.slug()}")
}

// Even a click that leaves the game alone, such as one that opens the map, is doing something.
task await_click {
  run while @notice == some(:no_street)

  await Window.wait_for(["click"])
  forget_bad_link()
}

fn forget_bad_link() {
  if @notice == some(:no_street) { @notice = none }
}

pub fn open_a_surprise() {
  router.push("#{Address.surprise(1 + Random.below(address.last_lot)).slug()}")
}

pub fn choose(spot: Spot) {
  forget_bad_link()

  // The player picked this on a street that's about to change, so it only hurries the trades along.
  if @stage is not none { return skip_trades() }
  if @is_won { return }
  response = hand.respond(@game.street(), @held, spot)
  put_down()
  match response {
    :pick_up => @held = spot
    :put_down => {}
    :play(move) => play(move)
    :no_hedge => @notice = :no_hedge
  }
}

// Starts a drag, if there's a piece here. Like a click, it only hurries any trades along.
pub fn pick_up(spot: Spot) {
  forget_bad_link()
  if @stage is not none { return skip_trades() }
  if @is_won or not hand.has_piece(@game.street(), spot) { return }
  put_down()
  @held = spot
}

// Ends a drag. Unless the drop makes a move, the piece goes back where it was.
pub fn drop_on(spot: Spot?) {
  response = spot.map(it => hand.respond(@game.street(), @held, it))
  put_down()
  if response is some(:play(move)) { play(move) }
}

pub fn put_down() {
  @held = none
  @notice = none
}

fn play(move: Move) {
  if not @game.play(move) { return }
  @hint = none
  sound.play(:move)
  if @game.is_won() { progress.record(@location, @game, @puzzle.par()) }
  show_trades(@game.turns[@moves - 1].cascade.stages.size - 1)
}

action show_trades(rounds: Size) {
  restart if running

  for round in 0..rounds {
    @stage = round
    await sleep(stage_time)
    sound.play(:trade(@shown.traders().size))
  }

  @stage = none
}

task celebrate {
  run while @is_won

  sound.play(:win)
}

pub fn skip_trades() {
  show_trades.stop()
  @stage = none
}

pub fn ask_for_hint() {
  settle_down()
  if not @game.is_won() { @hint = hints.for_game(@puzzle, @game) }
}

pub fn undo() {
  settle_down()
  @game.undo()
}

pub fn start_over() {
  settle_down()
  @game = Game(@puzzle.street)
}

// Drops everything that belongs to the street as it's shown now.
fn settle_down() {
  put_down()
  skip_trades()
  @hint = none
}
