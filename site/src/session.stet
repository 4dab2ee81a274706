// The game that's being played, and what the player has in hand.
import router
import ./address { Address }
import ./cast
import ./game { Game }
import ./hand { Spot }
import ./progress
import ./street { Move }

// Something to tell the player, until they next do anything.
pub type Notice = no_hedge

pub var location = requested()
pub var puzzle = @location.puzzle()
pub var game = Game(@puzzle.street)
pub var held: Spot? = none
pub var notice: Notice? = none

pub live residents = cast.of_street(@puzzle.name, @puzzle.street.size())
pub live shown = @game.street()
pub live moves = @game.turns.size
pub live is_won = @game.is_won()

fn requested() -> Address { address.parse(router.fragment()) else progress.first_unwon() }

task follow_address {
  restart on router.fragment()

  wanted = requested()
  if wanted != @location {
    @location = wanted
    @puzzle = wanted.puzzle()
    start_over()
  }

  // With its street in the address, a reload stays on it even once it's won.
  if router.fragment() != wanted.slug() { router.replace("#{wanted.slug()}") }
}

pub fn choose(spot: Spot) {
  if @is_won { return }
  response = hand.respond(@game.street(), @held, spot)
  put_down()
  match response {
    :pick_up => @held = spot
    :put_down => {}
    :play(move) => play(move)
    :no_hedge => @notice = :no_hedge
  }
}

pub fn put_down() {
  @held = none
  @notice = none
}

fn play(move: Move) {
  if not @game.play(move) { return }
  if @game.is_won() { progress.record(@location, @moves) }
}

pub fn undo() {
  put_down()
  @game.undo()
}

pub fn start_over() {
  put_down()
  @game = Game(@puzzle.street)
}
