// The game that's being played, and what the player has in hand.
import ./cast
import ./game { Game }
import ./hand { Spot }
import ./street { Move }
import ./village

// Something to tell the player, until they next do anything.
pub type Notice = no_hedge

pub var puzzle = village.numbered(1)
pub var game = Game(village.numbered(1).street)
pub var held: Spot? = none
pub var notice: Notice? = none

pub live residents = cast.of_street(@puzzle.name, @puzzle.street.size())
pub live shown = @game.street()
pub live moves = @game.turns.size
pub live is_won = @game.is_won()

pub fn choose(spot: Spot) {
  if @is_won { return }
  response = hand.respond(@game.street(), @held, spot)
  put_down()
  match response {
    :pick_up => @held = spot
    :put_down => {}
    :play(move) => play(move)
    :no_hedge => @notice = :no_hedge
  }
}

pub fn put_down() {
  @held = none
  @notice = none
}

fn play(move: Move) { _ = @game.play(move) }

pub fn undo() {
  put_down()
  @game.undo()
}

pub fn start_over() {
  put_down()
  @game = Game(@puzzle.street)
}
