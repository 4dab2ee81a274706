// Turns the places that the player picks, one after another, into moves.
import ./fence { Fence }
import ./street { Move, Street }

pub type Spot = garden(house: Size) | fence(Fence)

// `no_hedge` is for a bare fence, when there's no hedge in hand or to spare.
pub type Response = pick_up | put_down | play(Move) | no_hedge

// Whether there's something here to pick up.
pub fn has_piece(street: Street, spot: Spot) -> Bool {
  match spot {
    :garden(_) => true
    :fence(fence) => street.hedges.has(fence)
  }
}

// `held` is where the piece in the player's hand came from.
pub fn respond(street: Street, held: Spot?, spot: Spot) -> Response {
  // A move is made only of the places that were picked.
  claim match result {
    :play(:swap(a, b)) => held == some(:garden(a)) and spot == :garden(b)
    :play(:raise(on)) => held is none and spot == :fence(on)
    :play(:shift(from, to)) => held == some(:fence(from)) and spot == :fence(to)
    :pick_up => has_piece(street, spot)
    else => true
  }

  if held == spot { return :put_down }
  match (held, spot) {
    (some(:garden(a)), :garden(b)) => :play(:swap(a, b))
    _ if has_piece(street, spot) => :pick_up
    (some(:fence(from)), :fence(to)) => :play(:shift(from, to))
    (none, :fence(on)) => if street.spare_hedges > 0 { :play(:raise(on)) } else { :no_hedge }
    else => :put_down
  }
}

// Whatever move the rules allow, the player can make it by picking its places.
pub proof fn every_move_can_be_picked(street: Street, move: Move) {
  require street.allows(move)
  claim match move {
    :swap(a, b) => respond(street, none, :garden(a)) == :pick_up
      and respond(street, some(:garden(a)), :garden(b)) == :play(move)
    :raise(on) => respond(street, none, :fence(on)) == :play(move)
    :shift(from, to) => respond(street, none, :fence(from)) == :pick_up
      and respond(street, some(:fence(from)), :fence(to)) == :play(move)
  }
}
