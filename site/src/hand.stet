// Turns the places that the player picks, one after another, into moves.
import ./fence { Fence }
import ./street { Move, Street }

pub type Spot = garden(house: Size) | fence(Fence)

// `no_hedge` is for a bare fence, when there's no hedge in hand or to spare.
pub type Response = pick_up | put_down | play(Move) | no_hedge

// Whether there's something here to pick up.
pub fn has_piece(street: Street, spot: Spot) -> Bool {
  match spot {
    :garden(_) => true
    :fence(fence) => street.hedges.has(fence)
  }
}

// `held` is where the piece in the player's hand came from.
pub fn respond(street: Street, held: Spot?, spot: Spot) -> Response {
  if held == spot { return :put_down }
  match (held, spot) {
    (some(:garden(a)), :garden(b)) => :play(:swap(a, b))
    _ if has_piece(street, spot) => :pick_up
    (some(:fence(from)), :fence(to)) => :play(:shift(from, to))
    (none, :fence(on)) => if street.spare_hedges > 0 { :play(:raise(on)) } else { :no_hedge }
    else => :put_down
  }
}
