// The ornament that the player is thinking about, which is picked out in every ranking.
import ../hand { Spot }
import ../ornament { Ornament }
import ../session

// The spot that has the pointer or the keyboard's focus.
var looking_at: Spot? = none

pub live traced: Ornament? = match (if session.held is none { @looking_at } else { session.held }) {
  // After a change of street, the garden may be gone.
  some(:garden(house)) if not session.is_won => session.shown.ornaments.get(house)
  else => none
}

pub fn look_at(spot: Spot) { @looking_at = spot }

pub fn look_away(spot: Spot) {
  if @looking_at == spot { @looking_at = none }
}
