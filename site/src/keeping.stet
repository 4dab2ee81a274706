// When this tab's game replaces the one that's kept on its street, which may be another tab's. A
// change to the game always does, and a step only if that costs no kept move.
import ./address { Address }
import ./kept { KeptGame }
import ./making_way
import ./street { Move }
import ./timeline { Timeline }

// The game that stayed in storage, if there was no room for the last one that this tab tried to
// keep. For as long as it's still there, no other tab has kept anything on that street.
var kept_when_full: KeptGame? = none

pub fn keep(address: Address, timeline: Timeline) {
  slug = address.slug()
  others = kept.slugs_but(slug)
  if kept.store(slug, timeline, kept.order_after(others)) {
    @kept_when_full = none
    making_way.for_a_game(others)
  } else {
    // A step can catch up once there's room.
    @kept_when_full = kept.read(slug)
  }
}

pub fn keep_step(address: Address, timeline: Timeline) {
  if may_keep_step(address, timeline) { keep(address, timeline) }
}

fn may_keep_step(address: Address, timeline: Timeline) -> Bool {
  stored = kept.read(address.slug()) else return true
  is_catching_up = @kept_when_full == stored
  if step_may_replace(stored.moves, kept.moves_of(timeline), is_catching_up) { return true }

  // It's a different game, but one that can't be reopened is no loss.
  kept.reopen(address, timeline.game.street_before(0)) is none
}

// The moves have to be the same, unless the step is catching up on some that had no room.
fn step_may_replace(stored: [Move], moves: [Move], is_catching_up: Bool) -> Bool {
  // Stepping never costs a kept move.
  claim if result {
    stored.size <= moves.size and every i, move in stored { moves[i] == move }
  }

  claim if stored == moves { result }

  if is_catching_up { moves.starts_with(stored) } else { stored.is_empty() or stored == moves }
}
