// The games that the browser keeps. Each street has a key of its own, so neither another tab nor
// damage to another street's game can touch it.
import json { Json }
import ./address { Address }
import ./street { Move, Street }
import ./timeline { Timeline }

pub const most_games = 30
const prefix = "game/"

// Only the moves are kept, and the rules make the scenes again. The game that was played last has
// the highest `order`, whatever the device's clock says.
data KeptGame { order: Size, moves: List<Move>, moves_shown: Size }
KeptGame is Json { is_saved = true }

pub fn key_of(slug: Str) -> Text { "{prefix}{slug}" }

fn read(slug: Str) -> KeptGame? {
  json.try_decode<KeptGame>(try Storage.get(:local, key_of(slug)))
}

// Returns false if there's no room. Nothing else here writes, so no result is ever written over.
pub fn write(slug: Str, text: Str?) -> Bool {
  claim before Storage.set(_, key, _) { key.starts_with("game/") }

  Storage.set(:local, key_of(slug), text)
}

// The streets that have a kept game, with its order. Any that can't be read come first.
fn oldest_first() -> List<(Text, Size)> {
  slugs = Storage.keys(:local).filter_map(key => Text(try key.strip_prefix(prefix)))
  slugs.map(slug => (copy slug, read(slug)?.order else 0)).sorted_by(game => game.1)
}

// This is none unless the street has a kept game that can be read, and that the rules allow.
pub fn reopen(address: Address, opening: Street) -> Timeline? {
  game = try read(address.slug())
  Timeline.replay(opening, game.moves, game.moves_shown)
}

pub fn is_in_progress(address: Address, opening: Street) -> Bool {
  game = reopen(address, opening)?.game else return false
  not game.turns.is_empty() and not game.is_won()
}

fn moves_of(timeline: Timeline) -> List<Move> { timeline.game.turns.map(turn => turn.move) }

// What was left in storage when this tab last tried to keep a game, if there was no room.
var outgrown: KeptGame? = none

// If there's no room, whatever was kept before stays as it was.
pub fn keep(address: Address, timeline: Timeline) {
  slug = address.slug()
  others = oldest_first().filter(game => game.0 != slug)
  newest = others.last()?.1 else 0
  game = KeptGame {
    // Only damage can bring the order to its limit, and that mustn't stop games being kept.
    order: Size.of(newest + 1) else newest,
    moves: moves_of(timeline),
    moves_shown: timeline.moves,
  }

  has_room = write(slug, json.encode(game))
  @outgrown = if has_room { none } else { read(slug) }
  if not has_room { return }
  for (oldest, _) in others[..max(others.size + 1 - most_games, 0)] { _ = write(oldest, none) }
}

// Keeps the scene that a step has reached, unless that would replace a different game.
pub fn keep_step(address: Address, timeline: Timeline) {
  if read(address.slug()) is some(kept)
      and not step_may_replace(kept.moves, moves_of(timeline), is_outgrown: @outgrown == kept)
      and reopen(address, timeline.game.street_before(0)) is not none {
    return
  }

  keep(address, timeline)
}

// A step also catches up on this tab's own moves, if there was no room for them at the time.
fn step_may_replace(kept: [Move], moves: [Move], is_outgrown: Bool) -> Bool {
  // Stepping never costs a kept move.
  claim if result {
    kept.size <= moves.size and every i, move in kept { moves[i] == move }
  }

  claim if kept == moves { result }

  if is_outgrown { moves.starts_with(kept) } else { kept.is_empty() or kept == moves }
}

pub fn forget(address: Address) { _ = write(address.slug(), none) }

// Gives up games, oldest first, until `save` succeeds. If it never does, as many as still fit are
// put back.
pub fn make_room(save: fn() -> Bool) {
  var given_up = List<(Text, Text?)>()
  for (slug, _) in oldest_first() {
    given_up.push((slug, Storage.get(:local, key_of(slug))))
    _ = write(slug, none)
    if save() { return }
  }

  for (slug, text) in given_up.reversed() { _ = write(slug, text) }
}
