// How the browser stores a game. Each street has a key of its own, so neither another tab nor
// damage to another street's game can touch it.
import json { Json }
import ./address { Address }
import ./street { Move, Street }
import ./timeline { Timeline }

const prefix = "game/"

// Only the moves are kept, and the rules make the scenes again. The game that was played last has
// the highest `order`, whatever the device's clock says. Making up a street to play its game again
// is slow, so `is_won` is noted too. Earlier versions left it out.
pub data KeptGame { order: Size, moves: List<Move>, moves_shown: Size, is_won: Bool? = none }
KeptGame is Json { is_saved = true }

pub fn key_of(slug: Str) -> Text { "{prefix}{slug}" }

pub fn text_of(slug: Str) -> Text? { Storage.get(:local, key_of(slug)) }

pub fn read(slug: Str) -> KeptGame? { json.try_decode<KeptGame>(try text_of(slug)) }

// Returns false if there's no room. Nothing else here writes, so no result is ever written over.
pub fn write(slug: Str, text: Str?) -> Bool {
  claim before Storage.set(_, key, _) { key.starts_with("game/") }

  Storage.set(:local, key_of(slug), text)
}

pub fn slugs() -> List<Text> {
  Storage.keys(:local).filter_map(key => Text(try key.strip_prefix(prefix)))
}

pub fn slugs_but(slug: Str) -> List<Text> { slugs().filter(other => other != slug) }

// This is none unless the street has a kept game that can be read, and that the rules allow.
pub fn reopen(address: Address, opening: Street) -> Timeline? {
  game = try read(address.slug())
  Timeline.replay(opening, game.moves, game.moves_shown)
}

pub fn is_in_progress(address: Address, opening: Street) -> Bool {
  game = reopen(address, opening)?.game else return false
  not game.turns.is_empty() and not game.is_won()
}

pub fn moves_of(timeline: Timeline) -> List<Move> { timeline.game.turns.map(turn => turn.move) }

// The order that makes a game newer than those on all these streets.
pub fn order_after(others: [Text]) -> Size {
  newest = others.filter_map(other => read(other)?.order).max() else 0

  // Only damage can bring the order to its limit, and that mustn't stop games being kept.
  Size.of(newest + 1) else newest
}

// Returns false if there's no room, and whatever was kept before then stays as it was.
pub fn store(slug: Str, timeline: Timeline, order: Size) -> Bool {
  game = KeptGame {
    order,
    moves: moves_of(timeline),
    moves_shown: timeline.moves,
    is_won: timeline.game.is_won(),
  }

  write(slug, json.encode(game))
}

pub fn forget(slug: Str) { _ = write(slug, none) }

// A game from an earlier version has to be played again to tell, and this is none if it can't be.
pub fn ends_in_win(slug: Str, game: KeptGame) -> Bool? {
  if game.is_won is not none { return game.is_won }
  opening = try address.parse(slug)?.puzzle().street
  Timeline.replay(opening, game.moves, game.moves_shown)?.game.is_won()
}

// Brings a game from an earlier version up to date, so that it's played again only once.
pub fn note_ending(slug: Str) {
  game = read(slug) else return
  if game.is_won is not none { return }
  is_won = ends_in_win(slug, game) else return

  // That was slow enough for another tab to have played on.
  if read(slug) == game { _ = write(slug, json.encode(KeptGame { ..game, is_won })) }
}
