// The games that the browser keeps. Each street has a key of its own, so neither another tab nor
// damage to another street's game can touch it.
import json { Json }
import ./address { Address }
import ./street { Move, Street }
import ./timeline { Timeline }

pub const most_games = 30
const prefix = "game/"

// Only the moves are kept, and the rules make the scenes again. The game that was played last has
// the highest `order`, whatever the device's clock says. Making up a street to play its game again
// is slow, so `is_won` is noted too. Earlier versions left it out.
data KeptGame { order: Size, moves: List<Move>, moves_shown: Size, is_won: Bool? = none }
KeptGame is Json { is_saved = true }

pub fn key_of(slug: Str) -> Text { "{prefix}{slug}" }

fn read(slug: Str) -> KeptGame? {
  json.try_decode<KeptGame>(try Storage.get(:local, key_of(slug)))
}

// Returns false if there's no room. Nothing else here writes, so no result is ever written over.
pub fn write(slug: Str, text: Str?) -> Bool {
  claim before Storage.set(_, key, _) { key.starts_with("game/") }

  Storage.set(:local, key_of(slug), text)
}

fn kept_slugs() -> List<Text> {
  Storage.keys(:local).filter_map(key => Text(try key.strip_prefix(prefix)))
}

// This is none unless the street has a kept game that can be read, and that the rules allow.
pub fn reopen(address: Address, opening: Street) -> Timeline? {
  game = try read(address.slug())
  Timeline.replay(opening, game.moves, game.moves_shown)
}

pub fn is_in_progress(address: Address, opening: Street) -> Bool {
  game = reopen(address, opening)?.game else return false
  not game.turns.is_empty() and not game.is_won()
}

fn moves_of(timeline: Timeline) -> List<Move> { timeline.game.turns.map(turn => turn.move) }

// What was left in storage when this tab last tried to keep a game, if there was no room.
var outgrown: KeptGame? = none

// If there's no room, whatever was kept before stays as it was.
pub fn keep(address: Address, timeline: Timeline) {
  slug = address.slug()
  others = kept_slugs().filter(other => other != slug)
  newest = others.filter_map(other => read(other)?.order).max() else 0
  game = KeptGame {
    // Only damage can bring the order to its limit, and that mustn't stop games being kept.
    order: Size.of(newest + 1) else newest,
    moves: moves_of(timeline),
    moves_shown: timeline.moves,
    is_won: timeline.game.is_won(),
  }

  has_room = write(slug, json.encode(game))
  @outgrown = if has_room { none } else { read(slug) }
  if has_room and others.size >= most_games { cut_down(others, to: most_games - 1) }
}

fn cut_down(slugs: [Text], to: Size) {
  for slug in slugs { note_ending(slug) }
  for game in first_to_go(slugs.map(slug => listing(slug)))[..slugs.size - to] {
    _ = write(game.slug, none)
  }
}

// Keeps the scene that a step has reached, unless that would replace a different game.
pub fn keep_step(address: Address, timeline: Timeline) {
  if read(address.slug()) is some(kept)
      and not step_may_replace(kept.moves, moves_of(timeline), is_outgrown: @outgrown == kept)
      and reopen(address, timeline.game.street_before(0)) is not none {
    return
  }

  keep(address, timeline)
}

// A step also catches up on this tab's own moves, if there was no room for them at the time.
fn step_may_replace(kept: [Move], moves: [Move], is_outgrown: Bool) -> Bool {
  // Stepping never costs a kept move.
  claim if result {
    kept.size <= moves.size and every i, move in kept { moves[i] == move }
  }

  claim if kept == moves { result }

  if is_outgrown { moves.starts_with(kept) } else { kept.is_empty() or kept == moves }
}

pub fn forget(address: Address) { _ = write(address.slug(), none) }

// Gives up games until `save` succeeds. If it never does, as many as still fit are put back.
pub fn make_room(just_won: Address, save: fn() -> Bool) {
  // What's kept on this street is about to be replaced by the win.
  won = Listing { slug: just_won.slug(), ending: :won, order: Size.largest() }
  games = kept_slugs().map(slug => if slug == won.slug { won } else { listing(slug) })
  var given_up = List<(Text, Text?)>()
  for game in first_to_go(games) {
    given_up.push((game.slug, Storage.get(:local, key_of(game.slug))))
    _ = write(game.slug, none)
    if save() { return }
  }

  for (slug, text) in given_up.reversed() { _ = write(slug, text) }
}

// Games make way in the order of these cases.
type Ending = damaged | won | unfinished

data Listing { slug: Text, ending: Ending, order: Size }

fn first_to_go(games: [Listing]) -> List<Listing> {
  claim is_permutation(result, games)
  claim every later in 0..result.size {
    every earlier in 0..later {
      (goes, stays) = (result[earlier], result[later])

      // An unfinished game never makes way while a won one could, nor either before a damaged one.
      (if goes.ending == :unfinished { stays.ending == :unfinished })
        and (if stays.ending == :damaged { goes.ending == :damaged })
        and (if goes.ending == stays.ending { goes.order <= stays.order })
    }
  }

  games.sorted_by(game => (Int(game.ending), game.order))
}

fn listing(slug: Str) -> Listing {
  game = read(slug) else return Listing { slug, ending: :damaged, order: 0 }
  is_won = if game.is_won is none { replays_to_win(slug, game) } else { game.is_won }
  ending: Ending = match is_won {
    some(true) => :won
    some(false) => :unfinished
    none => :damaged
  }

  Listing { slug, ending, order: game.order }
}

// This is none if the game can't be played again.
fn replays_to_win(slug: Str, game: KeptGame) -> Bool? {
  opening = try address.parse(slug)?.puzzle().street
  Timeline.replay(opening, game.moves, game.moves_shown)?.game.is_won()
}

// Brings a game from an earlier version up to date, so that it's played again only once.
fn note_ending(slug: Str) {
  game = read(slug) else return
  if game.is_won is not none { return }
  is_won = replays_to_win(slug, game) else return

  // That was slow enough for another tab to have played on.
  if read(slug) == game { _ = write(slug, json.encode(KeptGame { ..game, is_won })) }
}
