// The player's best results, which the browser keeps.
import json { Json }
import storage
import ./address { Address }
import ./game { Game }
import ./puzzle { believable, best_after }
import ./village

// The fewest moves that each street has been won in, by its address.
data Results { fewest_moves: Map<Text, Int> = Map() }
Results is Json

live results = storage.slot("results", Results {})

pub fn best(address: Address, par: Int) -> Int? {
  believable(@results.value.fewest_moves.get(address.slug()), par)
}

pub fn record(address: Address, game: Game, par: Int) {
  proved require game.is_won()

  // The map never shows a surprise again, so its result would only take up room.
  if address is :surprise(_) { return }
  (slug, moves) = (address.slug(), game.turns.size)
  @results.change(it => it.fewest_moves[slug] = best_after(it.fewest_moves.get(slug), moves, par))
}

// Where a visit begins, unless its address names a street.
pub fn first_unwon() -> Address {
  for number in 1..=village.size {
    if best(:village(number), village.numbered(number).par()) is none { return :village(number) }
  }

  :village(1)
}
