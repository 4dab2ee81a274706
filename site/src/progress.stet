// The player's best results, which the browser keeps.
import json { Json }
import storage
import ./address { Address }
import ./game { Game }
import ./making_way
import ./puzzle { believable, best_after }
import ./village

// The fewest moves that each street has been won in, by its address.
data Results { fewest_moves: Map<Text, Int> = Map() }
Results is Json

// The entries that can be read, or none if the text doesn't hold results at all.
fn readable_part(text: Str) -> Results? {
  options = json.Options { allow_duplicates: true, keep_deeper_raw: true }
  document = json.parse_with(text, options) catch _ { return none }
  var found = Results {}
  for entry in try document.at("fewest_moves").as_object() {
    moves = entry.value.as_int() else continue
    found.fewest_moves[entry.name] = match found.fewest_moves.get(entry.name) {
      some(earlier) => better(entry.name, earlier, moves)
      none => moves
    }
  }

  found
}

// Of two entries for one street, the lower may be under par.
fn better(slug: Str, earlier: Int, later: Int) -> Int {
  par = address.parse(slug)?.puzzle().par() else return earlier
  best_after(earlier, believable(later, par) else return earlier, par)
}

// A slot whose save has failed stops hearing other tabs, and its `change` may then fail for good.
// So one slot only reads, and always has what's stored, and another only writes. The writer can't
// read text with even one bad entry, which is what makes it set that text aside.
live reader = storage.slot("results", Results {}, from_text: readable_part)
live writer = storage.slot("results", Results {})

data Score { slug: Text, moves: Int, par: Int }

// The wins of this visit. Storage may have had no room for some, so every save includes them all.
var scores: List<Score> = []

fn results() -> Results {
  var known = copy @reader.value
  for score in @scores {
    earlier = known.fewest_moves.get(score.slug)
    known.fewest_moves[score.slug] = best_after(earlier, score.moves, score.par)
  }

  known
}

pub fn best(address: Address, par: Int) -> Int? {
  believable(results().fewest_moves.get(address.slug()), par)
}

pub fn record(address: Address, game: Game, par: Int) {
  proved require game.is_won()

  // The map never shows a surprise again, so its result would only take up room.
  if address is :surprise(_) { return }
  @scores.push(Score { slug: address.slug(), moves: game.turns.size, par })
  if not save() { making_way.for_a_result(address, () => save()) }
}

fn save() -> Bool {
  // A tab that was frozen hasn't heard what the others saved.
  @reader.read_again()
  @writer.set(results())
  not @writer.has_failed
}

// Where a visit begins, unless its address names a street.
pub fn first_unwon() -> Address {
  for number in 1..=village.size {
    if best(:village(number), village.numbered(number).par()) is none { return :village(number) }
  }

  :village(1)
}
