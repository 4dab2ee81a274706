// Tells the story of a game.
import ./cast { Resident }
import ./game { Game, Turn }
import ./street { Move, Street }
import ./words

pub type Topic = trade | envy
pub data Remark { topic: Topic, text: Text }

// What the player did in one turn, and what came of it.
pub data Story { key number: Int, deed: Text, remarks: List<Remark> }

// While the last turn is still playing out, `stage` is how far it has got, and its story stops
// there.
pub fn stories(game: Game, residents: [Resident], stage: Size?) -> List<Story> {
  List.filled_by(game.turns.size, index => {
    (turn, before) = (game.turns[index], game.street_before(index))
    so_far = if index == game.turns.size - 1 { stage } else { none }
    var remarks = turn.cascade.stages[..so_far else turn.cascade.stages.size].flat_map(
      street => street.rings().map(ring => trade(street, residents, ring))
    )
    if so_far is none and new_envy(before, turn, residents) is some(remark) { remarks.push(remark) }
    Story { number: index + 1, deed: deed(before, residents, turn.move), remarks }
  })
}

fn deed(before: Street, residents: [Resident], move: Move) -> Text {
  match move {
    :swap(a, b) => "You swapped {words.belonging(before, residents, a)} and {words.belonging(before, residents, b)}."
    :raise(on) => "You raised a hedge {words.between(residents, on)}."
    :shift(_, to) => "You moved a hedge to stand {words.between(residents, to)}."
  }
}

fn trade(street: Street, residents: [Resident], ring: [Size]) -> Remark {
  gains = ring.map(house => {
    "{residents[house].title} got the {street.ornaments[street.best_in_view(house)].label}"
  })

  Remark { topic: :trade, text: "A ring of {ring.size}: {words.listed(gains)}." }
}

fn new_envy(before: Street, turn: Turn, residents: [Resident]) -> Remark? {
  houses =
    before.houses().filter(it => turn.cascade.outcome().is_green(it) and not before.is_green(it))
  if houses.is_empty() { return none }
  Remark { topic: :envy, text: "{words.names(residents, houses)} turned green." }
}
