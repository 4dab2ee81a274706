// The line under the picture, which says what's happening or what the player can do next.
import ./hints { Hint }
import ./session
import ./street { Move, Street }
import ./words

pub fn text() -> Text {
  if session.is_link_bad { return "That link names no street." }
  street = session.shown
  match street.rings() {
    [] => {}
    [ring] => return "A ring has closed! {words.names(session.residents, ring)} trade."
    rings => return "{rings.size} rings have closed, and they all trade at once!"
  }

  if session.lacks_hedge {
    return "There's no spare hedge. Pick up one that's standing first."
  }

  match session.held {
    some(:garden(house)) =>
      "Swap the {street.ornaments[house].label} with what? Pick any other garden."
    some(:fence(_)) => "Pick a bare fence to move this hedge to."
    none => if session.hint is some(hint) { advice(street, hint) } else { invitation(street) }
  }
}

fn invitation(street: Street) -> Text {
  if street.spare_hedges > 0 {
    return "Pick an ornament to swap, or a fence to raise a hedge on."
  }

  if street.hedges.size > 0 { return "Pick an ornament to swap, or a hedge to move." }
  "Pick an ornament, and then another to swap it with."
}

fn advice(street: Street, hint: Hint) -> Text {
  match hint {
    :suggestion(move, remaining) =>
      "Peace is {remaining.with_noun("move", "moves")} away. {instruction(street, move)}"
    :too_far => "There's no peace within {hints.reach} moves of here. Undo, and ask again."
  }
}

fn instruction(street: Street, move: Move) -> Text {
  match move {
    :swap(a, b) => "Swap the {street.ornaments[a].label} and the {street.ornaments[b].label}."
    :raise(on) => "Raise a hedge {words.between(session.residents, on)}."
    :shift(from, to) => "Move the hedge {words.between(session.residents, from)} to stand {words.between(session.residents, to)}."
  }
}
