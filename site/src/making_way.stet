// Which kept games make way, when there are too many or a result needs their room.
import ./address { Address }
import ./kept

pub const most_games = 30

// Games make way in the order of these cases.
type Ending = damaged | won | unfinished

data Listing { slug: Text, ending: Ending, order: Size }

fn listing(slug: Str) -> Listing {
  game = kept.read(slug) else return Listing { slug, ending: :damaged, order: 0 }
  ending: Ending = match kept.ends_in_win(slug, game) {
    some(true) => :won
    some(false) => :unfinished
    none => :damaged
  }

  Listing { slug, ending, order: game.order }
}

// A result is saved before its game is, so this lists the game as it's about to be kept.
fn listing_of_win(slug: Str) -> Listing {
  Listing { slug, ending: :won, order: kept.order_after(kept.slugs_but(slug)) }
}

fn first_to_go(games: [Listing]) -> List<Listing> {
  claim is_permutation(result, games)
  claim every later in 0..result.size {
    every earlier in 0..later {
      (goes, stays) = (result[earlier], result[later])

      // An unfinished game never makes way while a won one could, nor either before a damaged one.
      (if goes.ending == :unfinished { stays.ending == :unfinished })
        and (if stays.ending == :damaged { goes.ending == :damaged })
        and (if goes.ending == stays.ending { goes.order <= stays.order })
    }
  }

  games.sorted_by(game => (Int(game.ending), game.order))
}

// A game has just been kept. This forgets enough of the others to bring them all within the limit.
pub fn for_a_game(others: [Text]) {
  if others.size < most_games { return }

  // Each new street will list them all again, so their endings are worth noting.
  for slug in others { kept.note_ending(slug) }
  for game in first_to_go(others.map(slug => listing(slug)))[..others.size + 1 - most_games] {
    kept.forget(game.slug)
  }
}

// Gives up games until `save` succeeds. If it never does, as many as still fit are put back. No
// endings are noted here, since they'd take up the room that the result needs.
pub fn for_a_result(just_won: Address, save: fn() -> Bool) {
  won = just_won.slug()
  games = kept.slugs().map(slug => if slug == won { listing_of_win(slug) } else { listing(slug) })
  var given_up = List<(Text, Text?)>()
  for game in first_to_go(games) {
    given_up.push((game.slug, kept.text_of(game.slug)))
    kept.forget(game.slug)
    if save() { return }
  }

  for (slug, text) in given_up.reversed() { _ = kept.write(slug, text) }
}
