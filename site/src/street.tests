import ./samples { four_houses }

fn best_of_each(street: Street) -> List<Size> {
  List.filled_by(street.size(), house => street.best_in_view(house))
}

test "a household points at the best thing in view, and not at a better one out of sight" {
  street = four_houses()
  expect best_of_each(street) == [2, 1, 3, 3]
  expect street.green_count() == 2 and not street.is_at_peace()
}

test "a hedge blocks the view both ways, and leaves the next best thing in sight" {
  street = four_houses(hedges: [Fence { low: 0, high: 2 }])
  expect not street.sees(0, 2) and not street.sees(2, 0)
  expect best_of_each(street) == [1, 1, 3, 3]
}

test "a street is at peace when hedges hide all that anyone prefers" {
  hedges: List<Fence> = [
    Fence { low: 0, high: 1 },
    Fence { low: 0, high: 2 },
    Fence { low: 2, high: 3 },
  ]
  expect four_houses(hedges: hedges).is_at_peace()
}

test "a street that makes no sense is refused" {
  first = Household { has: :gnome, ranking: [:gnome, :duck] }
  second = Household { has: :duck, ranking: [:gnome, :duck] }
  between = Fence { low: 0, high: 1 }
  expect Street.of([first, second], [between], 0) is not none
  expect Street.of([first, first], [], 0) is none
  expect Street.of([first, Household { ..second, ranking: [:duck, :duck] }], [], 0) is none
  expect Street.of([first, second], [between, between], 0) is none
  expect Street.of([first, second], [Fence { low: 1, high: 2 }], 0) is none
}

test "a ring of three trades at once, and whoever points into it keeps what they had" {
  households = [
    Household { has: :gnome, ranking: [:fountain, :gnome, :flamingo, :duck] },
    Household { has: :fountain, ranking: [:flamingo, :gnome, :fountain, :duck] },
    Household { has: :flamingo, ranking: [:gnome, :duck, :flamingo, :fountain] },
    Household { has: :duck, ranking: [:flamingo, :duck, :gnome, :fountain] },
  ]
  street = Street.of(households, [], 0) else panic("this isn't a street")
  expect street.rings() == [[0, 1, 2]]
  after = street.after_trade() else panic("the ring didn't trade")
  expect after.ornaments == [:fountain, :flamingo, :gnome, :duck]
  expect after.after_trade() is none
}

test "envy alone makes no trade" { expect four_houses().after_trade() is none }
