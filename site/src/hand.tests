import ./samples { four_houses }

const hedged = Fence { low: 0, high: 1 }
const bare = Fence { low: 1, high: 3 }

test "two gardens make a swap, and the same one twice makes nothing" {
  street = four_houses()
  expect respond(street, none, :garden(1)) == :pick_up
  expect respond(street, some(:garden(1)), :garden(3)) == :play(:swap(1, 3))
  expect respond(street, some(:garden(1)), :garden(1)) == :put_down
}

test "a bare fence gets the hedge in hand, or else a spare one" {
  street = four_houses(hedges: [hedged], spare_hedges: 1)
  expect respond(street, some(:fence(hedged)), :fence(bare)) == :play(:shift(hedged, bare))
  expect respond(street, none, :fence(bare)) == :play(:raise(bare))
  expect respond(four_houses(hedges: [hedged]), none, :fence(bare)) == :no_hedge
}

test "changing your mind between an ornament and a hedge costs no move" {
  street = four_houses(hedges: [hedged], spare_hedges: 1)
  expect respond(street, some(:garden(0)), :fence(hedged)) == :pick_up
  expect respond(street, some(:fence(hedged)), :garden(0)) == :pick_up
  expect respond(street, some(:garden(0)), :fence(bare)) == :put_down
}
