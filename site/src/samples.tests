// Streets for tests to use.
import random
import ./fence { Fence }
import ./ornament { Ornament }
import ./street { Household, Street }

// House 0 sees houses 1 and 2 but not house 3, whose duck it would like best.
//
//     | 0 gnome | 2 flamingo |
//          | 1 fountain | 3 duck |
pub fn four_houses(hedges: List<Fence> = [], spare_hedges: Size = 0) -> Street {
  households = [
    Household { has: :gnome, ranking: [:duck, :flamingo, :fountain, :gnome] },
    Household { has: :fountain, ranking: [:fountain, :gnome, :duck, :flamingo] },
    Household { has: :flamingo, ranking: [:duck, :flamingo, :gnome, :fountain] },
    Household { has: :duck, ranking: [:gnome, :duck, :fountain, :flamingo] },
  ]
  Street.of(households, hedges, spare_hedges) else panic("the sample isn't a street")
}

// Houses 0 and 2 would trade but for the hedge between them. That would take the flamingo out of
// house 3's sight, and house 3 would then trade with house 1.
pub fn held_back_by_a_hedge() -> Street {
  households = [
    Household { has: :gnome, ranking: [:flamingo, :gnome, :fountain, :duck] },
    Household { has: :fountain, ranking: [:duck, :fountain, :gnome, :flamingo] },
    Household { has: :flamingo, ranking: [:gnome, :flamingo, :duck, :fountain] },
    Household { has: :duck, ranking: [:flamingo, :fountain, :duck, :gnome] },
  ]
  Street.of(households, [Fence { low: 0, high: 2 }], 0) else panic("the sample isn't a street")
}

// A street whose rankings, ornaments and hedges are shuffled.
pub fn shuffled(seed: Int, houses: Size, hedges: Size = 1, spare_hedges: Size = 1) -> Street {
  var rng = random.new(seed)
  kinds = Ornament.all[..houses]
  households =
    rng.sample(kinds, houses).map(has => Household { has, ranking: rng.sample(kinds, houses) })
  Street.of(households, rng.sample(fence.all_among(houses), hedges), spare_hedges)
    else panic("this isn't a street")
}
