// The fifteen streets of the village, from the easiest to the hardest. A search picked them from
// random streets, for the long runs of trades in their shortest solutions.
import ./fence { Fence }
import ./ornament { Ornament }
import ./puzzle { Puzzle }
import ./street { Household, Move, Street }

// Each household is the ornament that it begins with, and then its ranking.
data Plan {
  name: Text,
  intro: Text,
  households: List<(Ornament, List<Ornament>)>,
  hedges: List<Fence> = [],
  spare_hedges: Size = 0,
  solution: List<Move>,
}

pub const size = plans.size

pub type Number = Int where 1 <= it <= size

pub fn numbered(number: Number) -> Puzzle {
  plan = plans[number - 1]
  households = plan.households.map(((has, ranking)) => Household { has, ranking })
  street = Street.of(households, plan.hedges, plan.spare_hedges) else panic("a plan isn't a street")
  Puzzle { name: plan.name, intro: plan.intro, street, solution: plan.solution }
}

fn between(low: Size, high: Size) -> Fence { Fence { low, high } }

const plans: List<Plan> = [
  Plan {
    name: "Gnome Close",
    intro: "Each house shows its ranking, best first. A neighbor who sees something better over"
      + " a fence turns green. Swap two ornaments so that nobody does.",
    households: [
      (:flamingo, [:fountain, :gnome, :flamingo, :duck]),
      (:gnome, [:gnome, :flamingo, :duck, :fountain]),
      (:duck, [:duck, :gnome, :flamingo, :fountain]),
      (:fountain, [:flamingo, :gnome, :duck, :fountain]),
    ],
    solution: [:swap(0, 3)],
  },
  Plan {
    name: "Roundabout Row",
    intro: "When the pointing closes into a ring, everyone on it trades at once, for free. Make"
      + " one swap, and let the neighbors do the rest.",
    households: [
      (:flamingo, [:fountain, :duck, :gnome, :flamingo]),
      (:gnome, [:gnome, :fountain, :duck, :flamingo]),
      (:fountain, [:duck, :gnome, :flamingo, :fountain]),
      (:duck, [:flamingo, :gnome, :duck, :fountain]),
    ],
    solution: [:swap(0, 1)],
  },
  Plan {
    name: "Privet Place",
    intro: "Two of them want the same flamingo, and no swap will fix that. But nobody envies"
      + " what they can't see, so pick a fence and raise a hedge on it.",
    households: [
      (:gnome, [:gnome, :flamingo, :fountain]),
      (:flamingo, [:flamingo, :gnome, :fountain]),
      (:fountain, [:flamingo, :fountain, :gnome]),
    ],
    spare_hedges: 1,
    solution: [:raise(between(1, 2))],
  },
  Plan {
    name: "Peekaboo Lane",
    intro: "A hedge can hold back a trade as well as a grudge. Pick this one up, and move it to"
      + " another fence.",
    households: [
      (:flamingo, [:duck, :gnome, :fountain, :flamingo]),
      (:fountain, [:duck, :flamingo, :gnome, :fountain]),
      (:gnome, [:flamingo, :gnome, :duck, :fountain]),
      (:duck, [:gnome, :fountain, :duck, :flamingo]),
    ],
    hedges: [between(0, 2)],
    solution: [:shift(between(0, 2), between(0, 1))],
  },
  Plan {
    name: "Curtain Twitch Court",
    intro: "This takes two moves. You can undo as often as you like, so try something and see"
      + " who turns green.",
    households: [
      (:flamingo, [:fountain, :duck, :flamingo, :gnome]),
      (:gnome, [:gnome, :flamingo, :fountain, :duck]),
      (:fountain, [:duck, :flamingo, :fountain, :gnome]),
      (:duck, [:gnome, :flamingo, :duck, :fountain]),
    ],
    spare_hedges: 1,
    solution: [:swap(0, 1), :raise(between(1, 3))],
  },
  Plan {
    name: "Flamingo Drive",
    intro: "Everyone here has a different favorite. You could deliver each one by hand, but two"
      + " good swaps will do.",
    households: [
      (:globe, [:gnome, :duck, :fountain, :flamingo, :globe]),
      (:fountain, [:duck, :fountain, :flamingo, :globe, :gnome]),
      (:flamingo, [:globe, :gnome, :flamingo, :fountain, :duck]),
      (:gnome, [:fountain, :duck, :flamingo, :gnome, :globe]),
      (:duck, [:flamingo, :duck, :gnome, :fountain, :globe]),
    ],
    solution: [:swap(0, 1), :swap(1, 3)],
  },
  Plan {
    name: "Tittle-Tattle Terrace",
    intro: "Put the hedge where it's needed, and mind what it was hiding.",
    households: [
      (:flamingo, [:fountain, :duck, :flamingo, :gnome, :globe]),
      (:duck, [:globe, :flamingo, :gnome, :fountain, :duck]),
      (:gnome, [:fountain, :gnome, :globe, :duck, :flamingo]),
      (:globe, [:gnome, :duck, :flamingo, :globe, :fountain]),
      (:fountain, [:duck, :gnome, :flamingo, :fountain, :globe]),
    ],
    hedges: [between(2, 4)],
    solution: [:swap(0, 2), :shift(between(2, 4), between(0, 2))],
  },
  Plan {
    name: "Domino Avenue",
    intro: "Five of them are green, and the whole street is one nudge from peace.",
    households: [
      (:cat, [:duck, :fountain, :globe, :flamingo, :gnome, :cat]),
      (:gnome, [:flamingo, :cat, :gnome, :globe, :fountain, :duck]),
      (:flamingo, [:gnome, :duck, :globe, :fountain, :flamingo, :cat]),
      (:globe, [:cat, :gnome, :duck, :flamingo, :fountain, :globe]),
      (:duck, [:duck, :fountain, :globe, :flamingo, :gnome, :cat]),
      (:fountain, [:globe, :flamingo, :fountain, :duck, :cat, :gnome]),
    ],
    hedges: [between(1, 2)],
    solution: [:swap(3, 4)],
  },
  Plan {
    name: "Jones's Way",
    intro: "Nobody is keeping up with anybody. There are two spare hedges, though you"
      + " may not need both.",
    households: [
      (:gnome, [:fountain, :gnome, :globe, :duck, :flamingo, :cat]),
      (:duck, [:gnome, :globe, :cat, :duck, :flamingo, :fountain]),
      (:cat, [:globe, :flamingo, :fountain, :gnome, :cat, :duck]),
      (:fountain, [:duck, :globe, :fountain, :gnome, :cat, :flamingo]),
      (:globe, [:fountain, :flamingo, :globe, :cat, :duck, :gnome]),
      (:flamingo, [:fountain, :duck, :gnome, :globe, :cat, :flamingo]),
    ],
    spare_hedges: 2,
    solution: [:swap(0, 2), :swap(0, 4), :raise(between(3, 5))],
  },
  Plan {
    name: "Covet Garden",
    intro: "One hedge has to go a long way here. Find out who's fighting over a favorite.",
    households: [
      (:flamingo, [:cat, :duck, :flamingo, :fountain, :gnome, :globe]),
      (:fountain, [:duck, :cat, :fountain, :flamingo, :globe, :gnome]),
      (:cat, [:duck, :gnome, :cat, :globe, :flamingo, :fountain]),
      (:globe, [:flamingo, :globe, :fountain, :gnome, :cat, :duck]),
      (:duck, [:globe, :gnome, :duck, :flamingo, :cat, :fountain]),
      (:gnome, [:fountain, :globe, :duck, :gnome, :flamingo, :cat]),
    ],
    hedges: [between(3, 4)],
    solution: [:swap(1, 3), :swap(0, 2), :shift(between(3, 4), between(1, 2))],
  },
  Plan {
    name: "Merry-Go-Round Mews",
    intro: "There's no hedge at all, and room for a very large ring.",
    households: [
      (:duck, [:toadstool, :duck, :flamingo, :fountain, :gnome, :globe, :cat]),
      (:fountain, [:globe, :fountain, :flamingo, :gnome, :cat, :duck, :toadstool]),
      (:toadstool, [:fountain, :duck, :flamingo, :toadstool, :gnome, :cat, :globe]),
      (:cat, [:flamingo, :duck, :toadstool, :gnome, :fountain, :cat, :globe]),
      (:globe, [:duck, :flamingo, :cat, :gnome, :fountain, :toadstool, :globe]),
      (:gnome, [:cat, :flamingo, :duck, :gnome, :toadstool, :globe, :fountain]),
      (:flamingo, [:gnome, :fountain, :duck, :toadstool, :globe, :cat, :flamingo]),
    ],
    solution: [:swap(0, 1), :swap(2, 4)],
  },
  Plan {
    name: "Sour Grapes Grove",
    intro: "Not everyone can have their favorite. Second best is fine, as long as the best is"
      + " out of sight.",
    households: [
      (:globe, [:toadstool, :fountain, :duck, :cat, :gnome, :flamingo, :globe]),
      (:fountain, [:gnome, :duck, :cat, :globe, :fountain, :flamingo, :toadstool]),
      (:flamingo, [:toadstool, :gnome, :cat, :flamingo, :duck, :fountain, :globe]),
      (:toadstool, [:fountain, :gnome, :flamingo, :toadstool, :duck, :globe, :cat]),
      (:cat, [:toadstool, :globe, :gnome, :duck, :flamingo, :cat, :fountain]),
      (:gnome, [:globe, :toadstool, :cat, :fountain, :gnome, :flamingo, :duck]),
      (:duck, [:cat, :gnome, :fountain, :toadstool, :flamingo, :globe, :duck]),
    ],
    hedges: [between(0, 1)],
    spare_hedges: 1,
    solution: [:swap(0, 4), :shift(between(0, 1), between(2, 4)), :swap(3, 6)],
  },
  Plan {
    name: "Avalanche Crescent",
    intro: "Eight households, and two moves. Start it rolling and stand well back.",
    households: [
      (:globe, [:toadstool, :duck, :flamingo, :windmill, :fountain, :globe, :cat, :gnome]),
      (:fountain, [:duck, :flamingo, :toadstool, :fountain, :globe, :windmill, :gnome, :cat]),
      (:gnome, [:windmill, :globe, :gnome, :fountain, :flamingo, :toadstool, :duck, :cat]),
      (:windmill, [:fountain, :gnome, :flamingo, :windmill, :globe, :toadstool, :cat, :duck]),
      (:cat, [:toadstool, :gnome, :duck, :flamingo, :globe, :cat, :fountain, :windmill]),
      (:flamingo, [:duck, :gnome, :toadstool, :windmill, :cat, :flamingo, :globe, :fountain]),
      (:duck, [:windmill, :toadstool, :duck, :globe, :flamingo, :gnome, :fountain, :cat]),
      (:toadstool, [:cat, :windmill, :gnome, :flamingo, :globe, :fountain, :toadstool, :duck]),
    ],
    hedges: [between(5, 7)],
    solution: [:swap(0, 6), :swap(2, 6)],
  },
  Plan {
    name: "Green-Eyed Gardens",
    intro: "Seven of the eight are green. The parish council has asked for you by name.",
    households: [
      (:globe, [:fountain, :cat, :flamingo, :gnome, :duck, :toadstool, :windmill, :globe]),
      (:flamingo, [:windmill, :toadstool, :fountain, :globe, :cat, :gnome, :flamingo, :duck]),
      (:windmill, [:flamingo, :globe, :windmill, :duck, :toadstool, :fountain, :gnome, :cat]),
      (:toadstool, [:gnome, :toadstool, :flamingo, :windmill, :globe, :cat, :duck, :fountain]),
      (:gnome, [:flamingo, :duck, :globe, :windmill, :cat, :fountain, :gnome, :toadstool]),
      (:fountain, [:globe, :flamingo, :toadstool, :cat, :windmill, :gnome, :duck, :fountain]),
      (:duck, [:toadstool, :duck, :globe, :flamingo, :windmill, :gnome, :cat, :fountain]),
      (:cat, [:windmill, :duck, :flamingo, :cat, :toadstool, :gnome, :globe, :fountain]),
    ],
    hedges: [between(1, 2)],
    spare_hedges: 1,
    solution: [:swap(0, 3), :swap(1, 5), :shift(between(1, 2), between(2, 4))],
  },
  Plan {
    name: "The Last Straw",
    intro: "Three hedges, eight households and four moves. Peace here would be a small miracle.",
    households: [
      (:duck, [:fountain, :flamingo, :toadstool, :windmill, :gnome, :cat, :globe, :duck]),
      (:globe, [:fountain, :duck, :cat, :windmill, :globe, :toadstool, :flamingo, :gnome]),
      (:toadstool, [:toadstool, :windmill, :fountain, :cat, :duck, :flamingo, :gnome, :globe]),
      (:flamingo, [:cat, :toadstool, :fountain, :flamingo, :duck, :globe, :gnome, :windmill]),
      (:gnome, [:windmill, :toadstool, :flamingo, :duck, :fountain, :gnome, :globe, :cat]),
      (:fountain, [:gnome, :flamingo, :cat, :duck, :toadstool, :windmill, :fountain, :globe]),
      (:windmill, [:toadstool, :windmill, :flamingo, :gnome, :cat, :fountain, :globe, :duck]),
      (:cat, [:windmill, :duck, :gnome, :cat, :flamingo, :globe, :toadstool, :fountain]),
    ],
    hedges: [between(1, 2)],
    spare_hedges: 2,
    solution: [:swap(2, 5), :swap(4, 7), :raise(between(0, 2)), :raise(between(4, 6))],
  },
]
