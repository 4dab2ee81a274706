// Makes up new streets. The same random numbers always give the same one.
import random { Rng }
import ./fence
import ./game { Game }
import ./ornament { Ornament }
import ./puzzle { Puzzle }
import ./solver
import ./street { Household, Move, Street }

const greatest_par = 3

const first_names: List<Text> = [
  "Grumble", "Snoop", "Nettle", "Lace Curtain", "Pickle", "Spyglass", "Eavesdrop", "Sulk",
  "Crabapple", "Whisper", "Sidelong", "Huff",
]

const last_names: List<Text> = ["Lane", "Close", "Row", "Terrace", "Walk", "Mews", "Rise", "Parade"]

// Tries random streets until one makes a good puzzle, which takes a handful of tries.
pub fn build(seeded: Rng, intro: Str) -> Puzzle {
  // No ring is waiting to trade, the street can be won in par, and it can't be won in fewer.
  claim result.street.is_settled() and 2 <= result.par() <= 3
  claim solver.brings_peace(result.street, result.solution)
  claim solver.takes_at_least(result.street, result.par())

  var rng = copy seeded
  name = "{first_names[rng.below(first_names.size)]} {last_names[rng.below(last_names.size)]}"
  houses = rng.between(5, 7)
  loop {
    street = copy Game(random_street(edit rng, houses)).street()
    if 2 * street.green_count() < houses { continue }
    solution = solver.shortest(street, greatest_par) else continue
    if solution.size >= 2 and rounds_of_trade(street, solution) >= 2 {
      return Puzzle { name, intro, street, solution }
    }
  }
}

fn random_street(edit rng: Rng, houses: Size) -> Street {
  kinds = rng.sample(Ornament.all, houses)
  households = kinds.map(has => Household { has, ranking: rng.sample(kinds, houses) })
  hedges = rng.sample(fence.all_among(houses), 1)
  Street.of(households, hedges, rng.below(2)) else panic("shuffling made a street that isn't one")
}

fn rounds_of_trade(street: Street, moves: [Move]) -> Int {
  var game = Game(street)
  for move in moves { _ = game.play(move) }
  game.turns.sum(turn => turn.cascade.stages.size - 1)
}
