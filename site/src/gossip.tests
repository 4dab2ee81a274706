import random
import ./cast
import ./model { Model }
import ./samples { shuffled }

// Takes apart "A ring of 2: A got the duck and B got the gnome.", and checks its count.
fn gains_in(remark: Remark) -> List<Text> {
  (heading, some(rest)) = remark.text.cut_text(": ") else panic("the remark names no ring")
  gains = rest.replace(" and ", ", ").split_text(", ").map(it => Text(it.strip_suffix(".") else it))
  expect heading == "A ring of {gains.size}"
  gains
}

test "the gossip reports each trade and each new grudge that the plain model has, and no others" {
  seed = each(0..40)
  var rng = random.new(seed), game = Game(shuffled(seed, houses: 8, hedges: seed % 3))
  residents = cast.of_street("Anywhere", 8)
  while game.turns.size < 10 and not game.is_won() {
    before = Model.of(game.street())
    move = rng.sample(before.moves(), 1)[0]
    expect game.play(move)

    // At each stage, the story has just the trades that have been shown.
    var now = copy before, gains = List<Text>()
    now.make(move)
    for stage in 0..game.turns[game.turns.size - 1].cascade.stages.size {
      told = stories(game, residents, some(stage))[game.turns.size - 1].remarks
      expect told.flat_map(it => gains_in(it)).sorted() == gains.sorted()
      for house in now.trade() {
        gains.push("{residents[house].title} got the {now.gardens[house].label}")
      }
    }

    remarks = stories(game, residents, none)[game.turns.size - 1].remarks
    expect remarks.filter(it => it.topic == :trade).flat_map(it => gains_in(it)).sorted()
      == gains.sorted()
    grudges = remarks.filter(it => it.topic == :envy).map(it => copy it.text).join("")
    for house, resident in residents {
      expect grudges.contains(resident.title)
        == (before.choice_of(house) == house and now.choice_of(house) != house)
    }
  }
}
