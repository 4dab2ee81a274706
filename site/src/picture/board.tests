// Holds the picture to the rules. What it should show is worked out here from what it does show,
// with none of the game's own code.
import random
import test_tabs { BoundingBox, BrowserTab, css, open_tab, wait }
import ../playing { one_of, open_quietly, swap }
import ../reading { arrows, figure, gardens, ranking }

with test_tabs

// The ornaments in a house's view that it ranks above its own, best first.
fn envied_by(tab: BrowserTab, has: [Text], house: Int, choices: [Text]) -> List<Text> {
  var in_view = List<Text>()
  for other in 0..has.size {
    hedge = css(".hedge[data-fence='{min(house, other)} {max(house, other)}']")
    if (house - other).abs() <= 2 and tab.count(hedge) == 0 { in_view.push(has[other]) }
  }

  own_place = choices.find(has[house]) else panic("an ornament isn't ranked")
  choices[..own_place].filter(it => in_view.has(it))
}

fn names_in_gardens(tab: BrowserTab) -> List<Text> { gardens(tab).map(it => Text(it.name)) }

// Checks who's green and who points where, and returns what the gardens should hold next.
fn check_stage(tab: BrowserTab, rankings: [List<Text>]) -> List<Text> {
  has = names_in_gardens(tab)
  expect Set.of(has).size == has.size and tab.count(css(".piece")) == has.size

  var wants = Map<Int, Int>()
  for house in 0..has.size {
    envied = envied_by(tab, has, house, rankings[house])
    expect tab.count(css("#house-{house} .envied")) == envied.size
    expect tab.count(css(".green[data-house='{house}']")) == if envied.is_empty() { 0 } else { 2 }
    if envied.first() is some(best) {
      wants[house] = has.find(best) else panic("it's in no garden")
    }
  }

  expect arrows(tab) == wants.map((from, to) => (from, to)) and figure(tab, "green") == wants.size

  // Dropping everyone who isn't pointed at, again and again, leaves just the closed rings.
  for _ in has {
    pointed_at = wants.values()
    wants.retain((from, _) => pointed_at.has(from))
  }

  expect arrows(tab, ".on-ring") == wants.map((from, to) => (from, to))
  List.filled_by(has.size, house => copy has[wants.get(house) else house])
}

// Returns how many rounds of trades there were.
fn watch_the_trades(tab: BrowserTab, rankings: [List<Text>]) -> Int {
  var rounds = 0
  loop {
    next = check_stage(tab, rankings)
    is_settled = next == names_in_gardens(tab)
    wait(1710ms)
    expect names_in_gardens(tab) == next
    if is_settled { return rounds }
    rounds += 1
  }
}

type Deed = undo | hedge | swap

fn make_a_random_move(tab: BrowserTab, edit rng: random.Rng) {
  match one_of(edit rng, [Deed.undo, :hedge, :hedge, :swap, :swap, :swap]) {
    :undo => tab.press("u")
    :hedge => {
      fences = fence.all_among(8).map(it => "fence-{it.low}-{it.high}")
      hedges = fences.filter(id => tab.name_of(css("#{id}")).starts_with("Hedge"))
      if rng.chance(0.6) { tab.click(css("#{hedges[rng.below(hedges.size)]}")) }
      tab.click(css("#{fences[rng.below(fences.size)]}"))
    }
    :swap => swap(tab, rng.below(8), rng.below(8))
  }
}

test "whatever is played, every stage of the picture keeps the rules" {
  set_time_limit(120s)
  number = each(13, 14, 15)
  tab = open_quietly("/#street-{number}")
  rankings = List.filled_by(8, house => ranking(tab, house))
  var rng = random.new(number), moves = 0, rounds = 0
  while moves < 12 or rounds < 2 {
    moves += 1
    make_a_random_move(tab, edit rng)
    rounds += watch_the_trades(tab, rankings)
    tab.press(if figure(tab, "green") == 0 { "r" } else { "escape" })
  }
}

fn center(box: BoundingBox) -> (F64, F64) { (box.x + box.width / 2.0, box.y + box.height / 2.0) }

fn is_in_garden(tab: BrowserTab, selector: Str, house: Int) -> Bool {
  (x, y) = center(tab.bounding_box(css(selector)))
  lawn = tab.bounding_box(css(".lawn[data-house='{house}']"))
  lawn.x < x < lawn.x + lawn.width and lawn.y < y < lawn.y + lawn.height
}

test "ornaments, neighbors and arrowheads are drawn in the right gardens" {
  tab = open_tab("/#street-14")
  tab.set_reduced_motion(true)
  (width, height) = each((1280, 800), (390, 800), (844, 390))
  tab.resize(width, height)
  for house in 0..8 {
    expect is_in_garden(tab, ".piece[data-garden='{house}']", house)
    expect is_in_garden(tab, ".neighbor[data-house='{house}']", house)
  }

  expect arrows(tab).size == 7
  for (from, to) in arrows(tab) {
    expect is_in_garden(tab, "[data-link='{from} {to}'] .head", to)
  }
}

test "a hedge is drawn between the two gardens that it divides" {
  tab = open_quietly("/#street-9")
  tab.set_reduced_motion(true)
  for (low, high) in [(3, 5), (2, 3)] {
    tab.click(reading.fence(low, high))
    wait(10s)
    hedge = tab.bounding_box(css(".hedge[data-fence='{low} {high}']"))
    (x, y) = center(hedge)
    (low_x, low_y) = center(tab.bounding_box(css(".lawn[data-house='{low}']")))
    (high_x, high_y) = center(tab.bounding_box(css(".lawn[data-house='{high}']")))
    expect (x - (low_x + high_x) / 2.0).abs() < 8.0 and (y - (low_y + high_y) / 2.0).abs() < 8.0
  }
}

test "a ranking reads from left to right, and on a phone goes on in the next row" {
  tab = open_tab("/")
  tab.set_reduced_motion(true)
  expect tab.texts(css("#house-1 .place")) == ["1st", "2nd", "3rd", "4th"]
  across = tab.bounding_boxes(css("#house-1 .choice rect"))
  tab.resize(390, 800)
  down = tab.bounding_boxes(css("#house-1 .choice rect"))
  for i in 1..4 { expect across[i - 1].x < across[i].x }
  expect down[0].x < down[1].x and down[1].y < down[2].y and down[2].x < down[3].x
  expect tab.texts(css("#house-1 .beside")) == ["1", "2", "3", "4"]
}

test "each ornament is drawn with its own picture" {
  tab = open_tab("/#street-15")
  for name in names_in_gardens(tab) {
    for place in [".piece", "#house-0 .choice"] {
      expect tab.attribute(css("{place}[data-ornament={name}] use"), "href") == "#art-{name}"
    }
  }
}
