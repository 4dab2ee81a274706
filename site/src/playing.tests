// Opens tabs and plays in them, for page tests.
import random
import test_tabs { BrowserTab, css, open_blank_tab, wait }
import ./address
import ./ornament { Ornament }
import ./reading { fence, garden, gardens }
import ./street { Move }

// A tab with no page yet, and the sound off. A chime would move the test to Chromium, which is
// slower.
pub fn quiet_tab(browser: Str = "tab") -> BrowserTab {
  tab = open_blank_tab(browser: browser)
  tab.store(:local, "sound", "false")
  tab
}

pub fn open_quietly(address: Str, browser: Str = "tab") -> BrowserTab {
  tab = quiet_tab(browser: browser)
  tab.visit(address)
  tab
}

// Picks one at random. To make a choice likelier, list it more than once.
pub fn one_of<T: Copy>(edit rng: random.Rng, choices: [T]) -> T { choices[rng.below(choices.size)] }

pub fn solution_of(slug: Str) -> List<Move> {
  (address.parse(slug) else panic("the slug names no street")).puzzle().solution
}

pub fn places_of(move: Move) -> List<Text> {
  match move {
    :swap(a, b) => [garden(a), garden(b)]
    :raise(on) => [fence(on.low, on.high)]
    :shift(from, to) => [fence(from.low, from.high), fence(to.low, to.high)]
  }
}

// Like `swap` and `exchange`, this leaves any trades running.
pub fn make_move(tab: BrowserTab, move: Move) {
  for place in places_of(move) { tab.click(place) }
}

pub fn swap(tab: BrowserTab, a: Int, b: Int) {
  tab.click(garden(a))
  tab.click(garden(b))
}

// Swaps two ornaments wherever they are.
pub fn exchange(tab: BrowserTab, a: Ornament, b: Ornament) { make_move(tab, swap_of(tab, a, b)) }

fn swap_of(tab: BrowserTab, a: Ornament, b: Ornament) -> Move {
  has = gardens(tab)
  :swap(has.find(a) else panic("it isn't there"), has.find(b) else panic("it isn't there"))
}

// Makes these moves, and waits out the trades after each.
pub fn play(tab: BrowserTab, moves: [Move]) {
  for move in moves {
    make_move(tab, move)
    wait(20s)
  }
}

// The same, for swaps that are named by their ornaments.
pub fn play_swaps(tab: BrowserTab, swaps: [(Ornament, Ornament)]) {
  for (a, b) in swaps { play(tab, [swap_of(tab, a, b)]) }
}

// Makes these moves, and skips the trades after each.
pub fn play_and_skip(tab: BrowserTab, moves: [Move]) {
  for move in moves {
    make_move(tab, move)
    tab.press("escape")
  }
}

// Plays some of three swaps that don't win street 14.
pub fn swap_on_street_14(tab: BrowserTab, from: Size = 0, to: Size = 2) {
  swaps: List<(Ornament, Ornament)> = [(:globe, :flamingo), (:windmill, :cat), (:toadstool, :gnome)]
  play_swaps(tab, swaps[from..to])
}

// Opens the map, and returns what these signs say under their streets' names, after their sizes.
// Those with a best result have to have a rosette, and no others may.
pub fn signs(tab: BrowserTab, selector: Str) -> List<Text> {
  tab.click("Streets")
  lines = tab.texts(css("{selector} small"))
    .map(line => Text(line.cut_text("houses · ").1 else panic("the sign gives no size")))
  expect tab.count(css("{selector} .rosette")) == lines.count(line => line.contains("best"))
  tab.click("Close")
  lines
}

pub fn sign(tab: BrowserTab, slug: Str) -> Text {
  [line] = signs(tab, "a[href='#{slug}']") else panic("the street doesn't have one sign")
  line
}
