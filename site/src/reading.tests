// Reads the picture of the street back, for page tests.
import test_tabs { BrowserTab, css, open_blank_tab, wait }
import ./ornament { Ornament }
import ./street { Move }

// The ornaments in a house's ranking that are marked with this feeling.
pub fn marked(tab: BrowserTab, house: Int, feeling: Str) -> List<Ornament> {
  Ornament.all.filter(
    it => tab.count(css("#house-{house} .{feeling}[data-ornament={it.name}]")) > 0
  )
}

pub fn ranking(tab: BrowserTab, house: Int) -> List<Text> {
  places = tab.count(css("#house-{house} .choice"))
  List.filled_by(places, place => {
    tab.attribute(css("#house-{house} .choice[data-place='{place}']"), "data-ornament") else "?"
  })
}

// Each arrow, as the house that points and the house that it points at.
pub fn arrows(tab: BrowserTab, selector: Str = ".arrow") -> List<(Int, Int)> {
  var found = List<(Int, Int)>()
  for from in 0..8 {
    for to in max(from - 2, 0)..=from + 2 {
      if tab.count(css("{selector}[data-link='{from} {to}']")) > 0 { found.push((from, to)) }
    }
  }

  expect found.size == tab.count(css(selector))
  found
}

// What stands in each garden.
pub fn gardens(tab: BrowserTab) -> List<Ornament> {
  List.filled_by(tab.count(css(".lawn")), house => {
    name = tab.attribute(css(".piece[data-garden='{house}']"), "data-ornament") else ""
    Ornament.from_name(name) else panic("a garden is empty")
  })
}

pub fn figure(tab: BrowserTab, id: Str) -> Int {
  tab.texts(css("#{id}")).join("").to_int() else panic("the figure isn't a number")
}

pub fn prompt(tab: BrowserTab) -> Text { tab.texts(css(".prompt")).join("") }

pub fn garden(house: Int) -> Text { css("#garden-{house}") }

pub fn fence(low: Int, high: Int) -> Text { css("#fence-{low}-{high}") }

pub fn swap(tab: BrowserTab, a: Int, b: Int) {
  tab.click(garden(a))
  tab.click(garden(b))
}

pub fn places_of(move: Move) -> List<Text> {
  match move {
    :swap(a, b) => [garden(a), garden(b)]
    :raise(on) => [fence(on.low, on.high)]
    :shift(from, to) => [fence(from.low, from.high), fence(to.low, to.high)]
  }
}

pub fn make_move(tab: BrowserTab, move: Move) {
  for place in places_of(move) { tab.click(place) }
}

// Such as "3 of 5".
pub fn scene(tab: BrowserTab) -> Text {
  tab.texts(css("#scene")).join("").strip_prefix("Scene ") else panic("no scene is named")
}

pub fn verdict(tab: BrowserTab) -> Text { tab.texts(css(".verdict p")).join("") }

// Swaps two ornaments wherever they are, and leaves any trades running.
pub fn exchange(tab: BrowserTab, a: Ornament, b: Ornament) {
  has = gardens(tab)
  swap(tab, has.find(a) else panic("it isn't there"), has.find(b) else panic("it isn't there"))
}

// Makes some of three swaps that don't win street 14, and lets the trades end after each.
pub fn swap_on_street_14(tab: BrowserTab, from: Size = 0, to: Size = 2) {
  swaps: List<(Ornament, Ornament)> = [(:globe, :flamingo), (:windmill, :cat), (:toadstool, :gnome)]
  for (a, b) in swaps[from..to] {
    exchange(tab, a, b)
    wait(10s)
  }
}

// A chime would move the test to Chromium, which is slower.
pub fn open_quietly(address: Str) -> BrowserTab {
  tab = open_blank_tab()
  tab.store(:local, "sound", "false")
  tab.visit(address)
  tab
}

// What the map says under a street's name, after its size.
pub fn sign(tab: BrowserTab, slug: Str) -> Text {
  tab.click("Streets")
  line = tab.texts(css("a[href='#{slug}'] small")).join("")
  tab.click("Close")
  line.cut_text("houses · ").1 else panic("the sign gives no size")
}
