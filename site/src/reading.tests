// Reads back what the page shows and stores, for page tests. Nothing here changes either.
import test_tabs { BrowserTab, css }
import ./ornament { Ornament }

// The ornaments in a house's ranking that are marked with this feeling.
pub fn marked(tab: BrowserTab, house: Int, feeling: Str) -> List<Ornament> {
  Ornament.all.filter(
    it => tab.count(css("#house-{house} .{feeling}[data-ornament={it.name}]")) > 0
  )
}

pub fn ranking(tab: BrowserTab, house: Int) -> List<Text> {
  places = tab.count(css("#house-{house} .choice"))
  List.filled_by(places, place => {
    tab.attribute(css("#house-{house} .choice[data-place='{place}']"), "data-ornament") else "?"
  })
}

// Each arrow, as the house that points and the house that it points at.
pub fn arrows(tab: BrowserTab, selector: Str = ".arrow") -> List<(Int, Int)> {
  var found = List<(Int, Int)>()
  for from in 0..8 {
    for to in max(from - 2, 0)..=from + 2 {
      if tab.count(css("{selector}[data-link='{from} {to}']")) > 0 { found.push((from, to)) }
    }
  }

  expect found.size == tab.count(css(selector))
  found
}

// What stands in each garden.
pub fn gardens(tab: BrowserTab) -> List<Ornament> {
  List.filled_by(tab.count(css(".lawn")), house => {
    name = tab.attribute(css(".piece[data-garden='{house}']"), "data-ornament") else ""
    Ornament.from_name(name) else panic("a garden is empty")
  })
}

pub fn figure(tab: BrowserTab, id: Str) -> Int {
  tab.texts(css("#{id}")).join("").to_int() else panic("the figure isn't a number")
}

pub fn street_name(tab: BrowserTab) -> Text { tab.texts(css(".heading h2")).join("") }

pub fn prompt(tab: BrowserTab) -> Text { tab.texts(css(".prompt")).join("") }

pub fn garden(house: Int) -> Text { css("#garden-{house}") }

pub fn fence(low: Int, high: Int) -> Text { css("#fence-{low}-{high}") }

// Such as "3 of 5".
pub fn scene(tab: BrowserTab) -> Text {
  tab.texts(css("#scene")).join("").strip_prefix("Scene ") else panic("no scene is named")
}

pub fn verdict(tab: BrowserTab) -> Text { tab.texts(css(".verdict p")).join("") }

// The scene, the moves and the green households.
pub fn tally(tab: BrowserTab) -> (Text, Int, Int) {
  (scene(tab), figure(tab, "moves"), figure(tab, "green"))
}

// The streets whose games the browser has kept.
pub fn kept_streets(tab: BrowserTab) -> List<Text> {
  tab.stored_keys(:local).filter_map(key => Text(try key.strip_prefix("game/")))
}
