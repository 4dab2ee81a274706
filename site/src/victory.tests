import test_tabs { BrowserTab, css, open_tab, wait }
import ./reading { fence, figure, garden, swap }
import ./street { Move }
import ./village

with test_tabs

fn verdict(tab: BrowserTab) -> Text { tab.texts(css(".verdict p")).join("") }

test "a win over par earns silver, and says what gold takes" {
  tab = open_tab("/")
  for (a, b) in [(1, 3), (1, 3), (0, 3)] { swap(tab, a, b) }
  expect verdict(tab) == "Peace in 3 moves! Silver. Win in 1 move for gold."
  tab.click("Undo")
  expect verdict(tab) == "" and not tab.is_visible("Next street")
}

test "the win isn't announced until the last ring has traded" {
  tab = open_tab("/#street-2")
  swap(tab, 0, 1)
  expect verdict(tab) == ""
  wait(2s)
  expect verdict(tab) == "Peace in 1 move! Gold. It can't be done in fewer."
  expect tab.is_focused("Next street")
}

test "the Enter that skips the last trades doesn't also press Surprise me" {
  tab = open_tab("/#lot-42")
  tab.click("Turn sound off")
  make(tab, :swap(1, 4))
  tab.press_in(garden(0), "enter")
  tab.press_in(garden(4), "enter")
  tab.press("enter")
  expect tab.address() == "/#lot-42"
  expect verdict(tab) == "Peace in 2 moves! Gold. It can't be done in fewer."
}

fn make(tab: BrowserTab, move: Move) {
  match move {
    :swap(a, b) => swap(tab, a, b)
    :raise(on) => tab.click(fence(on.low, on.high))
    :shift(from, to) => {
      tab.click(fence(from.low, from.high))
      tab.click(fence(to.low, to.high))
    }
  }

  wait(20s)
}

test "the whole village can be won in par, one street after another" {
  set_time_limit(120s)
  tab = open_tab("/")
  tab.click("Turn sound off")
  for number in 1..=village.size {
    for move in village.numbered(number).solution { make(tab, move) }
    expect figure(tab, "green") == 0 and figure(tab, "moves") == figure(tab, "par")
    if number < village.size { tab.click("Next street") }
  }

  tab.click("Streets")
  expect tab.count(css(".sign .rosette.gold")) == 15
}
