import test_tabs { BrowserTab, css, open_blank_tab, open_tab, role, wait }
import ./playing { open_quietly, sign, swap }
import ./reading { figure, garden, street_name }

with test_tabs

fn win_first_street(tab: BrowserTab, wasted_moves: Int) {
  for _ in 0..wasted_moves { swap(tab, 1, 3) }
  swap(tab, 0, 3)
  expect figure(tab, "green") == 0
}

test "choosing a street leaves the last one's moves and held ornament behind" {
  tab = open_tab("/")
  swap(tab, 1, 3)
  tab.click(garden(3))
  tab.click("Streets")
  tab.click(css("a[href='#street-3']"))
  expect not tab.is_visible(role(:dialog)) and street_name(tab) == "Privet Place"
  expect figure(tab, "moves") == 0 and tab.count(css(".held")) == 0
  tab.back()
  expect street_name(tab) == "Gnome Close"
}

test "a later visit begins at the first street that isn't won, but a reload stays put" {
  tab = open_tab("/")
  win_first_street(tab, 0)
  tab.reload()
  expect street_name(tab) == "Gnome Close"
  expect street_name(open_tab("/")) == "Roundabout Row"
}

test "the map keeps the best result, whichever came last" {
  set_time_limit(120s)
  tab = open_tab("/")
  for (wasted_moves, best, rosette) in [
    (4, 5, "Bronze"), (2, 3, "Silver"), (4, 3, "Silver"), (0, 1, "Gold"),
  ] {
    win_first_street(tab, wasted_moves)
    tab.reload()
    tab.click("Streets")
    expect tab.texts(css("a[href='#street-1'] small")) == ["4 houses · par 1 · best {best}"]
    expect tab.attribute(css(".sign .rosette"), "aria-label") == "{rosette} rosette"
    tab.click("Close")
    tab.click("Start over")
  }
}

test "two tabs keep each other's results" {
  (first, second) = (open_tab("/#street-1"), open_tab("/#street-3"))
  win_first_street(first, 0)
  second.click(reading.fence(1, 2))
  first.click("Streets")
  expect first.count(css(".sign .rosette.gold")) == 2
}

test "a street is in progress unless its game ends in a win, whichever scene it was left at" {
  tab = open_quietly("/#street-1")
  expect sign(tab, "street-1") == "par 1"
  swap(tab, 1, 3)
  tab.click("Undo")
  expect sign(tab, "street-1") == "par 1 · in progress"
  swap(tab, 0, 3)
  tab.click("Undo")
  expect sign(tab, "street-1") == "par 1 · best 1"
  swap(tab, 1, 3)
  expect sign(tab, "street-1") == "par 1 · best 1 · in progress"
  tab.click("Start over")
  expect sign(tab, "street-1") == "par 1 · best 1"
}

test "an open map hears of another tab's game, on the street of the day too" {
  (tab, other) = (open_quietly("/"), open_tab("/#day-2027-03-01"))
  tab.click("Streets")
  swap(other, 0, 1)
  expect tab.count(css(".in-progress")) == 1
    and tab.has_text(css("a[href^='#day-']"), "in progress")
  other.press("r")
  expect tab.count(css(".in-progress")) == 0
}

test "the street of the day is the same in another browser, and changes the next day" {
  (mine, theirs) = (open_tab("/"), open_tab("/", browser: "theirs"))
  for tab in [mine, theirs] {
    tab.click("Streets")
    tab.click(css("a[href^='#day-']"))
  }

  expect mine.screen() == theirs.screen() and mine.address().starts_with("/#day-")
  wait(24h)
  mine.click("Streets")
  mine.click(css("a[href^='#day-']"))
  expect mine.address() != theirs.address()
}

fn link_to_today(tab: BrowserTab) -> Text {
  tab.click("Streets")
  link = tab.attribute(css("a[href^='#day-']"), "href") else panic("the sign has no link")
  tab.click("Close")
  link
}

// A test's clock starts just after 09:00 UTC on March 1, 2027.
test "the street of the day changes at the device's own midnight" {
  (zone, until_midnight, today, tomorrow) = each(
    ("UTC", 15h, "03-01", "03-02"),
    ("Pacific/Honolulu", 1h, "02-28", "03-01"),
    ("Asia/Kolkata", 9h + 30m, "03-01", "03-02"),
    ("Pacific/Kiritimati", 1h, "03-01", "03-02"),
  )
  tab = open_blank_tab()
  tab.set_time_zone(zone)
  tab.visit("/")
  wait(until_midnight - 2m)
  expect link_to_today(tab) == "#day-2027-{today}"
  wait(4m)
  expect link_to_today(tab) == "#day-2027-{tomorrow}"
}

test "a friend who's sent a surprise street's address gets the same street" {
  tab = open_tab("/")
  tab.click("Streets")
  tab.click(css("button.sign"))
  expect tab.address().starts_with("/#lot-") and figure(tab, "green") >= 3
  expect open_tab(tab.address(), browser: "friend").screen() == tab.screen()
}

test "on a phone, the next street begins at the top of the page" {
  tab = open_tab("/")
  tab.resize(360, 500)
  win_first_street(tab, 0)
  tab.scroll_by(css("html"), 0.0, 200.0)
  expect tab.bounding_box(css("h1")).y < 0.0
  tab.click("Next street")
  expect tab.bounding_box(css("h1")).y >= 0.0
}

test "the title, the caption and the map say which street is open" {
  tab = open_quietly("/#street-1")
  expect tab.title() == "Gnome Close · Greener Over the Fence" and caption(tab) == "Street 1 of 15"
  expect current_streets(tab) == ["Gnome Close"]
  tab.visit("/#lot-42")
  expect tab.title() == "Snoop Terrace · Greener Over the Fence"
  expect caption(tab) == "Surprise street, lot 42" and current_streets(tab).is_empty()
  tab.visit("/#day-2027-01-09")
  expect caption(tab) == "Street of the day, 2027-01-09"
}

fn caption(tab: BrowserTab) -> Text { tab.texts(css(".heading small")).join("") }

fn current_streets(tab: BrowserTab) -> List<Text> {
  tab.click("Streets")
  names = tab.texts(css(".sign[aria-current] strong"))
  tab.click("Close")
  names
}
